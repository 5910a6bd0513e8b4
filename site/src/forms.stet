// The pieces that the forms share.
import widgets/dialog
import ../../src/records { Note }

// An input and its label. If what's typed is refused, Stet puts the reason after the label, inside
// the div.
pub view Field(label: Str, ...input) {<div><label>{label} <input .../></label></div>}

pub view FormDialog(title: Str, on.close, children: view()) {
  <dialog.Dialog aria-label={title} on.close={on.close()}>
    <div class="stack">
      <h2>{title}</h2>
      children()
    </div>
  </dialog.Dialog>
}

pub view FormButtons(submit: Str = "Save", on.cancel) {
  <footer>
    <button type="button" on.click={on.cancel()}>"Cancel"</button>
    <button class="primary">{submit}</button>
  </footer>
}

// Lets a director say why a family can't have a day.
pub view ReplyDialog(title: Str, submit: Str, on.send: Note, on.close) {
  fn send(reply: Note) {
    await on.send(reply)
    await on.close()
  }

  <FormDialog title={title} on.close={on.close()}>
    <form on.submit={await send(form)}>
      <Field label="Note for the family (optional)" name="reply" autocomplete="off" autofocus/>
      <footer>
        <button type="button" on.click={on.close()}>"Go back"</button>
        <button class="danger">{submit}</button>
      </footer>
    </form>
  </FormDialog>
}
