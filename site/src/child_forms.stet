// The forms that enroll a child and edit one.
import editing { Draft }
import ../../share/days { Weekday }
import ../../src/children { ChildDetails, ListedChild }
import ../../src/rooms { ListedRoom }
import ./forms { Field, FormButtons, FormDialog }

pub view NewChild(all_rooms: List<ListedRoom>, on.close) {
  var draft =
    Draft<ChildDetails>.blank().preset((edit new) => new.room_id.set(all_rooms.first()?.id else ""))

  <FormDialog title="Enroll a child" on.close={on.close()}>
    <form
      edits={edit @draft}
      key="new"
      on.submit={
        _ = await Server.children.enroll(form)
        on.close()
      }
    >
      <ChildFields child={edit @draft} all_rooms={all_rooms}/>
      <FormButtons on.cancel={on.close()}/>
    </form>
  </FormDialog>
}

pub view ChildEditor(child: ListedChild, all_rooms: List<ListedRoom>, on.close) {
  var draft = Draft.of(child.details)

  <FormDialog title="Edit enrollment" on.close={on.close()}>
    <form
      edits={edit @draft}
      key={child.id}
      on.submit={
        await Server.children.update(child.id, form)
        on.close()
      }
    >
      <ChildFields child={edit @draft} all_rooms={all_rooms}/>
      <FormButtons on.cancel={on.close()}/>
    </form>
  </FormDialog>
}

view ChildFields(edit child: Draft<ChildDetails>, all_rooms: List<ListedRoom>) {
  <Field label="Name" value={edit @child.name} required autofocus autocomplete="off"/>
  <div class="side-by-side">
    <Field label="Date of birth" type="date" value={edit @child.born} required/>
    <label>
      "Their room"
      <select value={edit @child.room_id}>
        for room in all_rooms { <option value={room.id}>{room.details.name}</option> }
      </select>
    </label>
  </div>
  <fieldset>
    <legend>"Regular days"</legend>
    <div class="side-by-side">
      for weekday in Weekday.all key weekday {
        <label>
          <input type="checkbox" value={weekday.name} checked={edit @child.weekdays}/>
          {weekday.short}
        </label>
      }
    </div>
  </fieldset>
  <Field label="Parent's email" type="email" value={edit @child.parent_email} autocomplete="off"/>
  <Field
    label="Second parent's email"
    type="email"
    value={edit @child.second_email}
    autocomplete="off"
  />
}
