// The forms that enroll a child and edit one.
import calls { Edit }
import editing { Draft }
import time { Date }
import widgets/dialog
import ../../share/days { Weekday }
import ../../src/children { ChildDetails, ListedChild }
import ../../src/rescheduling { AtStake }
import ../../src/rooms { ListedRoom }
import ./forms { Field, FormButtons, FormDialog }

pub view NewChild(all_rooms: List<ListedRoom>, on.close) {
  var draft =
    Draft<ChildDetails>.blank().preset((edit new) => new.room_id.set(all_rooms.first()?.id else ""))

  <FormDialog title="Enroll a child" on.close={on.close()}>
    <form
      edits={edit @draft}
      key="new"
      on.submit={
        _ = await Server.children.enroll(form)
        on.close()
      }
    >
      <ChildFields child={edit @draft} all_rooms={all_rooms}/>
      <FormButtons on.cancel={on.close()}/>
    </form>
  </FormDialog>
}

pub view ChildEditor(child: ListedChild, all_rooms: List<ListedRoom>, on.close) {
  var draft = Draft.of(child.details)

  // The server refuses the change for as long as it would undo a date that isn't confirmed.
  fn save(change: Edit<ChildDetails>) {
    (id, details) = (child.id, @draft.value() else return)
    var confirmed = List<Date>()
    loop {
      await Server.children.update(id, change, confirmed) catch refusal {
        if refusal.code != "unconfirmed" { fail refusal }
        at_stake = await Server.children.at_stake(id, details)
        if not await confirm(child.details.name, at_stake) { return }
        confirmed = at_stake.requested + at_stake.given_up
        continue
      }

      return on.close()
    }
  }

  <FormDialog title="Edit enrollment" on.close={on.close()}>
    <form edits={edit @draft} key={child.id} on.submit={await save(form)}>
      <ChildFields child={edit @draft} all_rooms={all_rooms}/>
      <FormButtons on.cancel={on.close()}/>
    </form>
  </FormDialog>
}

fn confirm(name: Str, at_stake: AtStake) -> Bool {
  AtStake { requested, given_up } = at_stake
  var effects = List<Text>()
  if not requested.is_empty() {
    effects.push("ends their requests for {days.labels(requested)}")
  }

  if not given_up.is_empty() {
    effects.push("forgets that they gave up {days.labels(given_up)}")
  }

  if effects.is_empty() { return true }

  await dialog.confirm(
    "Change {name}'s regular days?",
    detail: "This {effects.join(", and ")}. Changing the days back won't undo that.",
    accept: "Yes, change their days",
    decline: "Go back",
    is_destructive: true,
  )
}

view ChildFields(edit child: Draft<ChildDetails>, all_rooms: List<ListedRoom>) {
  <Field label="Name" value={edit @child.name} required autofocus autocomplete="off"/>
  <div class="side-by-side">
    <Field label="Date of birth" type="date" value={edit @child.born} required/>
    <label>
      "Their room"
      <select value={edit @child.room_id}>
        for room in all_rooms { <option value={room.id}>{room.details.name}</option> }
      </select>
    </label>
  </div>
  <fieldset>
    <legend>"Regular days"</legend>
    <div class="side-by-side">
      for weekday in Weekday.all key weekday {
        <label>
          <input type="checkbox" value={weekday.name} checked={edit @child.weekdays}/>
          {weekday.short}
        </label>
      }
    </div>
  </fieldset>
  <Field label="Parent's email" type="email" value={edit @child.parent_email} autocomplete="off"/>
  <Field
    label="Second parent's email"
    type="email"
    value={edit @child.second_email}
    autocomplete="off"
  />
}
