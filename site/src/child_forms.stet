// The forms that enroll a child and edit one.
import calls { Edit }
import editing { Draft }
import icons { Icon }
import time { Date }
import widgets/dialog
import widgets/toasts
import ../../share/days { Weekday }
import ../../src/children { ChangeDetails, ChildDetails, ListedChild }
import ../../src/rescheduling { AtStake }
import ../../src/rooms { ListedRoom }
import ../../src/warnings
import ./forms { Field, FormButtons, FormDialog }

pub view NewChild(all_rooms: List<ListedRoom>, on.close) {
  var draft =
    Draft<ChildDetails>.blank().preset((edit new) => new.room_id.set(all_rooms.first()?.id else ""))

  <FormDialog title="Enroll a child" on.close={on.close()}>
    <form
      edits={edit @draft}
      key="new"
      on.submit={
        warn_if_overfilled(await Server.children.enroll(form))
        on.close()
      }
    >
      <ChildFields child={edit @draft} all_rooms={all_rooms}/>
      <FormButtons on.cancel={on.close()}/>
    </form>
  </FormDialog>
}

pub view ChildEditor(child: ListedChild, all_rooms: List<ListedRoom>, on.close) {
  var draft = Draft.of(child.details)
  var asking: AtStake? = none

  // The server refuses the change for as long as it would undo a date that isn't confirmed.
  // `says_yes` comes from the question's button, so no other way of sending the form confirms one.
  fn save(asked: AtStake?, change: Edit<ChildDetails>, says_yes: Bool?) {
    (id, details) = (child.id, @draft.value() else return)
    confirmed: List<Date> = if says_yes == true and asked is some(it) {
      it.requested + it.given_up
    } else {
      []
    }

    await Server.children.update(id, change, confirmed) catch refusal {
      if refusal.code != "unconfirmed" { fail refusal }
      at_stake = await Server.children.at_stake(id, details)
      if at_stake.requested.is_empty() and at_stake.given_up.is_empty() {
        fail calls.invalid("That wasn't saved, because their days changed just then. Try again.")
      }

      @asking = at_stake
      return
    }

    warn_if_overfilled(id)
    on.close()
  }

  <FormDialog title="Edit enrollment" on.close={on.close()}>
    <form
      edits={edit @draft}
      key={child.id}
      on.submit={
        asked = @asking.take()
        await save(asked, form)
      }
    >
      <ChildFields child={edit @draft} all_rooms={all_rooms}/>
      <FormButtons on.cancel={on.close()}/>
      if @asking is some(at_stake) {
        <Question name={child.details.name} at_stake={at_stake} on.close={@asking = none}/>
      }
    </form>
  </FormDialog>
}

// The desk's warnings only cover four weeks, so this stays until it's dismissed.
action warn_if_overfilled(child_id: Text) {
  overlap if running

  found = await Server.warnings.first_overfilled(child_id) else return
  message = "Saved, but {found.room} is over its limits on {days.label(found.day)}."
  toasts.show(message, kind: :warning, duration: 0s)
}

// Saying yes sends the form that this is in, as a new press. Once a press has had a save refused,
// the page takes its typing to be unsaved even if a second save works. So this can't await
// `dialog.confirm` and save again.
view Question(name: Text, at_stake: AtStake, on.close) {
  live title = "Change {name}'s days?"
  live detail = "This {effects(at_stake)}. Changing the days back won't undo that."

  <dialog.AlertDialog
    class="confirm"
    aria-label={@title}
    aria-description={@detail}
    on.close={on.close()}
  >
    <h2>{@title}</h2>
    <p>{@detail}</p>
    <div class="confirm-buttons">
      <button type="button" autofocus on.click={on.close()}>"Go back"</button>
      <button class="danger" name="says_yes" value="true">"Yes, change their days"</button>
    </div>
  </dialog.AlertDialog>
}

fn effects(at_stake: AtStake) -> Text {
  AtStake { requested, given_up } = at_stake
  var parts = List<Text>()
  if not requested.is_empty() {
    parts.push("ends their requests for {days.labels(requested)}")
  }

  if not given_up.is_empty() {
    parts.push("forgets that they gave up {days.labels(given_up)}")
  }

  parts.join(", and ")
}

view ChildFields(edit child: Draft<ChildDetails>, all_rooms: List<ListedRoom>) {
  // A new change starts from the room and days above it, since it often alters only one of them.
  fn add_change() {
    room_id = @child.changes.last()?.room_id.value() else @child.room_id.value() else ""
    weekdays = @child.changes.last()?.weekdays.value() else @child.weekdays.value() else []
    edit change = @child.changes.add()
    change.id.set(Random.below(1 << 50))
    change.room_id.set(room_id)
    change.weekdays.set(weekdays)
  }

  <Field label="Name" value={edit @child.name} required autofocus autocomplete="off"/>
  <div class="side-by-side">
    <Field label="Date of birth" type="date" value={edit @child.born} required/>
    <RoomField label="Their room" room_id={edit @child.room_id} all_rooms={all_rooms}/>
  </div>
  <WeekdayFields legend="Regular days" chosen={edit @child.weekdays}/>
  <div class="side-by-side">
    <Field label="First day (optional)" type="date" value={edit @child.first_day}/>
    <Field label="Last day (optional)" type="date" value={edit @child.last_day}/>
  </div>
  for i, change in @child.changes {
    <ChangeFields
      change={edit @child.changes[i]}
      number={i + 1}
      all_rooms={all_rooms}
      on.remove={_ = @child.changes.remove(i)}
    />
  }
  <div>
    <button type="button" class="small" on.click={add_change()}>
      <Icon name={icons.plus}/>"Plan a change"
    </button>
  </div>
  <Field label="Parent's email" type="email" value={edit @child.parent_email} autocomplete="off"/>
  <Field
    label="Second parent's email"
    type="email"
    value={edit @child.second_email}
    autocomplete="off"
  />
}

view ChangeFields(
  edit change: Draft<ChangeDetails>,
  number: Int,
  all_rooms: List<ListedRoom>,
  on.remove,
) {
  <div class="stack planned-change" role="group" aria-label="Planned change {number}">
    <div class="row">
      <strong>"Planned change {number}"</strong>
      <button
        type="button"
        class="ghost small end"
        aria-label="Remove change {number}"
        on.click={on.remove()}
      >
        "Remove"
      </button>
    </div>
    <div class="side-by-side">
      <Field label="From" type="date" value={edit @change.from} required/>
      <RoomField label="Room" room_id={edit @change.room_id} all_rooms={all_rooms}/>
    </div>
    <WeekdayFields legend="Regular days from then" chosen={edit @change.weekdays}/>
  </div>
}

view RoomField(label: Str, edit room_id: Draft<Text>, all_rooms: List<ListedRoom>) {
  <label>
    {label}
    <select value={edit @room_id}>
      for room in all_rooms { <option value={room.id}>{room.details.name}</option> }
    </select>
  </label>
}

view WeekdayFields(legend: Str, edit chosen: Draft<List<Weekday>>) {
  <fieldset>
    <legend>{legend}</legend>
    <div class="side-by-side">
      for weekday in Weekday.all key weekday {
        <label>
          <input type="checkbox" value={weekday.name} checked={edit @chosen}/>
          {weekday.short}
        </label>
      }
    </div>
  </fieldset>
}
