// A center's rooms, and what a usual week in each looks like.
import calls
import icons { Icon }
import widgets/dialog
import ../../share/days { Weekday }
import ../../src/rooms { ListedRoom }
import ./layout { Shell }
import ./room_forms { NewRoom, RoomEditor }
import ./seats { Headcount, Seats }

view RoomsScreen(center_id: Text) at "/centers/{center_id}/rooms" in Shell {
  live listed = await Server.rooms.list(center_id)
  var is_adding = false

  <title>"Rooms"</title>
  <header>
    <hgroup>
      <h1>"Rooms"</h1><p>"A usual week for today's children, before absences and extra days."</p>
    </hgroup>
    <button class="primary" on.click={@is_adding = true}>
      <Icon name={icons.plus}/>"Add a room"
    </button>
  </header>
  if @listed.is_empty() {
    <p class="empty">"Add a room, and then enroll its children."</p>
  }
  for room in @listed { <RoomCard room={room}/> }
  if @is_adding {
    <NewRoom center_id={center_id} on.close={@is_adding = false}/>
  }
}

view RoomCard(room: ListedRoom) {
  live details = room.details
  live decision = calls.deciding_on(@details)
  var is_editing = false

  <article class="card stack">
    <div class="row">
      <hgroup>
        <h2>{@details.name}</h2>
        <p class="limits">
          "{days.age(@details.from_months)} to {days.age(@details.until_months)}"
          " · {@details.per_teacher} per teacher · {@details.max_size} at most"
        </p>
      </hgroup>
      <button class="small end" aria-label="Edit {@details.name}" on.click={@is_editing = true}>
        "Edit"
      </button>
      <button
        class="ghost small"
        aria-label="Remove {@details.name}"
        on.click={
          if await dialog.confirm(
            "Remove {@details.name}?",
            detail: "Its past requests are deleted too.",
            accept: "Remove it",
            is_destructive: true,
          ) {
            await Server.rooms.remove(room.id, @decision.seen)
          }
        }
      >
        "Remove"
      </button>
    </div>
    <div class="usual-week">
      for weekday in Weekday.all key weekday {
        usual = room.usual_week[Int(weekday)]
        <div class="usual-day">
          <div class="row"><span class="muted">{weekday.short}</span><Headcount room={usual}/></div>
          <Seats room={usual}/>
          <small>{usual.teachers.with_noun("teacher", "teachers")}</small>
        </div>
      }
    </div>
    if @is_editing {
      <RoomEditor id={room.id} details={@details} on.close={@is_editing = false}/>
    }
  </article>
}
