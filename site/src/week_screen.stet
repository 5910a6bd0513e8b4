// A board of every room on every day of a week.
import time { Date }
import ../../share/days
import ../../src/week { Cell }
import ./day_heading { DayHeading }
import ./layout { Shell }
import ./pager { Pager }
import ./roll_sheet { RollSheet }
import ./seats { Headcount, Legend, Seats }

view WeekScreen(center_id: Text, edit from: Date? = none) at "/centers/{center_id}/week" in Shell {
  live board = await Server.week.of_center(center_id, @from)
  live span = @board.span
  var opened: (Text, Date)? = none

  <title>"Week"</title>
  <header>
    <hgroup>
      <h1>"Week"</h1><p>"Open a day to see who's coming, or to change its teachers."</p>
    </hgroup>
    <Pager dates={@span.dates} earlier={@span.earlier} later={@span.later} on.go={@from = value}/>
  </header>
  if @board.rooms.is_empty() {
    <p class="empty"><a href="/centers/{center_id}/rooms">"Add a room first."</a></p>
  } else {
    <div class="board">
      for column in @board.columns {
        <DayHeading class="heading" center_id={center_id} column={column}/>
      }
      for room in @board.rooms {
        <h2>{room.name}</h2>
        for i, cell in room.cells {
          if cell.is_open {
            <CellTile
              cell={cell}
              aria-label="{room.name} on {days.label(cell.day)}"
              on.click={@opened = (room.id, cell.day)}
            />
          } else {
            <div class="cell shut">
              if @board.columns[i].closed_for is some(reason) { "Closed: {reason}" }
            </div>
          }
        }
      }
    </div>
    <Legend shown={[:regular, :extra, :free, :unstaffed, :over]}/>
  }
  if @opened is some((room_id, day)) {
    <RollSheet room_id={room_id} day={day} on.close={@opened = none}/>
  }
}

view CellTile(cell: Cell, ...button) {
  live room = cell.occupancy

  <button
    class="plain cell"
    class.overfilled={not @room.is_within_limits()}
    aria-description={outlook(cell)}
    ...
  >
    <span class="top">
      <Headcount room={@room}/>
      <small
        class="outlook"
        class.success={@room.fit() is :fits}
        class.warning={@room.fit() is :needs_teacher and @room.is_within_limits()}
      >
        {outlook(cell)}
      </small>
    </span>
    <Seats room={@room} extras={cell.extras}/>
    <small class="muted summary">
      for i, part in summary(cell) key i {
        if i > 0 { " · " }
        <span>{part}</span>
      }
    </small>
  </button>
}

fn outlook(cell: Cell) -> Text {
  room = cell.occupancy
  if not room.is_within_limits() { return "{room.children - room.places()} too many" }
  match room.fit() {
    :fits => "{room.places() - room.children} free"
    :needs_teacher => "At the ratio"
    :no_space => "Full"
  }
}

fn summary(cell: Cell) -> List<Text> {
  var parts: List<Text> = [cell.occupancy.teachers.with_noun("teacher", "teachers")]
  if cell.away > 0 { parts.push("{cell.away} away") }
  if cell.extras > 0 { parts.push("{cell.extras} extra") }
  if cell.waiting > 0 { parts.push("{cell.waiting} waiting") }
  parts
}
