// The words for an enrollment's dates, which the list of children, the calendar and the mail share.
// None of this is for a sister center.
import time { Date }
import ../share/days
import ./records { Child }
import ./state { State }

// A line each for the first day, the changes that are still to come, and the last day.
pub fn lines(db: State, child: Child, today: Date) -> List<Text> {
  var found = List<Text>()
  if child.first_day is some(day) { found.push("First day: {days.full_label(day)}") }
  for change in child.as_of(today).changes {
    room = db.room(change.room_id).details.name
    found.push("From {days.full_label(change.from)}: {room} ({days.schedule(change.weekdays)})")
  }

  if child.last_day is some(day) { found.push("Last day: {days.full_label(day)}") }
  found
}

// What a screen shows. Its `lines` leave out a first day that has come.
pub data Timeline { lines: List<Text>, has_left: Bool }

pub fn Timeline.new(db: State, child: Child, today: Date) -> Timeline {
  first_day: Date? = if child.first_day is some(day) and day > today { day } else { none }
  Timeline {
    lines: lines(db, Child { ..child, first_day }, today),
    has_left: child.last_day is some(day) and day < today,
  }
}
