// A granted day is a promise to a family, so later changes to a room have to leave space for it.
// A mutation calls these checks after its edits, which a failure undoes.
import calls
import time { Date }
import ../share/days
import ./attendance
import ./state { State }

// The days from today on which the room has a granted child, in order and with repeats.
pub fn coming_days(db: State, room_id: Str, now: Moment) -> List<Date> {
  room = db.rooms.get(room_id) else return []
  today = db.center(room.center_id).today(now)
  coming = db.requests.all_by(it => it.granted).under(room_id).from((room_id, today))
  coming.keys().map(key => key.1)
}

pub fn check_still_fit(db: State, room_id: Str, now: Moment) {
  for day in coming_days(db, room_id, now) { check_day(db, room_id, day) }
}

pub fn check_day(db: State, room_id: Str, day: Date) {
  claim succeeds == attendance.is_within_limits(db, room_id, day)

  if attendance.is_within_limits(db, room_id, day) { return }

  problem = "That would put {db.room(room_id).details.name} over its limits on {days.label(day)}"
  fail calls.invalid(
    "{problem}, when an extra day has been granted. Make space, or cancel the grant first."
  )
}
