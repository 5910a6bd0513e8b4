// A granted day is a promise to a family, so later changes to a room have to leave space for it.
import calls
import time { Date }
import ../share/days
import ./attendance
import ./state { State }

// Returns the first coming day on which the room has a granted child and is over its limits.
pub fn first_overfilled_day(db: State, room_id: Str, now: Moment) -> Date? {
  room = try db.rooms.get(room_id)
  today = db.center(room.center_id).today(now)
  coming = db.requests.all_by(it => it.granted).under(room_id).from((room_id, today)).keys()
  coming
    .map(key => key.1)
    .first_where(day => not attendance.of_room(db, room_id, room, day).is_within_limits())
}

// Call this after changing a room, its teachers or its children. Failing undoes the change.
pub fn check_still_fit(db: State, room_id: Str, now: Moment) {
  day = first_overfilled_day(db, room_id, now) else return
  problem = "That would put {db.room(room_id).details.name} over its limits on {days.label(day)}"
  fail calls.invalid(
    "{problem}, when an extra day has been granted. Make space that day, or cancel the grant first."
  )
}
