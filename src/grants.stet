// A granted day is a promise to a family, so later changes to a room have to leave space for it.
// A mutation calls these checks after its edits, which a failure undoes.
import calls
import time { Date }
import ../share/days
import ./attendance
import ./records { Child, ChildDay }
import ./state { State }

// The days from today on which the room has a granted child, in order and with repeats.
pub fn coming_days(db: State, room_id: Str, now: Moment) -> List<Date> {
  // The rule and the mutations both call this, so only this claim would notice a missed day.
  claim if db.today_in(room_id, now) is some(first) {
    every key: ChildDay {
      if is_granted(db, key, room_id) and key.1 >= first { result.has(key.1) }
    }
  }

  today = db.today_in(room_id, now) else return []

  // A proof can't tell which dates a walk's `from` would keep, so this filters them instead.
  granted_days(db, room_id).filter(day => day >= today)
}

fn granted_days(db: State, room_id: Str) -> List<Date> {
  claim every key: ChildDay {
    if is_granted(db, key, room_id) { result.has(key.1) }
  }

  keys = db.requests.all_by(it => it.granted).under(room_id).keys()
  prove every key: ChildDay {
    if is_granted(db, key, room_id) { keys.has(key) }
  }

  keys.map(key => key.1)
}

pub spec fn is_granted(db: State, key: ChildDay, room_id: Str) -> Bool {
  db.requests.row(key) is some(request)
    and request.status is :granted
    and request.room_id == room_id
}

pub fn check_still_fit(db: State, room_id: Str, now: Moment) {
  claim succeeds
    == coming_days(db, room_id, now).all(day => attendance.is_within_limits(db, room_id, day))
  claim if succeeds and db.today_in(room_id, now) is some(first) {
    every day: Date {
      if day >= first and attendance.count_extras(db, room_id, day) > 0 {
        attendance.is_within_limits(db, room_id, day)
      }
    }
  }

  for day in coming_days(db, room_id, now) { check_day(db, room_id, day) }
}

// Checks each room that the child is in, or is planned for.
pub fn check_rooms_of(db: State, child: Child, now: Moment) {
  claim if succeeds {
    every room_id in child.room_ids() {
      coming_days(db, room_id, now).all(day => attendance.is_within_limits(db, room_id, day))
    }
  }

  for room_id in child.room_ids() { check_still_fit(db, room_id, now) }
}

pub fn check_day(db: State, room_id: Str, day: Date) {
  claim succeeds == attendance.is_within_limits(db, room_id, day)

  if attendance.is_within_limits(db, room_id, day) { return }

  problem = "That would put {db.room(room_id).details.name} over its limits on {days.label(day)}"
  fail calls.invalid(
    "{problem}, when an extra day has been granted. Make space, or cancel the grant first."
  )
}
