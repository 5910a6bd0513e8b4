// Which days at a center can still be planned.
import calls
import time { Date }
import ../share/days
import ./records { Child }
import ./state { State }

// Returns why nothing can be planned for this day, or none if it can.
pub fn refusal(db: State, center_id: Str, day: Date, now: Moment) -> Text? {
  today = db.center(center_id).today(now)
  if day < today { return "That day has already passed." }
  if day > days.last_to_plan(today) {
    return "Days can be planned up to {days.weeks_ahead} weeks ahead."
  }

  if days.weekday(day) is none { return "The center is closed on weekends." }
  if db.closures.has((center_id, day)) { return "The center is closed that day." }
  none
}

pub fn check_open(db: State, center_id: Str, day: Date, now: Moment) {
  if refusal(db, center_id, day, now) is some(reason) { fail calls.invalid(reason) }
}

// These two are for the room that a request is in, or would go to, which may be at any center.
pub fn is_room_open(db: State, room_id: Str, day: Date, now: Moment) -> Bool {
  refusal(db, db.room(room_id).center_id, day, now) is none
}

pub fn check_room_open(db: State, room_id: Str, day: Date, now: Moment) {
  check_open(db, db.room(room_id).center_id, day, now)
}

// Refuses a range that can't be planned, and otherwise returns all of its dates, open or not.
pub fn checked_range(
  db: State,
  center_id: Str,
  first: Date,
  last: Date,
  now: Moment,
) -> List<Date> {
  claim if succeeds { result.all_distinct(day => day) }
  claim if db.centers.row(center_id) is some(center) {
    succeeds
      == (center.today(now) <= first <= last
        and last.day_number() - center.today(now).day_number() <= 26 * 7)
  }

  claim if succeeds {
    every day: Date { result.has(day) == (first <= day <= last) }
  }

  today = db.center(center_id).today(now)
  if last < first {
    fail calls.invalid("The last date can't be before the first.")
  }

  if first < today { fail calls.invalid("The first date has already passed.") }
  if last > days.last_to_plan(today) {
    fail calls.invalid("The last date can't be more than {days.weeks_ahead} weeks ahead.")
  }

  first.through(last)
}

pub fn check_enrolled(child: Child, day: Date) {
  if not child.is_enrolled_on(day) { fail calls.invalid("They aren't enrolled on that day.") }
}
