// What the claims about a range mean. None of this runs, or uses opening.stet.
part of absences

import ./rights

// Nothing differs but this child's absences on these dates, and each of those does.
spec fn changes_just(before: State, after: State, child_id: Str, dates: [Date]) -> Bool {
  identical(after, State { ..before, absences: after.absences }) and every key: ChildDay {
    identical(before.absences.row(key), after.absences.row(key))
      != (key.0 == child_id and dates.has(key.1))
  }
}

spec fn is_accepted(
  db: State,
  user: User,
  child_id: Str,
  first: Date,
  last: Date,
  now: Moment,
) -> Bool {
  rights.may_plan_for(db, user, child_id)
    and db.children.row(child_id) is some(child)
    and db.today_in(child.room_id, now) is some(today)
    and today <= first <= last
    and last.day_number() - today.day_number() <= 26 * 7
}

// Whether it's a regular day by the child's enrollment on that date, and their center is open.
spec fn is_usual_day(db: State, child_id: Str, day: Date) -> Bool {
  db.children.row(child_id) is some(child)
    and child.attends(day)
    and db.rooms.row(child.room_id) is some(room)
    and db.closures.row((room.center_id, day)) is none
}

// Whether it's a regular day that has been given up, whether or not their center is open.
spec fn is_given_up(db: State, child_id: Str, day: Date) -> Bool {
  db.children.row(child_id) is some(child)
    and child.attends(day)
    and db.absences.row((child_id, day)) is not none
}
