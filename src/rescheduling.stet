// What happens to a child's absences and requests when their enrollment is edited.
part rescheduling_proofs

import time { Date }
import ./attendance
import ./grants
import ./records { Absence, Child, ChildDay, Request }
import ./state { State }

// The coming dates on which a change would end a request, or forget that the day was given up.
pub data AtStake { requested: List<Date>, given_up: List<Date> }

// A day that was given up may have been asked for again, and is only listed once.
pub fn AtStake.dates(self) -> List<Date> {
  claim every day: Date {
    result.has(day) == (@requested.has(day) or @given_up.has(day))
  }

  @requested + @given_up.filter(day => not @requested.has(day))
}

// Saves `child` in place of `was`, and brings their coming days into line. Returns what that undid.
pub fn save(edit db: State, now: Moment, id: Str, was: Child, child: Child) -> AtStake {
  claim identical(db, State {
    ..old db,
    children: db.children,
    absences: db.absences,
    requests: db.requests,
  })

  claim if succeeds { is_saved(old db, db, now, id, was, child) }
  claim if succeeds {
    every key: ChildDay {
      if is_lost(old db, db, key) {
        key.0 == id and (result.requested.has(key.1) or result.given_up.has(key.1))
      }
    }
  }

  undone = at_stake(db, now, id, child)
  db.children.put(id, child)
  today = db.today_for(child, now)
  drop_stale_absences(edit db, today, id, child)
  keep_holiday_visits(edit db, now, id, db.home_id(child))
  withdraw_requests(edit db, now, today, id, child)
  granted_days = move_requests(edit db, today, id, was, child)
  check_moved_grants(db, child, granted_days)
  undone
}

// Call this before `changed` is saved as the child's enrollment.
pub fn at_stake(db: State, now: Moment, id: Str, changed: Child) -> AtStake {
  claim if db.today_in(changed.room_id, now) is some(first) {
    every day: Date {
      if day >= first and is_replaced(db, id, changed, day) { result.requested.has(day) }
    }
  }

  claim if db.today_in(changed.room_id, now) is some(first) {
    every day: Date {
      if day >= first and is_dropped(db, id, changed, day) { result.given_up.has(day) }
    }
  }

  claim every day: Date {
    if is_stranded(db, now, id, changed, day) { result.requested.has(day) }
  }

  today = db.today_for(changed, now)
  request_days = days_in(db.requests.keys_in(:under(id)))
  absence_days = days_in(db.absences.keys_in(:under(id)))

  // The claims are about every date, so the proof needs to know that neither list misses a row.
  prove every day: Date {
    if db.requests.row((id, day)) is not none { request_days.has(day) }
  }

  prove every day: Date {
    if db.absences.row((id, day)) is not none { absence_days.has(day) }
  }

  AtStake {
    requested: request_days.filter(day => {
      (day >= today and is_replaced(db, id, changed, day)) or is_stranded(db, now, id, changed, day)
    }),
    given_up: absence_days.filter(day => day >= today and is_dropped(db, id, changed, day)),
  }
}

fn days_in(keys: [ChildDay]) -> List<Date> {
  claim every key in keys { result.has(key.1) }

  keys.map(key => key.1)
}

// Whether a regular day would take the place of a request.
fn is_replaced(db: State, id: Str, changed: Child, day: Date) -> Bool {
  db.has_active_request(id, day)
    and changed.attends(day)
    and not db.absences.has((id, day))
    and not db.closures.has((db.home_id(changed), day))
}

// Whether a coming request is outside the first and last days. It goes by the date at the center
// that was asked, where the day may last longer than at home.
fn is_stranded(db: State, now: Moment, id: Str, changed: Child, day: Date) -> Bool {
  db.requests.get((id, day)) is some(request)
    and request.status.is_active()
    and not changed.is_enrolled_on(day)
    and db.today_in(request.room_id, now) is some(today)
    and day >= today
}

fn is_dropped(db: State, id: Str, changed: Child, day: Date) -> Bool {
  db.absences.has((id, day)) and not changed.attends(day)
}

// If these stayed, they would come back to life when the child next had that weekday.
fn drop_stale_absences(edit db: State, today: Date, id: Str, child: Child) {
  claim identical(db, State { ..old db, absences: db.absences })
  claim every key: ChildDay {
    identical(db.absences.row(key), (old db).absences.row(key))
      or (key.0 == id and key.1 >= today and not child.attends(key.1))
  }

  for (_, day) in db.absences.keys_in(:under(id)) {
    if day >= today and not child.attends(day) { db.absences.remove((id, day)) }
  }
}

// A new regular day is no use on a date when the center is closed, so it mustn't end a request at a
// sister center. That date counts as given up, in case the center opens after all.
fn keep_holiday_visits(edit db: State, now: Moment, id: Str, center_id: Str) {
  claim identical(db, State { ..old db, absences: db.absences })
  claim every key: ChildDay {
    identical(db.absences.row(key), (old db).absences.row(key))
      or (key.0 == id and db.absences.row(key) is not none)
  }

  claim every day: Date {
    if db.closures.has((center_id, day)) { is_settled(db, id, day) }
  }

  keys = db.requests.keys_in(:under(id))
  for done, (_, day) in keys {
    invariant every i in 0..done {
      if db.closures.has((center_id, keys[i].1)) { is_settled(db, id, keys[i].1) }
    }

    if db.closures.has((center_id, day))
        and db.has_active_request(id, day)
        and attendance.is_expected(db, id, day) {
      db.absences.put((id, day), Absence { reported_at: now })
    }
  }
}

// A request for a day that has become regular is withdrawn, or the child would be counted twice. So
// is one that's outside their first and last days.
fn withdraw_requests(edit db: State, now: Moment, today: Date, id: Str, child: Child) {
  claim identical(db, State { ..old db, requests: db.requests })
  claim every key: ChildDay { is_kept_or_withdrawn(old db, db, now, today, key, id, child) }
  claim every day: Date {
    not is_stranded(db, now, id, child, day) and (day < today or is_settled(db, id, day))
  }

  keys = db.requests.keys_in(:under(id))
  for done, (_, day) in keys {
    invariant every i in 0..done { not is_stranded(db, now, id, child, keys[i].1) }
    invariant every i in 0..done { keys[i].1 < today or is_settled(db, id, keys[i].1) }

    request = db.requests.get((id, day)) else continue
    if not request.status.is_active() { continue }
    if is_stranded(db, now, id, child, day)
        or (day >= today and attendance.is_expected(db, id, day)) {
      db.requests.put((id, day), Request { ..request, status: :withdrawn })
    }
  }
}

// A child's coming requests at home follow them to each day's room. Returns the dates of those that
// are granted.
fn move_requests(edit db: State, today: Date, id: Str, was: Child, child: Child) -> List<Date> {
  claim identical(db, State { ..old db, requests: db.requests })
  claim every key: ChildDay { is_kept_or_moved(old db, db, today, key, id, was, child) }
  claim every key: ChildDay {
    if is_moved_grant(old db, db, key) { result.has(key.1) }
  }

  var granted_days = List<Date>()
  for (_, day) in db.requests.keys_in(:under(id)) {
    if day < today or not child.is_enrolled_on(day) { continue }
    request = db.requests.get((id, day)) else continue
    if request.status.is_active() and request.room_id == was.room_on(day) {
      db.requests.put((id, day), Request { ..request, room_id: child.room_on(day) })
      if request.status is :granted { granted_days.push(day) }
    }
  }

  granted_days
}

// A grant that has followed its child has to fit in its new room.
fn check_moved_grants(db: State, child: Child, dates: [Date]) {
  claim succeeds == every day in dates { attendance.is_within_limits(db, child.room_on(day), day) }

  for day in dates { grants.check_day(db, child.room_on(day), day) }
}
