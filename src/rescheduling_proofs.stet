// What a save of an enrollment does to the rows, and the proof that this keeps the rules which are
// about a child's days. None of it runs.
part of rescheduling

import ./safeguards

// Whether a request has ended, or a day that was given up has been forgotten.
pub spec fn is_lost(before: State, after: State, key: ChildDay) -> Bool {
  is_ended = before.requests.row(key)?.status is some(:waiting | :granted)
    and after.requests.row(key)?.status != before.requests.row(key)?.status
  is_forgotten = before.absences.row(key) is not none and after.absences.row(key) is none
  is_ended or is_forgotten
}

// Whether a request is as it was, or is an open one of this child's that has been withdrawn, for a
// coming day that's now regular or for one outside their first and last days.
spec fn is_kept_or_withdrawn(
  before: State,
  after: State,
  now: Moment,
  today: Date,
  key: ChildDay,
  id: Str,
  child: Child,
) -> Bool {
  if identical(after.requests.row(key), before.requests.row(key)) { return true }

  previous = before.requests.row(key) else return false
  is_regular = key.1 >= today and attendance.is_expected(before, id, key.1)
  key.0 == id
    and previous.status.is_active()
    and (is_regular or is_stranded(before, now, id, child, key.1))
    and identical(after.requests.row(key), some(Request { ..previous, status: :withdrawn }))
}

// Whether a request is as it was, or is an open and coming one of this child's that has gone from
// their old room for that day to their new one.
spec fn is_kept_or_moved(
  before: State,
  after: State,
  today: Date,
  key: ChildDay,
  id: Str,
  was: Child,
  child: Child,
) -> Bool {
  if identical(after.requests.row(key), before.requests.row(key)) { return true }

  previous = before.requests.row(key) else return false
  key.0 == id
    and key.1 >= today
    and previous.status.is_active()
    and child.is_enrolled_on(key.1)
    and previous.room_id == was.room_on(key.1)
    and identical(
      after.requests.row(key),
      some(Request { ..previous, room_id: child.room_on(key.1) }),
    )
}

// Whether the child has at most one place on the day: their regular one, or a request.
spec fn is_settled(db: State, id: Str, day: Date) -> Bool {
  not (attendance.is_expected(db, id, day) and db.has_active_request(id, day))
}

spec fn is_moved_grant(before: State, after: State, key: ChildDay) -> Bool {
  after.requests.row(key)?.status == :granted
    and not identical(before.requests.row(key), after.requests.row(key))
}

pub spec fn is_at_center(db: State, child: Child, center_id: Text?) -> Bool {
  db.rooms.row(child.room_id)?.center_id == center_id
    and every day: Date { db.rooms.row(child.room_on(day))?.center_id == center_id }
}

spec fn is_saved(
  before: State,
  after: State,
  now: Moment,
  id: Str,
  was: Child,
  child: Child,
) -> Bool {
  has_absences = every key: ChildDay {
    identical(after.absences.row(key), before.absences.row(key))
      or (key.0 == id and (after.absences.row(key) is not none or not child.attends(key.1)))
  }

  has_requests = every key: ChildDay {
    identical(after.requests.row(key), before.requests.row(key))
      or (key.0 == id and has_followed(before, after, key, was, child))
      or (key.0 == id and is_rightly_ended(before, after, key, child))
  }

  has_one_place = every day: Date {
    if after.today_in(child.room_id, now) is some(today) and day >= today {
      is_settled(after, id, day)
    }
  }

  after.children.differs_only_at(before.children, id)
    and identical(after.children.row(id), some(child))
    and has_absences
    and has_requests
    and has_one_place
    and every day: Date { not is_stranded(after, now, id, child, day) }
}

// Whether a request at home has only gone to its day's room, where it fits if it's granted.
spec fn has_followed(before: State, after: State, key: ChildDay, was: Child, child: Child) -> Bool {
  (some(previous), some(request)) =
    (before.requests.row(key), after.requests.row(key)) else return false
  previous.room_id == was.room_on(key.1)
    and identical(request, Request { ..previous, room_id: child.room_on(key.1) })
    and child.is_enrolled_on(key.1)
    and not attendance.is_expected(after, key.0, key.1)
    and (request.status is not :granted
      or attendance.is_within_limits(after, request.room_id, key.1))
}

// Whether a request has been withdrawn for a day that the child now has at home, or isn't enrolled.
spec fn is_rightly_ended(before: State, after: State, key: ChildDay, child: Child) -> Bool {
  previous = before.requests.row(key) else return false
  has_day = attendance.is_expected(after, key.0, key.1)
    and after.rooms.row(child.room_id) is some(room)
    and after.closures.row((room.center_id, key.1)) is none
  identical(after.requests.row(key), some(Request { ..previous, status: :withdrawn }))
    and (has_day or not child.is_enrolled_on(key.1))
}

pub proof fn keeps_rules(
  before: State,
  after: State,
  now: Moment,
  id: Str,
  was: Child,
  child: Child,
) {
  require identical(after, State {
    ..before,
    children: after.children,
    profiles: after.profiles,
    absences: after.absences,
    requests: after.requests,
  })

  require identical(before.children.row(id), some(was)),
    is_saved(before, after, now, id, was, child)
  require is_at_center(before, was, before.rooms.row(child.room_id)?.center_id)
  require is_at_center(before, child, before.rooms.row(child.room_id)?.center_id)
  claim if safeguards.grants_fit(before, after) returns is_kept { is_kept }
  claim if safeguards.nobody_jumps_the_line(before, after) returns is_kept { is_kept }
  claim if safeguards.days_taken_back_fit(before, after) returns is_kept { is_kept }
  claim if safeguards.enrollment_takes_no_day(before, after, now) returns is_kept { is_kept }
  claim if safeguards.children_have_one_place(before, after, now) returns is_kept { is_kept } by {
    prove every key: ChildDay {
      is_settled(after, key.0, key.1)
        or (identical(after.absences.row(key), before.absences.row(key))
          and identical(after.requests.row(key), before.requests.row(key)))
    }
  }

  claim if safeguards.requests_are_within_enrollment(before, after, now) returns is_kept {
    is_kept
  } by {
    prove every key: ChildDay {
      if after.has_active_request(key.0, key.1)
          and not identical(after.requests.row(key), before.requests.row(key)) {
        key.0 == id and child.is_enrolled_on(key.1)
      }
    }

    prove every key: ChildDay {
      if key.0 == id { not is_stranded(after, now, id, child, key.1) }
    }
  }
}
