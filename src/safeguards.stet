// The specification's rules, which `State.rules` applies to every change.
import time { Date }
import ./attendance { is_within_limits }
import ./grants
import ./line
import ./records { Child, ChildDay, Request }
import ./state { State }

pub fn grants_fit(before: State, after: State) -> Bool {
  after.requests.all_changes(before.requests, ((_, day), _, changed) => {
    request = changed else return true
    request.status is not :granted or is_within_limits(after, request.room_id, day)
  })
}

pub fn earlier_grants_fit(before: State, after: State, now: Moment) -> Bool {
  after.rooms.all_changes(before.rooms, (id, previous, changed) => {
    previous is none or changed is none or keeps_grants(after, id, now)
  })
    and after.extra_teachers.all_changes(before.extra_teachers, ((id, day), _, _) => {
      // A room that's removed has no requests left, as integrity.stet checks.
      not after.rooms.has(id) or keeps_day(after, id, day)
    })
    and after.children.all_changes(before.children, (_, previous, changed) => {
      child = changed else return true
      child.room_ids().all(id => keeps_grants(after, id, now))
        or is_caught_up(before, previous, child, now)
    })
}

// Whether a child's row has only taken in the changes whose dates have come. That leaves each
// coming day as it was, as records.stet proves.
fn is_caught_up(before: State, previous: Child?, child: Child, now: Moment) -> Bool {
  previous is some(was)
    and before.today_in(was.room_id, now) is some(today)
    and child == was.as_of(today)
}

// Someone who was added for a day may be the one who has since been hired. So a change that raises
// the usual teachers takes no coming day above both what it had and the new usual number.
pub fn teachers_count_once(before: State, after: State, now: Moment) -> Bool {
  after.rooms.all_changes(before.rooms, (id, previous, changed) => {
    (some(was), some(room)) = (previous, changed) else return true
    today = after.today_in(id, now) else return true
    after.extra_teachers.keys_in(:under(id)).all(key => {
      (old_usual, usual) = (was.usual_teachers(key.1), room.usual_teachers(key.1))
      had: Int = old_usual + (before.extra_teachers.get(key) else 0)
      has: Int = usual + (after.extra_teachers.get(key) else 0)
      key.1 < today or usual <= old_usual or has <= max(had, usual)
    })
  })
}

// The rules here leave out days that are over, so a new time zone mustn't bring one back.
pub fn past_requests_stay_past(before: State, after: State, now: Moment) -> Bool {
  after.centers.all_changes(before.centers, (id, previous, changed) => {
    (some(was), some(center)) = (previous, changed) else return true
    center.today(now) >= was.today(now)
      or not line.has_requests(before, id, center.today(now), was.today(now))
  })
}

fn keeps_grants(db: State, room_id: Str, now: Moment) -> Bool {
  grants.coming_days(db, room_id, now).all(day => is_within_limits(db, room_id, day))
}

fn keeps_day(db: State, room_id: Str, day: Date) -> Bool {
  attendance.count_extras(db, room_id, day) == 0 or is_within_limits(db, room_id, day)
}

pub fn oldest_go_first(before: State, after: State) -> Bool {
  after.requests.all_changes(before.requests, ((_, day), previous, changed) => {
    Request { room_id, status, ticket, .. } = changed else return true
    is_answered = status is :granted | :declined and previous?.status != status
    not is_answered or line.count_ahead(after, room_id, day, ticket) == 0
  })
}

// The counter never goes back, so a ticket that this change took is above all the earlier ones.
pub fn nobody_jumps_the_line(before: State, after: State) -> Bool {
  before.next_ticket <= after.next_ticket
    and after.requests.all_changes(before.requests, (key, previous, changed) => {
      request = changed else return true
      if before.next_ticket <= request.ticket < after.next_ticket { return true }

      was = previous else return false
      is_asked_again =
        request.status.is_active() and was.status is not :waiting and was.status != request.status
      request.ticket == was.ticket
        and not is_asked_again
        and (request.room_id == was.room_id
          or has_changed_rooms(before, after, key, was.room_id, request.room_id))
    })
}

// Whether the child's room for that day has moved between these rooms of one center.
fn has_changed_rooms(before: State, after: State, key: ChildDay, from: Str, to: Str) -> Bool {
  (some(was), some(child)) =
    (before.children.get(key.0), after.children.get(key.0)) else return false
  was.room_on(key.1) == from
    and child.room_on(key.1) == to
    and before.rooms.get(from)?.center_id == after.rooms.get(to)?.center_id
}

// An absence also goes when its child leaves or drops that weekday, which brings nobody back.
pub fn days_taken_back_fit(before: State, after: State) -> Bool {
  after.absences.all_changes(before.absences, ((child_id, day), _, absence) => {
    child = after.children.get(child_id) else return true
    absence is not none
      or not child.attends(day)
      or is_within_limits(after, child.room_on(day), day)
  })
}

// A child has one request for a day, so their second place could only be a regular one. A request
// that's waiting counts too, since it may yet be granted.
pub fn children_have_one_place(before: State, after: State, now: Moment) -> Bool {
  after.requests.all_changes(before.requests, (key, _, _) => gains_no_place(before, after, key))
    and after.absences.all_changes(
      before.absences,
      (key, _, _) => gains_no_place(before, after, key),
    )
    and after.children.all_changes(before.children, (id, previous, changed) => {
      child = changed else return true
      if previous is none { return true }  // A new child's requests are new too.

      // The present regular days aren't dated, so they may match a request whose day is over.
      today = after.today_in(child.room_id, now) else return true
      after.requests.keys_in(:under(id)).all(key => key.1 < today or not has_two_places(after, key))
        or is_caught_up(before, previous, child, now)
    })
}

fn gains_no_place(before: State, after: State, key: ChildDay) -> Bool {
  has_two_places(before, key) or not has_two_places(after, key)
}

fn has_two_places(db: State, key: ChildDay) -> Bool {
  attendance.is_expected(db, key.0, key.1) and db.has_active_request(key.0, key.1)
}

// Nobody is counted as a regular outside their first and last days, so this is about requests.
pub fn requests_are_within_enrollment(before: State, after: State, now: Moment) -> Bool {
  after.requests.all_changes(before.requests, (key, previous, changed) => {
    // A grant only answers a request, which was tested when it was made.
    is_answer = previous?.status == :waiting and changed?.status == :granted
    is_answer or not is_outside_enrollment(after, key)
  })
    and after.children.all_changes(before.children, (id, previous, changed) => {
      child = changed else return true
      previous is none
        or after.requests.keys_in(:under(id)).all(key => {
          not is_outside_enrollment(after, key) or is_over(after, key, now)
        })
        or is_caught_up(before, previous, child, now)
    })
}

fn is_outside_enrollment(db: State, key: ChildDay) -> Bool {
  db.has_active_request(key.0, key.1)
    and db.children.get(key.0) is some(child)
    and not child.is_enrolled_on(key.1)
}

// Whether a request's day has passed at the center that was asked.
fn is_over(db: State, key: ChildDay, now: Moment) -> Bool {
  request = db.requests.get(key) else return true
  today = db.today_in(request.room_id, now) else return true
  key.1 < today
}

// A family may withdraw a request for any reason, but a change of enrollment has to replace it, or
// leave its day out altogether.
pub fn enrollment_takes_no_day(before: State, after: State, now: Moment) -> Bool {
  after.requests.all_changes(before.requests, ((child_id, day), _, changed) => {
    (some(was), some(child)) =
      (before.children.get(child_id), after.children.get(child_id)) else return true
    is_ended =
      before.has_active_request(child_id, day) and changed?.status is not some(:waiting | :granted)
    not is_ended
      or child == was
      or not child.is_enrolled_on(day)
      or has_place_at_home(after, child_id, child, day)
      or is_caught_up(before, was, child, now)
  })
}

fn has_place_at_home(db: State, child_id: Str, child: Child, day: Date) -> Bool {
  attendance.is_expected(db, child_id, day)
    and db.rooms.get(child.room_id) is some(room)
    and not db.closures.has((room.center_id, day))
}

pub fn coming_requests_stay(before: State, after: State, now: Moment) -> Bool {
  after.requests.all_changes(before.requests, ((child_id, day), previous, changed) => {
    (some(was), none) = (previous, changed) else return true
    today = before.today_in(was.room_id, now) else return true
    was.status is not :waiting | :granted or day < today or not after.children.has(child_id)
  })
}

pub fn closed_days_have_no_requests(before: State, after: State) -> Bool {
  after.closures.all_changes(before.closures, ((center_id, day), _, closure) => {
    closure is none or not line.is_asked_for(after, center_id, day)
  })
    and after.requests.all_changes(before.requests, (key, _, _) => {
      is_shut_out(before, key) or not is_shut_out(after, key)
    })
}

fn is_shut_out(db: State, key: ChildDay) -> Bool {
  db.requests.get(key) is some(request)
    and request.status is :waiting | :granted
    and db.rooms.get(request.room_id) is some(room)
    and db.closures.has((room.center_id, key.1))
}
