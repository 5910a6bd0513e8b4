// The specification's rules, which `State.rules` applies to every change.
import time { Date }
import ./attendance { is_within_limits }
import ./grants
import ./line
import ./records { Request }
import ./state { State }

pub fn grants_fit(before: State, after: State) -> Bool {
  after.requests.all_changes(before.requests, ((_, day), _, changed) => {
    request = changed else return true
    request.status is not :granted or is_within_limits(after, request.room_id, day)
  })
}

pub fn earlier_grants_fit(before: State, after: State, now: Moment) -> Bool {
  after.rooms.all_changes(before.rooms, (id, previous, changed) => {
    previous is none or changed is none or keeps_grants(after, id, now)
  })
    and after.extra_teachers.all_changes(before.extra_teachers, ((id, day), _, _) => {
      keeps_day(after, id, day)
    })
    and after.children.all_changes(before.children, (_, _, changed) => {
      child = changed else return true
      keeps_grants(after, child.room_id, now)
    })
}

fn keeps_grants(db: State, room_id: Str, now: Moment) -> Bool {
  grants.coming_days(db, room_id, now).all(day => keeps_day(db, room_id, day))
}

fn keeps_day(db: State, room_id: Str, day: Date) -> Bool {
  attendance.count_extras(db, room_id, day) == 0 or is_within_limits(db, room_id, day)
}

// A new request can't be given an old ticket either, which would let it jump the line.
pub fn oldest_go_first(before: State, after: State) -> Bool {
  after.requests.all_changes(before.requests, ((_, day), previous, changed) => {
    Request { room_id, status, ticket, .. } = changed else return true
    is_fair_ticket = previous?.ticket == ticket or before.next_ticket <= ticket < after.next_ticket
    is_answered = status is :granted | :declined and previous?.status != status
    is_fair_ticket and (not is_answered or line.count_ahead(after, room_id, day, ticket) == 0)
  })
}

// An absence also goes when its child leaves or drops that weekday, which brings nobody back.
pub fn days_taken_back_fit(before: State, after: State) -> Bool {
  after.absences.all_changes(before.absences, ((child_id, day), _, absence) => {
    child = after.children.get(child_id) else return true
    absence is not none or not child.attends(day) or is_within_limits(after, child.room_id, day)
  })
}
