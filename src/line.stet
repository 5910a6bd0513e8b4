// The requests that are waiting for one room on one day. They compete for its places, and the one
// with the lowest ticket is first.
import time { Date }
import ../share/occupancy { Fit }
import ./attendance
import ./records { ChildDay }
import ./state { State }

pub fn count_ahead(db: State, room_id: Str, day: Date, ticket: Int) -> Int {
  claim result >= 0
  claim (result > 0) == any key: ChildDay {
    db.requests.row(key) is some(other)
      and other.status is :waiting
      and other.room_id == room_id
      and key.1 == day
      and other.ticket < ticket
  }

  waiting = db.requests.all_with_key(it => it.waiting, (room_id, day)).values()
  waiting.count(other => other.ticket < ticket)
}

// Older requests are counted as if they'll be granted, so one place is never held out to two
// families. For a request that hasn't been made yet, pass `db.next_ticket`.
pub fn fit(db: State, room_id: Str, day: Date, ticket: Int) -> Fit {
  occupancy = attendance.of_room(db, room_id, db.room(room_id), day)
  occupancy.plus(count_ahead(db, room_id, day, ticket)).fit()
}

// Whether any of a center's rooms has a waiting or granted request for the day.
pub fn is_asked_for(db: State, center_id: Str, day: Date) -> Bool {
  claim result == any key: ChildDay {
    db.requests.row(key) is some(request)
      and request.status is :waiting | :granted
      and db.rooms.row(request.room_id)?.center_id == center_id
      and key.1 == day
  }

  room_ids = db.rooms.all_with_key(it => it.center, center_id).keys()
  prove every id: Text {
    room_ids.has(id) == (db.rooms.row(id)?.center_id == center_id)
  }

  room_ids.any(id => is_room_asked_for(db, id, day))
}

fn is_room_asked_for(db: State, room_id: Str, day: Date) -> Bool {
  claim result == any key: ChildDay {
    db.requests.row(key) is some(request)
      and request.status is :waiting | :granted
      and request.room_id == room_id
      and key.1 == day
  }

  db.requests.all_with_key(it => it.room, (room_id, day)).values().any(it => it.status.is_active())
}

// Whether a center's rooms or its children have a waiting or granted request, from `first` to
// before `end`. This goes through the whole chain's requests, so it's only for a rare change.
pub fn has_requests(db: State, center_id: Str, first: Date, end: Date) -> Bool {
  claim result == any key: ChildDay { first <= key.1 < end and concerns(db, key, center_id) }

  db.requests.all().keys().any(key => first <= key.1 < end and concerns(db, key, center_id))
}

fn concerns(db: State, key: ChildDay, center_id: Str) -> Bool {
  request = db.requests.get(key) else return false
  is_from_center =
    db.children.get(key.0) is some(child) and db.rooms.get(child.room_id)?.center_id == center_id
  request.status.is_active()
    and (is_from_center or db.rooms.get(request.room_id)?.center_id == center_id)
}
