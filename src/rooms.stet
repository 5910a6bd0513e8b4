// A center's rooms, with their sizes, ratios and usual teachers.
import calls { Edit, Seen }
import server/backend { Tx, User }
import ../share/days { Weekday }
import ../share/occupancy { Occupancy }
import ./access
import ./grants
import ./records { ChildDay, Room, RoomDetails }
import ./rights
import ./state { State }

// `usual_week` goes from Monday to Friday.
pub data ListedRoom { key id: Text, details: RoomDetails, usual_week: List<Occupancy> }

export query list(user: User, db: State, center_id: Text) -> List<ListedRoom> {
  claim if succeeds { rights.directs(db, user, center_id) }

  access.rooms(db, user, center_id).map(((id, room)) => ListedRoom {
    id,
    details: room.details,
    usual_week: usual_week(db, id, room.details),
  })
}

fn usual_week(db: State, room_id: Str, details: RoomDetails) -> List<Occupancy> {
  enrolled = db.children.all_with_key(it => it.room, room_id).values()
  Weekday.all.map(weekday => Occupancy {
    children: enrolled.count(child => child.weekdays.has(weekday)),
    teachers: details.teachers.on(weekday),
    per_teacher: details.per_teacher,
    max_size: details.max_size,
  })
}

export mutation add(
  user: User,
  edit db: State,
  edit tx: Tx,
  center_id: Text,
  details: RoomDetails,
) -> Text {
  _ = access.center(db, user, center_id)
  check_ages(details)
  id = tx.new_id()
  db.rooms.insert(id, Room { center_id, details })
  id
}

export mutation update(
  user: User,
  edit db: State,
  edit tx: Tx,
  id: Text,
  change: Edit<RoomDetails>,
) -> RoomDetails {
  room = access.room(db, user, id)
  details = change.over(room.details)
  check_ages(details)
  db.rooms.put(id, Room { ..room, details })
  grants.check_still_fit(db, id, tx.now)
  details
}

export mutation remove(user: User, edit db: State, edit tx: Tx, id: Text, seen: Seen<RoomDetails>) {
  room = access.room(db, user, id)
  seen.check_unchanged(room.details)
  if db.children.count_by(it => it.room, id) > 0 {
    fail calls.invalid("Move this room's children to another room first.")
  }

  erase(edit db, tx.now, id)
}

// Removes a room that has no children, with its requests. Fails if a family is counting on one.
pub fn erase(edit db: State, now: Moment, id: Str) {
  erase_requests(edit db, now, id)
  _ = db.extra_teachers.remove_range(:under(id))
  db.rooms.remove(id)
}

fn erase_requests(edit db: State, now: Moment, room_id: Str) {
  // Nothing goes but this room's requests and their notes.
  claim identical(db, State { ..old db, requests: db.requests, notes: db.notes })
  claim every key: ChildDay {
    (identical(db.requests.row(key), (old db).requests.row(key))
        and identical(db.notes.row(key), (old db).notes.row(key)))
      or (db.requests.row(key) is none and (old db).requests.row(key)?.room_id == room_id)
  }

  claim every key: ChildDay {
    if is_counted_on(old db, key, now) { db.requests.row(key) is not none }
  }

  room = db.room(room_id)
  center = db.center(room.center_id)
  (today, keys) = (center.today(now), db.requests.all_by(it => it.room).under(room_id).keys())
  if keys.any(key => key.1 >= today and db.has_active_request(key.0, key.1)) {
    fail calls.invalid(
      "Decline or cancel the requests for {room.details.name} at {center.name} first."
    )
  }

  for key in keys {
    db.requests.remove(key)
    db.notes.remove(key)
  }
}

pub spec fn is_counted_on(db: State, key: ChildDay, now: Moment) -> Bool {
  db.requests.row(key) is some(request)
    and request.status is :waiting | :granted
    and db.rooms.row(request.room_id) is some(room)
    and db.centers.row(room.center_id) is some(center)
    and key.1 >= center.today(now)
}

fn check_ages(details: RoomDetails) {
  if details.until_months <= details.from_months {
    fail calls.invalid("Enter an age above the youngest.", field: "until_months")
  }
}
