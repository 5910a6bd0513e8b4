// A center's rooms, with their sizes, ratios and usual teachers.
import calls { Edit, Seen }
import time { Date }
import server/backend { Now, Tx, User }
import ../share/days { Weekday }
import ../share/occupancy { Occupancy }
import ./access
import ./attendance
import ./grants
import ./records { Child, ChildDay, Room, RoomDay, RoomDetails }
import ./rights
import ./state { State }

// `usual_week` goes from Monday to Friday, and counts the children who are enrolled today.
pub data ListedRoom { key id: Text, details: RoomDetails, usual_week: List<Occupancy> }

export query list(user: User, db: State, now: Now, center_id: Text) -> List<ListedRoom> {
  claim if succeeds { rights.directs(db, user, center_id) }

  today = access.center(db, user, center_id).today(now)
  access.rooms(db, user, center_id).map(((id, room)) => ListedRoom {
    id,
    details: room.details,
    usual_week: usual_week(db, today, id, room.details),
  })
}

fn usual_week(db: State, today: Date, room_id: Str, details: RoomDetails) -> List<Occupancy> {
  named = db.children.all_with_key(it => it.any_room, room_id).values()
  enrolled = named
    .map(child => child.as_of(today))
    .filter(child => child.room_id == room_id and child.is_enrolled_on(today))
  Weekday.all.map(weekday => Occupancy {
    children: enrolled.count(child => child.weekdays.has(weekday)),
    teachers: details.teachers.on(weekday),
    per_teacher: details.per_teacher,
    max_size: details.max_size,
  })
}

export mutation add(
  user: User,
  edit db: State,
  edit tx: Tx,
  center_id: Text,
  details: RoomDetails,
) -> Text {
  _ = access.center(db, user, center_id)
  check_ages(details)
  id = tx.new_id()
  db.rooms.insert(id, Room { center_id, details })
  id
}

export mutation update(
  user: User,
  edit db: State,
  edit tx: Tx,
  id: Text,
  change: Edit<RoomDetails>,
) -> RoomDetails {
  room = access.room(db, user, id)
  details = change.over(room.details)
  check_ages(details)
  changed = Room { ..room, details }
  db.rooms.put(id, changed)
  absorb_added_teachers(edit db, db.center(room.center_id).today(tx.now), id, room, changed)
  grants.check_still_fit(db, id, tx.now)
  details
}

// Someone who was added for a day may be the one who has now been hired. So when the usual teachers
// go up, such a day counts the greater of what it had and the new usual number.
fn absorb_added_teachers(edit db: State, today: Date, id: Str, was: Room, room: Room) {
  claim identical(db, State { ..old db, extra_teachers: db.extra_teachers })
  claim every key: RoomDay {
    if key.0 == id and key.1 >= today {
      is_absorbed(old db, db, key, was, room)
    } else {
      identical(db.extra_teachers.row(key), (old db).extra_teachers.row(key))
    }
  }

  keys = db.extra_teachers.keys_in(:under(id))
  for done, key in keys {
    invariant every other: RoomDay {
      if keys[..done].has(other) and other.1 >= today {
        is_absorbed(old db, db, other, was, room)
      } else {
        identical(db.extra_teachers.row(other), (old db).extra_teachers.row(other))
      }
    }

    added = attendance.extra_teachers(db, id, key.1)
    hired = room.usual_teachers(key.1) - was.usual_teachers(key.1)
    if key.1 >= today and added > 0 and hired > 0 {
      db.extra_teachers.put(key, max(0, added - hired))
    }
  }
}

spec fn is_absorbed(before: State, after: State, key: RoomDay, was: Room, room: Room) -> Bool {
  (old_usual, usual) = (Int(was.usual_teachers(key.1)), Int(room.usual_teachers(key.1)))
  match (before.extra_teachers.row(key), after.extra_teachers.row(key)) {
    (some(added), some(left)) if added > 0 and usual > old_usual =>
      usual + left == max(old_usual + added, usual)
    (previous, current) => identical(previous, current)
  }
}

export mutation remove(user: User, edit db: State, edit tx: Tx, id: Text, seen: Seen<RoomDetails>) {
  room = access.room(db, user, id)
  seen.check_unchanged(room.details)
  release_children(edit db, user, tx.now, id)
  erase(edit db, tx.now, id)
}

// A child who has moved out still names the room, so this brings their row up to date. Fails if a
// child is in the room, or is planned for it.
fn release_children(edit db: State, user: User, now: Moment, room_id: Str) {
  claim identical(db, State { ..old db, children: db.children })
  claim every id: Text { is_released(old db, db, user, now, id) }

  var released = List<(Text, Child)>()
  for id in attendance.enrolled_ids(db, room_id) {
    invariant every (other, child) in released { may_release(db, user, now, other, child) }

    saved = access.enrolled_child(db, user, id)
    child = saved.as_of(db.today_for(saved, now))
    check_unused(child, room_id)
    access.check_rooms_of(db, user, child)
    released.push((id, child))
  }

  for (id, child) in released {
    invariant every other: Text { is_released(old db, db, user, now, other) }

    db.children.put(id, child)
  }
}

spec fn is_released(before: State, after: State, user: User, now: Moment, id: Str) -> Bool {
  identical(after.children.row(id), before.children.row(id))
    or (after.children.row(id) is some(child) and may_release(before, user, now, id, child))
}

spec fn may_release(db: State, user: User, now: Moment, id: Str, child: Child) -> Bool {
  db.children.row(id) is some(was)
    and db.today_in(was.room_id, now) is some(today)
    and child == was.as_of(today)
    and rights.directs_child(db, user, id)
    and rights.directs_rooms_of(db, user, child)
}

fn check_unused(child: Child, room_id: Str) {
  if child.room_id == room_id {
    fail calls.invalid(
      "Move this room's children to another room first. That includes any who have left or haven't started."
    )
  }

  if child.changes.first_where(change => change.room_id == room_id) is some(change) {
    fail calls.invalid(
      "A child is planned for this room from {days.full_label(change.from)}. Change that first."
    )
  }
}

// Removes a room that has no children, with its requests. Fails if a family is counting on one.
pub fn erase(edit db: State, now: Moment, id: Str) {
  erase_requests(edit db, now, id)
  _ = db.extra_teachers.remove_range(:under(id))
  db.rooms.remove(id)
}

fn erase_requests(edit db: State, now: Moment, room_id: Str) {
  // Nothing goes but this room's requests and their notes.
  claim identical(db, State { ..old db, requests: db.requests, notes: db.notes })
  claim every key: ChildDay {
    (identical(db.requests.row(key), (old db).requests.row(key))
        and identical(db.notes.row(key), (old db).notes.row(key)))
      or (db.requests.row(key) is none and (old db).requests.row(key)?.room_id == room_id)
  }

  claim every key: ChildDay {
    if is_counted_on(old db, key, now) { db.requests.row(key) is not none }
  }

  room = db.room(room_id)
  center = db.center(room.center_id)
  (today, keys) = (center.today(now), db.requests.all_by(it => it.room).under(room_id).keys())
  if keys.any(key => key.1 >= today and db.has_active_request(key.0, key.1)) {
    fail calls.invalid(
      "Decline or cancel the requests for {room.details.name} at {center.name} first."
    )
  }

  for key in keys {
    db.requests.remove(key)
    db.notes.remove(key)
  }
}

pub spec fn is_counted_on(db: State, key: ChildDay, now: Moment) -> Bool {
  db.requests.row(key) is some(request)
    and request.status is :waiting | :granted
    and db.rooms.row(request.room_id) is some(room)
    and db.centers.row(room.center_id) is some(center)
    and key.1 >= center.today(now)
}

fn check_ages(details: RoomDetails) {
  if details.until_months <= details.from_months {
    fail calls.invalid("Enter an age above the youngest.", field: "until_months")
  }
}
