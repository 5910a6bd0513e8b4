// Who is in a room on a day. No total is stored, so none can drift from the rows that it counts.
part headcount

import time { Date }
import ../share/occupancy { Occupancy }
import ./records { ExtraTeachers, Room }
import ./state { State }

// Whether it's one of the child's regular days, and they haven't given it up.
pub fn is_expected(db: State, child_id: Str, day: Date) -> Bool {
  db.children.get(child_id) is some(child)
    and child.attends(day)
    and not db.absences.has((child_id, day))
}

// The children whose enrollment names the room, for any date.
pub fn enrolled_ids(db: State, room_id: Str) -> List<Text> {
  db.children.all_with_key(it => it.any_room, room_id).keys()
}

// Whether it's one of the child's regular days, and this is their room that day.
fn belongs_in(db: State, child_id: Str, room_id: Str, day: Date) -> Bool {
  db.children.get(child_id) is some(child) and child.attends(day) and child.room_on(day) == room_id
}

pub fn is_expected_in(db: State, child_id: Str, room_id: Str, day: Date) -> Bool {
  belongs_in(db, child_id, room_id, day) and not db.absences.has((child_id, day))
}

// The regulars who have given up the day, unless they've since been granted it in this room.
pub fn away_ids(db: State, room_id: Str, day: Date) -> List<Text> {
  extras = db.requests.all_with_key(it => it.granted, (room_id, day)).keys()
  enrolled_ids(db, room_id).filter(id => {
    db.absences.has((id, day)) and belongs_in(db, id, room_id, day) and not extras.has((id, day))
  })
}

pub fn count_regulars(db: State, room_id: Str, day: Date) -> Int {
  enrolled_ids(db, room_id).count(id => is_expected_in(db, id, room_id, day))
}

pub fn count_extras(db: State, room_id: Str, day: Date) -> Int {
  claim if result > 0 {
    any key: ChildDay { is_extra_in(db, room_id, day, key) }
  }

  db.requests.count_by(it => it.granted, (room_id, day))
}

pub fn extra_teachers(db: State, room_id: Str, day: Date) -> ExtraTeachers {
  db.extra_teachers.get((room_id, day)) else 0
}

pub fn of_room(db: State, room_id: Str, room: Room, day: Date) -> Occupancy {
  Occupancy {
    children: count_regulars(db, room_id, day) + count_extras(db, room_id, day),
    teachers: max(0, room.usual_teachers(day) + extra_teachers(db, room_id, day)),
    per_teacher: room.details.per_teacher,
    max_size: room.details.max_size,
  }
}

pub fn is_within_limits(db: State, room_id: Str, day: Date) -> Bool {
  db.rooms.get(room_id) is some(room) and of_room(db, room_id, room, day).is_within_limits()
}
