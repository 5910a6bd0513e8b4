// What a room's numbers mean, and the proof that attendance.stet finds them. The mutations and the
// saved rules both count with that file, so only this would notice a miscount. The definitions go
// through every row, and use none of its code, indexes or helpers.
part of attendance

import ../share/days { Weekday }
import ./records { Child, ChildDay, PlannedChange }

spec fn is_regular_day(weekdays: [Weekday], day: Date) -> Bool {
  match day.weekday() {
    1 => weekdays.has(:monday)
    2 => weekdays.has(:tuesday)
    3 => weekdays.has(:wednesday)
    4 => weekdays.has(:thursday)
    5 => weekdays.has(:friday)
    else => false
  }
}

// A change holds from its date until the next one.
spec fn holds_on(child: Child, change: PlannedChange, day: Date) -> Bool {
  change.from <= day and not any next in child.changes { change.from < next.from <= day }
}

spec fn is_placed(child: Child, room_id: Str, day: Date) -> Bool {
  if every change in child.changes { day < change.from } {
    child.room_id == room_id and is_regular_day(child.weekdays, day)
  } else {
    any change in child.changes {
      holds_on(child, change, day)
        and change.room_id == room_id
        and is_regular_day(change.weekdays, day)
    }
  }
}

spec fn is_regular_in(db: State, room_id: Str, day: Date, id: Str) -> Bool {
  db.children.row(id) is some(child)
    and not (child.first_day is some(first) and day < first)
    and not (child.last_day is some(last) and day > last)
    and is_placed(child, room_id, day)
    and db.absences.row((id, day)) is none
}

// The child may be enrolled anywhere.
spec fn is_extra_in(db: State, room_id: Str, day: Date, key: ChildDay) -> Bool {
  db.requests.row(key) is some(request)
    and request.room_id == room_id
    and request.status is :granted
    and key.1 == day
}

spec fn regulars(db: State, room_id: Str, day: Date) -> [Text] {
  db.children.contents().keys().filter(id => is_regular_in(db, room_id, day, id))
}

spec fn extras(db: State, room_id: Str, day: Date) -> [ChildDay] {
  db.requests.contents().keys().filter(key => is_extra_in(db, room_id, day, key))
}

spec fn children(db: State, room_id: Str, day: Date) -> Int {
  regulars(db, room_id, day).size + extras(db, room_id, day).size
}

spec fn teachers(db: State, room_id: Str, room: Room, day: Date) -> Int {
  usual: Int = match day.weekday() {
    1 => room.details.teachers.monday
    2 => room.details.teachers.tuesday
    3 => room.details.teachers.wednesday
    4 => room.details.teachers.thursday
    5 => room.details.teachers.friday
    else => 0
  }

  max(0, usual + (db.extra_teachers.row((room_id, day)) else 0))
}

// ## The proofs
// Nothing calls these. They aren't lemmas, since a proof only knows what's in an index once code
// has read it.

pub fn room_is_counted_right(db: State, room_id: Str, room: Room, day: Date) -> Occupancy {
  claim result.children == children(db, room_id, day)
  claim result.teachers == teachers(db, room_id, room, day)
  claim result.per_teacher == room.details.per_teacher and result.max_size == room.details.max_size
  claim result == of_room(db, room_id, room, day)

  _ = regulars_are_counted_right(db, room_id, day)
  _ = extras_are_counted_right(db, room_id, day)
  of_room(db, room_id, room, day)
}

pub fn limits_are_tested_right(db: State, room_id: Str, day: Date) -> Bool {
  claim result
    == (db.rooms.row(room_id) is some(room)
      and children(db, room_id, day) <= room.details.max_size
      and children(db, room_id, day) <= teachers(db, room_id, room, day) * room.details.per_teacher)

  if db.rooms.get(room_id) is some(room) { _ = room_is_counted_right(db, room_id, room, day) }
  is_within_limits(db, room_id, day)
}

proof fn placed_right(child: Child, room_id: Str, day: Date) {
  claim (child.attends(day) and child.room_on(day) == room_id)
    == (child.is_enrolled_on(day) and is_placed(child, room_id, day))
}

// No child is a regular in two rooms on one day.
pub proof fn has_one_room(db: State, id: Str, day: Date, room_id: Str, other_id: Str) {
  require is_regular_in(db, room_id, day, id) and is_regular_in(db, other_id, day, id)
  claim room_id == other_id

  if db.children.row(id) is some(child) {
    placed_right(child, room_id, day)
    placed_right(child, other_id, day)
  }
}

fn regulars_are_counted_right(db: State, room_id: Str, day: Date) -> Int {
  claim result == regulars(db, room_id, day).size and result == count_regulars(db, room_id, day)

  enrolled = enrolled_ids(db, room_id)
  prove every id: Text {
    is_expected_in(db, id, room_id, day) == is_regular_in(db, room_id, day, id)
  } by {
    if db.children.row(id) is some(child) { placed_right(child, room_id, day) }
  }

  prove every id: Text {
    if is_regular_in(db, room_id, day, id) { enrolled.has(id) }
  }

  proof same_size(
    enrolled.filter(id => is_regular_in(db, room_id, day, id)),
    regulars(db, room_id, day),
  )
  count_regulars(db, room_id, day)
}

fn extras_are_counted_right(db: State, room_id: Str, day: Date) -> Int {
  claim result == extras(db, room_id, day).size and result == count_extras(db, room_id, day)

  granted = db.requests.all_with_key(it => it.granted, (room_id, day)).keys()
  prove every key: ChildDay { granted.has(key) == is_extra_in(db, room_id, day, key) }
  proof same_size(granted, extras(db, room_id, day))
  granted.size
}

proof fn same_size<T: Exact>(some_items: [T], others: [T]) {
  require some_items.all_distinct(item => item), others.all_distinct(item => item)
  require every item in some_items { others.has(item) }
  require every item in others { some_items.has(item) }
  claim some_items.size == others.size

  pigeonhole(some_items, item => item, others)
  pigeonhole(others, item => item, some_items)
}
