// Giving up regular days and taking them back, one at a time or as a range of dates.
import calls
import time { Date }
import server/backend { Tx, User }
import ./access
import ./attendance
import ./opening
import ./records { Absence }
import ./state { State }

export mutation give_up(user: User, edit db: State, edit tx: Tx, child_id: Text, day: Date) {
  child = access.child_to_plan_for(db, user, child_id)
  opening.check_open(db, db.room(child.room_id).center_id, day, tx.now)
  opening.check_enrolled(child, day)
  if not child.attends(day) { fail calls.invalid("That isn't one of their regular days.") }
  if not db.absences.has((child_id, day)) {
    db.absences.insert((child_id, day), Absence { reported_at: tx.now })
  }
}

export mutation take_back(user: User, edit db: State, edit tx: Tx, child_id: Text, day: Date) {
  child = access.child_to_plan_for(db, user, child_id)
  room_id = child.room_on(day)
  room = db.room(room_id)
  opening.check_open(db, room.center_id, day, tx.now)
  if not db.absences.has((child_id, day)) { return }
  if db.has_active_request(child_id, day) {
    fail calls.invalid("You've asked for that day as an extra one. Withdraw the request first.")
  }

  if attendance.of_room(db, room_id, room, day).fit() is not :fits {
    fail calls.invalid("That day is now needed for another child, so it can't be taken back.")
  }

  bring_back(edit db, child_id, day)
}

fn bring_back(edit db: State, child_id: Str, day: Date) {
  claim identical(db, State { ..old db, absences: db.absences })
  claim db.absences.differs_only_at(old db.absences, (child_id, day))
  claim every room_id: Text {
    attendance.count_regulars(db, room_id, day)
      <= attendance.count_regulars(old db, room_id, day) + 1
  }

  db.absences.remove((child_id, day))
}

// ## Ranges
// A range isn't saved. Each of its days is an ordinary absence.

// Returns the dates that it gave up, in order.
export mutation give_up_range(
  user: User,
  edit db: State,
  edit tx: Tx,
  child_id: Text,
  first: Date,
  last: Date,
) -> List<Date> {
  child = access.child_to_plan_for(db, user, child_id)
  open = opening.open_days(db, db.room(child.room_id).center_id, first, last, tx.now)
  expected = open.filter(day => child.attends(day) and not db.absences.has((child_id, day)))
  for day in expected {
    db.absences.insert((child_id, day), Absence { reported_at: tx.now })
  }

  expected
}

// `changed` are theirs again. The others stay given up, as they would if they were tried alone:
// `needed` for another child, or `requested` as an extra day.
pub data TakenBack { changed: List<Date>, needed: List<Date>, requested: List<Date> }

export mutation take_back_range(
  user: User,
  edit db: State,
  edit tx: Tx,
  child_id: Text,
  first: Date,
  last: Date,
) -> TakenBack {
  child = access.child_to_plan_for(db, user, child_id)
  open = opening.open_days(db, db.room(child.room_id).center_id, first, last, tx.now)
  var outcome = TakenBack { changed: [], needed: [], requested: [] }
  for day in open.filter(it => child.attends(it) and db.absences.has((child_id, it))) {
    room_id = child.room_on(day)
    if db.has_active_request(child_id, day) {
      outcome.requested.push(day)
    } else if attendance.of_room(db, room_id, db.room(room_id), day).fit() is not :fits {
      outcome.needed.push(day)
    } else {
      bring_back(edit db, child_id, day)
      outcome.changed.push(day)
    }
  }

  outcome
}
