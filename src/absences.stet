// Giving up regular days and taking them back, one at a time or as a range of dates.
part range_rules

import calls
import json { Json }
import time { Date }
import server/backend { Tx, User }
import ./access
import ./attendance
import ./opening
import ./records { Absence, Child, ChildDay }
import ./state { State }

export mutation give_up(user: User, edit db: State, edit tx: Tx, child_id: Text, day: Date) {
  child = access.child_to_plan_for(db, user, child_id)
  opening.check_open(db, db.home_id(child), day, tx.now)
  opening.check_enrolled(child, day)
  if not child.attends(day) { fail calls.invalid("That isn't one of their regular days.") }
  if not db.absences.has((child_id, day)) {
    db.absences.insert((child_id, day), Absence { reported_at: tx.now })
  }
}

export mutation take_back(user: User, edit db: State, edit tx: Tx, child_id: Text, day: Date) {
  child = access.child_to_plan_for(db, user, child_id)
  opening.check_open(db, db.home_id(child), day, tx.now)
  if not db.absences.has((child_id, day)) { return }
  match obstacle(db, child_id, child, day) {
    none => bring_back(edit db, child_id, day)
    some(:requested) =>
      fail calls.invalid("You've asked for that day as an extra one. Withdraw the request first.")
    some(:no_free_place) =>
      fail calls.invalid("The room has no free place that day, so it can't be taken back.")
  }
}

type Obstacle = requested | no_free_place

// Why a day that was given up can't be taken back, or none if it can.
fn obstacle(db: State, child_id: Str, child: Child, day: Date) -> Obstacle? {
  if db.has_active_request(child_id, day) { return :requested }
  if not has_free_place(db, child.room_on(day), day) { return :no_free_place }
  none
}

// Whether the room could have a regular back. A request that only waits doesn't hold a place.
pub fn has_free_place(db: State, room_id: Str, day: Date) -> Bool {
  attendance.of_room(db, room_id, db.room(room_id), day).fit() is :fits
}

fn bring_back(edit db: State, child_id: Str, day: Date) {
  claim identical(db, State { ..old db, absences: db.absences })
  claim db.absences.differs_only_at(old db.absences, (child_id, day))
  claim every room_id: Text {
    attendance.count_regulars(db, room_id, day)
      <= attendance.count_regulars(old db, room_id, day) + 1
  }

  db.absences.remove((child_id, day))
}

// ## Ranges
// A range isn't saved. Each of its days is an ordinary absence.

// Returns the dates that it gave up, in order.
export mutation give_up_range(
  user: User,
  edit db: State,
  edit tx: Tx,
  child_id: Text,
  first: Date,
  last: Date,
) -> List<Date> {
  claim succeeds == is_accepted(old db, user, child_id, first, last, old tx.now)
  claim if succeeds { changes_just(old db, db, child_id, result) }
  claim if succeeds {
    every day in result {
      first <= day <= last and db.absences.row((child_id, day)) is not none
    }
  }

  claim if succeeds {
    every day: Date {
      result.has(day)
        == (first <= day <= last
          and is_usual_day(old db, child_id, day)
          and (old db).absences.row((child_id, day)) is none)
    }
  }

  child = access.child_to_plan_for(db, user, child_id)
  center_id = db.home_id(child)
  dates = opening.checked_range(db, center_id, first, last, tx.now)
  open = dates.filter(day => not db.closures.has((center_id, day)))
  expected = open.filter(day => child.attends(day) and not db.absences.has((child_id, day)))
  for day in expected {
    db.absences.insert((child_id, day), Absence { reported_at: tx.now })
  }

  expected
}

// `changed` are theirs again. The others stay given up, since the room has `no_free_place`,
// whatever the cause, or the day is `requested` as an extra one.
pub data TakenBack { changed: List<Date>, no_free_place: List<Date>, requested: List<Date> }

// A page that was left open across an upgrade reads the earlier name.
pub TakenBack is Json { no_free_place as "needed" }

export mutation take_back_range(
  user: User,
  edit db: State,
  edit tx: Tx,
  child_id: Text,
  first: Date,
  last: Date,
) -> TakenBack {
  claim succeeds == is_accepted(old db, user, child_id, first, last, old tx.now)
  claim if succeeds { changes_just(old db, db, child_id, result.changed) }
  claim if succeeds {
    every day in result.changed {
      first <= day <= last and db.absences.row((child_id, day)) is none
    }
  }

  claim if succeeds {
    every day: Date {
      (result.changed.has(day) or result.no_free_place.has(day) or result.requested.has(day))
        == (first <= day <= last and is_given_up(old db, child_id, day))
    }
  }

  // No day in the range is left given up without the family being told.
  claim if succeeds {
    every day: Date {
      if first <= day <= last and is_given_up(db, child_id, day) {
        result.no_free_place.has(day) or result.requested.has(day)
      }
    }
  }

  // A day only stays given up for the reason that's given, and no room is overfilled.
  claim if succeeds {
    every day in result.requested { (old db).has_active_request(child_id, day) }
  }

  claim if succeeds and db.children.row(child_id) is some(own) {
    every day in result.no_free_place { not has_free_place(old db, own.room_on(day), day) }
  }

  claim if succeeds and db.children.row(child_id) is some(own) {
    every day in result.changed { attendance.is_within_limits(db, own.room_on(day), day) }
  }

  child = access.child_to_plan_for(db, user, child_id)

  // A closed day is taken back too, since the center may open it again.
  dates = opening.checked_range(db, db.home_id(child), first, last, tx.now)
  given_up = dates.filter(day => child.attends(day) and db.absences.has((child_id, day)))

  // These are the dates that the claims mean, so each of those ends up in one of the three lists.
  prove every day: Date {
    given_up.has(day) == (first <= day <= last and is_given_up(db, child_id, day))
  }

  outcome = sort_out(db, child_id, child, given_up)

  // Each day's room has a free place before, and gains one child at most, so it's then within its
  // limits. The saved rule on taking back needs that, as the last claim does.
  prove every day in outcome.changed { has_free_place(db, child.room_on(day), day) }
  bring_back_on(edit db, child_id, child, outcome.changed)
  prove every day in outcome.changed { attendance.is_within_limits(db, child.room_on(day), day) }
  outcome
}

// Each day has its own places, so taking one back makes no difference to the others.
fn sort_out(db: State, child_id: Str, child: Child, given_up: [Date]) -> TakenBack {
  claim if given_up.all_distinct(day => day) { result.changed.all_distinct(day => day) }
  claim every day: Date {
    result.requested.has(day) == (given_up.has(day) and db.has_active_request(child_id, day))
  }

  claim every day: Date {
    result.changed.has(day)
      == (given_up.has(day)
        and not db.has_active_request(child_id, day)
        and has_free_place(db, child.room_on(day), day))
  }

  claim every day: Date {
    result.no_free_place.has(day)
      == (given_up.has(day) and not result.requested.has(day) and not result.changed.has(day))
  }

  var outcome = TakenBack { changed: [], no_free_place: [], requested: [] }
  for day in given_up {
    match obstacle(db, child_id, child, day) {
      none => outcome.changed.push(day)
      some(:no_free_place) => outcome.no_free_place.push(day)
      some(:requested) => outcome.requested.push(day)
    }
  }

  outcome
}

fn bring_back_on(edit db: State, child_id: Str, child: Child, dates: [Date]) {
  proved require dates.all_distinct(day => day)
  claim identical(db, State { ..old db, absences: db.absences })
  claim every key: ChildDay {
    if key.0 == child_id and dates.has(key.1) {
      db.absences.row(key) is none
    } else {
      identical(db.absences.row(key), (old db).absences.row(key))
    }
  }

  claim every day in dates {
    attendance.count_regulars(db, child.room_on(day), day)
      <= attendance.count_regulars(old db, child.room_on(day), day) + 1
  }

  // Each date comes once, so its room gains one child at most.
  for done, day in dates {
    invariant every i, date in dates {
      attendance.count_regulars(db, child.room_on(date), date)
        <= attendance.count_regulars(old db, child.room_on(date), date)
          + (if i < done { 1 } else { 0 })
    }

    bring_back(edit db, child_id, day)
  }
}
