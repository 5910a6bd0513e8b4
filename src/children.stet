// The children who are enrolled at a center. Their usual days make up each room's regular
// attendance.
import calls { Edit, Seen }
import email { Email }
import json { Json }
import time { Date }
import server/backend { Tx, User }
import server/private_rows { Private }
import ../share/days { Weekday }
import ./access
import ./grants
import ./records { Changes, Child, ChildDay, Name, PlannedChange, Profile }
import ./rescheduling { AtStake }
import ./rights
import ./schedule_mail
import ./state { State }
import ./timeline { Timeline }

// `id` only tells a form's rows apart, and isn't saved.
pub data ChangeDetails { key id: Int, from: Date, room_id: Text, weekdays: List<Weekday> }

// `room_id` and `weekdays` are today's, and `changes` are those that are still to come.
pub data ChildDetails {
  name: Name,
  born: Date,
  room_id: Text,
  weekdays: List<Weekday>,
  parent_email: Email?,
  second_email: Email?,
  first_day: Date? = none,
  last_day: Date? = none,
  changes: List<ChangeDetails> = [],
}

// `has_account` says whether either parent has joined yet.
pub data ListedChild {
  key id: Text,
  details: ChildDetails,
  timeline: Timeline,
  months: Int,
  has_account: Bool,
}

// A page that was left open across an upgrade reads the earlier name.
pub ListedChild is Json { timeline as "plans" }

export query list(user: User, db: State, now: backend.Now, center_id: Text) -> List<ListedChild> {
  claim if succeeds { rights.directs(db, user, center_id) }

  today = access.center(db, user, center_id).today(now)
  access.children(db, user, center_id).map(((id, child)) => {
    details = details_of(db, user, today, id)
    ListedChild {
      id,
      details,
      timeline: Timeline(db, child, today),
      months: details.born.months_until(today),
      has_account: child.emails().any(address => db.has_account(address)),
    }
  })
}

export mutation enroll(user: User, edit db: State, edit tx: Tx, details: ChildDetails) -> Text {
  id = tx.new_id()
  child = enrollment(db, user, tx.now, details)
  db.children.insert(id, child)
  db.profiles.insert(id, profile(id, details))
  grants.check_rooms_of(db, child, tx.now)
  id
}

// What the director has to confirm before the child can have this enrollment.
export query at_stake(
  user: User,
  db: State,
  now: backend.Now,
  id: Text,
  details: ChildDetails,
) -> AtStake {
  claim if succeeds { rights.directs_child(db, user, id) }

  _ = access.enrolled_child(db, user, id)
  rescheduling.at_stake(db, now, id, enrollment(db, user, now, details))
}

// `confirmed` has the dates on which the director has agreed to undo what the family had planned.
export mutation update(
  user: User,
  edit db: State,
  edit tx: Tx,
  id: Text,
  change: Edit<ChildDetails>,
  confirmed: List<Date> = [],
) -> ChildDetails {
  // No request ends, and no day that was given up is forgotten, on any other date.
  claim if succeeds {
    every key: ChildDay {
      if rescheduling.is_lost(old db, db, key) { key.0 == id and confirmed.has(key.1) }
    }
  }

  was = access.enrolled_child(db, user, id)
  today = db.today_for(was, tx.now)
  details = change.over(details_of(db, user, today, id))
  child = enrollment(db, user, tx.now, details)
  check_center(db, was, db.home_id(child))

  db.profiles.put(id, profile(id, details))
  undone = rescheduling.save(edit db, tx.now, id, was, child)
  proof rescheduling.keeps_rules(old db, db, tx.now, id, was, child)
  grants.check_rooms_of(db, child, tx.now)

  // This comes last, so that nobody is asked about a change that would be refused anyway.
  check_confirmed(undone.dates(), confirmed)
  schedule_mail.queue(db, edit tx, id, was, child, undone)
  details_of(db, user, today, id)
}

fn check_confirmed(dates: [Date], confirmed: [Date]) {
  claim succeeds == every day in dates { confirmed.has(day) }

  if dates.all(day => confirmed.has(day)) { return }

  problem =
    "That would undo the family's plans for {days.labels(dates)}, so it has to be confirmed."
  fail calls.invalid(problem).with_code("unconfirmed")
}

export mutation remove(
  user: User,
  edit db: State,
  edit tx: Tx,
  id: Text,
  seen: Seen<ChildDetails>,
) {
  today = db.today_for(access.enrolled_child(db, user, id), tx.now)
  seen.check_unchanged(details_of(db, user, today, id))
  erase(edit db, id)
}

// Removes a child, and all that's saved about them.
pub fn erase(edit db: State, id: Str) {
  db.children.remove(id)
  db.profiles.remove(id)
  _ = db.absences.remove_range(:under(id))
  _ = db.requests.remove_range(:under(id))
  _ = db.notes.remove_range(:under(id))
}

fn details_of(db: State, user: User, today: Date, id: Str) -> ChildDetails {
  Child { room_id, weekdays, parent_email, second_email, first_day, last_day, changes } =
    access.enrolled_child(db, user, id).as_of(today)
  Profile { name, born } = access.profile(db, user, id)
  ChildDetails {
    name,
    born,
    room_id,
    weekdays,
    parent_email,
    second_email,
    first_day,
    last_day,
    changes: changes.map(change => ChangeDetails(change)),
  }
}

fn ChangeDetails.new(change: PlannedChange) -> ChangeDetails {
  PlannedChange { from, room_id, weekdays } = change
  ChangeDetails { id: from.day_number(), from, room_id, weekdays }
}

fn profile(id: Str, details: ChildDetails) -> Private<Profile> {
  Private(id, Profile { name: details.name, born: details.born })
}

// Checks what was entered, and returns the row to save.
fn enrollment(db: State, user: User, now: Moment, details: ChildDetails) -> Child {
  claim if succeeds { rights.directs_rooms_of(db, user, result) }
  claim if succeeds {
    rescheduling.is_at_center(db, result, db.rooms.row(result.room_id)?.center_id)
  }

  ChildDetails { born, room_id, parent_email, second_email, first_day, last_day, .. } = details
  room = access.room(db, user, room_id)
  today = db.center(room.center_id).today(now)
  if born > today {
    fail calls.invalid("That date hasn't come yet.", field: "born")
  }

  if first_day is some(first) and last_day is some(last) and last < first {
    fail calls.invalid("The last day can't be before the first.", field: "last_day")
  }

  (weekdays, changes) = (in_order(details.weekdays), planned(today, details.changes))
  child = Child { room_id, weekdays, parent_email, second_email, first_day, last_day, changes }
  if changes.first_where(change => not child.is_enrolled_on(change.from)) is some(outside) {
    fail calls.invalid(
      "The change on {days.full_label(outside.from)} is outside their first and last days."
    )
  }

  access.check_rooms_of(db, user, child)
  check_center(db, child, room.center_id)
  child
}

fn planned(today: Date, entered: [ChangeDetails]) -> Changes {
  claim if succeeds {
    every change in result { change.from > today }
  }

  for change in entered {
    if change.from <= today {
      fail calls.invalid(
        "A planned change needs a date after today, and {days.full_label(change.from)} isn't."
      )
    }
  }

  changes = entered.map(it => PlannedChange {
    from: it.from,
    room_id: it.room_id,
    weekdays: in_order(it.weekdays),
  })

  Changes.of(changes.sorted_by(change => change.from))
    else fail calls.invalid("Two planned changes can't be on the same date.")
}

fn in_order(weekdays: [Weekday]) -> List<Weekday> { Weekday.all.filter(day => weekdays.has(day)) }

fn check_center(db: State, child: Child, center_id: Str) {
  claim if succeeds { rescheduling.is_at_center(db, child, center_id) }

  prove every day: Date { child.names_room(child.room_on(day)) }
  if child.room_ids().any(id => db.room(id).center_id != center_id) {
    fail calls.invalid("To change centers, unenroll the child and enroll them there.")
  }
}
