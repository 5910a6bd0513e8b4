// The children who are enrolled at a center. Their usual days make up each room's regular
// attendance.
import calls { Edit, Seen }
import email { Email }
import time { Date }
import server/backend { Tx, User }
import server/private_rows { Private }
import ../share/days { Weekday }
import ./access
import ./grants
import ./records { Child, ChildDay, Name, Profile }
import ./rescheduling { AtStake }
import ./rights
import ./schedule_mail
import ./state { State }

pub data ChildDetails {
  name: Name,
  born: Date,
  room_id: Text,
  weekdays: List<Weekday>,
  parent_email: Email?,
  second_email: Email?,
  first_day: Date? = none,
  last_day: Date? = none,
}

// `has_account` says whether either parent has joined yet.
pub data ListedChild { key id: Text, details: ChildDetails, months: Int, has_account: Bool }

export query list(user: User, db: State, now: backend.Now, center_id: Text) -> List<ListedChild> {
  claim if succeeds { rights.directs(db, user, center_id) }

  today = access.center(db, user, center_id).today(now)
  access.children(db, user, center_id).map(((id, child)) => {
    details = details_of(db, user, id)
    ListedChild {
      id,
      details,
      months: details.born.months_until(today),
      has_account: child.emails().any(address => db.has_account(address)),
    }
  })
}

export mutation enroll(user: User, edit db: State, edit tx: Tx, details: ChildDetails) -> Text {
  id = tx.new_id()
  db.children.insert(id, enrollment(db, user, tx.now, details))
  db.profiles.insert(id, profile(id, details))
  grants.check_still_fit(db, details.room_id, tx.now)
  id
}

// What the director has to confirm before the child can have this enrollment.
export query at_stake(
  user: User,
  db: State,
  now: backend.Now,
  id: Text,
  details: ChildDetails,
) -> AtStake {
  claim if succeeds { rights.directs_child(db, user, id) }

  _ = access.enrolled_child(db, user, id)
  rescheduling.at_stake(db, now, id, enrollment(db, user, now, details))
}

// `confirmed` has the dates on which the director has agreed to undo what the family had planned.
export mutation update(
  user: User,
  edit db: State,
  edit tx: Tx,
  id: Text,
  change: Edit<ChildDetails>,
  confirmed: List<Date> = [],
) -> ChildDetails {
  // No request ends, and no coming day that was given up is forgotten, on any other date.
  claim if succeeds {
    every key: ChildDay {
      if is_lost(old db, db, key, tx.now) { key.0 == id and confirmed.has(key.1) }
    }
  }

  Child { room_id: old_room_id, weekdays: old_weekdays, .. } = access.enrolled_child(db, user, id)
  details = change.over(details_of(db, user, id))
  child = enrollment(db, user, tx.now, details)
  center_id = db.room(child.room_id).center_id
  if center_id != db.room(old_room_id).center_id {
    fail calls.invalid("To change centers, unenroll the child and enroll them there.")
  }

  undone = rescheduling.at_stake(db, tx.now, id, child)
  db.children.put(id, child)
  db.profiles.put(id, profile(id, details))
  rescheduling.drop_stale_absences(edit db, db.center(center_id).today(tx.now), id, child)
  rescheduling.withdraw_stranded(edit db, tx.now, id, child)
  rescheduling.keep_holiday_visits(edit db, tx.now, id, center_id)
  rescheduling.carry_requests(edit db, tx.now, id, old_room_id, child.room_id)
  grants.check_still_fit(db, child.room_id, tx.now)

  // This comes last, so that nobody is asked about a change that would be refused anyway.
  check_confirmed(undone.dates(), confirmed)
  if child.weekdays != old_weekdays { schedule_mail.queue(db, edit tx, id, child, undone) }
  details_of(db, user, id)
}

fn check_confirmed(dates: [Date], confirmed: [Date]) {
  claim succeeds == every day in dates { confirmed.has(day) }

  if dates.all(day => confirmed.has(day)) { return }

  problem =
    "That would undo the family's plans for {days.labels(dates)}, so it has to be confirmed."
  fail calls.invalid(problem).with_code("unconfirmed")
}

spec fn is_lost(before: State, after: State, key: ChildDay, now: Moment) -> Bool {
  is_ended = before.requests.row(key)?.status is some(:waiting | :granted)
    and after.requests.row(key)?.status != before.requests.row(key)?.status
  is_forgotten = before.absences.row(key) is not none and after.absences.row(key) is none
  is_over = before.children.row(key.0) is some(child)
    and before.rooms.row(child.room_id) is some(room)
    and before.centers.row(room.center_id) is some(center)
    and key.1 < center.today(now)
  is_ended or (is_forgotten and not is_over)
}

export mutation remove(user: User, edit db: State, id: Text, seen: Seen<ChildDetails>) {
  seen.check_unchanged(details_of(db, user, id))
  erase(edit db, id)
}

// Removes a child, and all that's saved about them.
pub fn erase(edit db: State, id: Str) {
  db.children.remove(id)
  db.profiles.remove(id)
  _ = db.absences.remove_range(:under(id))
  _ = db.requests.remove_range(:under(id))
  _ = db.notes.remove_range(:under(id))
}

fn details_of(db: State, user: User, id: Str) -> ChildDetails {
  Child { room_id, weekdays, parent_email, second_email, first_day, last_day } =
    access.enrolled_child(db, user, id)
  Profile { name, born } = access.profile(db, user, id)
  ChildDetails { name, born, room_id, weekdays, parent_email, second_email, first_day, last_day }
}

fn profile(id: Str, details: ChildDetails) -> Private<Profile> {
  Private(id, Profile { name: details.name, born: details.born })
}

// Checks what was entered, and returns the row to save.
fn enrollment(db: State, user: User, now: Moment, details: ChildDetails) -> Child {
  ChildDetails { born, room_id, parent_email, second_email, first_day, last_day, .. } = details
  room = access.room(db, user, room_id)
  today = db.center(room.center_id).today(now)
  if born > today {
    fail calls.invalid("That date hasn't come yet.", field: "born")
  }

  if first_day is some(first) and last_day is some(last) and last < first {
    fail calls.invalid("The last day can't be before the first.", field: "last_day")
  }

  weekdays = Weekday.all.filter(weekday => details.weekdays.has(weekday))
  Child { room_id, weekdays, parent_email, second_email, first_day, last_day }
}
