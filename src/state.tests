// These tests break each rule in `State.rules` on purpose. The mutations never do, so nothing else
// would notice if a rule were weakened or removed.

import email { Email }
import ../share/days { Weekday }
import ../share/status { Status }
import ./children
import ./fixtures { ducklings }

const tuesday = days.march(2)
const wednesday = days.march(3)
const last_second = time.parse("2027-03-02T23:59:59Z") else panic("that's a time")  // of Tuesday
const absence = Absence { reported_at: Moment.epoch() }

// Dee directs Maple. Its one room has two places, and Ann's and Bo's children come on Tuesdays.
// Ann has given up March 2, and Cy and then Di have asked for it. Each child's id is their
// parent's. Rae directs River, whose room is empty.
fn small_chain() -> State {
  var db = State {}
  for name in ["ann", "bo", "cy", "di", "dee"] {
    db.accounts.put(name, Account(name, "{name}@example.com"))
  }

  db.centers.put("maple", Center { name: "Maple", phone: "", zone: "UTC", director_id: "dee" })
  db.rooms.put("room", Room { center_id: "maple", details: ducklings })
  db.centers.put("river", Center { name: "River", phone: "", zone: "UTC", director_id: "rae" })
  db.rooms.put("sister", Room { center_id: "river", details: ducklings })
  for name in ["ann", "bo"] { enroll(edit db, name, [:tuesday]) }
  for name in ["cy", "di"] { enroll(edit db, name, []) }
  db.absences.put(("ann", tuesday), absence)
  for name in ["cy", "di"] { ask(edit db, name) }
  db
}

fn ask(edit db: State, id: Str) {
  request = Request {
    room_id: "room",
    status: :waiting,
    ticket: db.next_ticket,
    asked_at: Moment.epoch(),
  }

  db.requests.put((id, tuesday), request)
  db.next_ticket += 1
}

fn set_status(edit db: State, id: Str, status: Status) {
  _ = db.requests.update((id, tuesday), request => { request.status = status })
}

fn set_room(edit db: State, id: Str, room_id: Str) {
  _ = db.requests.update((id, tuesday), request => { request.room_id = room_id })
}

fn enroll(edit db: State, id: Str, weekdays: List<Weekday>) {
  parent_email = Email.read("{id}@example.com")
  db.children.put(id, Child { room_id: "room", weekdays, parent_email, second_email: none })
  db.profiles.put(id, Private(id, Profile { name: id, born: days.march(1) }))
}

// Cy has been granted the place that Ann gave up.
fn after_grant() -> State {
  var db = small_chain()
  set_status(edit db, "cy", :granted)
  db
}

// Returns the name of the rule that stops this edit to the small chain, or none if it's allowed.
fn broken_rule(user_id: Str, role: Role, make_edit: fn(edit State)) -> Text? {
  broken_rule_in(small_chain(), user_id, role, make_edit)
}

fn broken_rule_in(
  before: State,
  user_id: Str,
  role: Role,
  make_edit: fn(edit State),
  now: Moment = Moment.epoch(),
) -> Text? {
  var after = copy before, tx = saved_state.fake_tx(user_id, now, role.rank())
  make_edit(edit after)
  saved_state.run_rules(before, after, edit tx)
  tx.broken_rule.map(rule => "{rule.text()}")
}

test "only an admin changes someone else's account" {
  expect broken_rule("ann", :parent, db => db.accounts.remove("ann")) is none
  expect broken_rule("zed", :admin, db => db.accounts.remove("ann")) is none
  expect broken_rule("dee", :director, db => db.accounts.remove("ann"))
    == "only an admin changes someone else's account"
}

test "only an admin changes a center" {
  expect broken_rule("zed", :admin, rename_maple) is none
  expect broken_rule("dee", :director, rename_maple) == "only an admin changes a center"
}

fn rename_maple(edit db: State) {
  _ = db.centers.update("maple", center => { center.name = "Oak" })
}

test "only its director closes a center" {
  expect broken_rule("dee", :director, db => db.closures.put(("maple", wednesday), "Snow")) is none
  expect broken_rule("zed", :director, db => db.closures.put(("maple", wednesday), "Snow"))
    == "only its director closes a center"
}

test "only its director changes a room" {
  rule = "only its director changes a room"
  another = Room { center_id: "maple", details: ducklings }
  expect broken_rule("dee", :director, db => db.rooms.put("new", another)) is none
  expect broken_rule("dee", :parent, db => db.rooms.put("new", another)) == rule
  expect broken_rule("zed", :director, db => db.rooms.put("new", another)) == rule
  expect broken_rule("zed", :director, db => db.rooms.remove("room")) == rule
  expect broken_rule("cy", :parent, db => db.extra_teachers.put(("room", tuesday), 1)) == rule
}

test "only a room's director changes who is enrolled in it" {
  rule = "only a room's director changes who is enrolled in it"
  expect broken_rule("dee", :director, db => enroll(edit db, "new", [])) is none
  expect broken_rule("ann", :parent, db => enroll(edit db, each("ann", "new"), [:friday])) == rule
  expect broken_rule("zed", :director, db => db.children.remove("ann")) == rule
  expect broken_rule("ann", :parent, db => db.profiles.remove("ann")) == rule
}

test "only a child's parents and director give up their days" {
  rule = "only a child's parents and director give up their days"
  expect broken_rule("bo", :parent, db => db.absences.put(("bo", tuesday), absence)) is none
  expect broken_rule("dee", :director, db => db.absences.put(("bo", tuesday), absence)) is none
  expect broken_rule("cy", :parent, db => db.absences.put(("bo", tuesday), absence)) == rule
  expect broken_rule("cy", :parent, db => db.absences.remove(("ann", tuesday))) == rule
}

test "a day isn't taken back into a room that has no free place" {
  expect broken_rule("ann", :parent, db => db.absences.remove(("ann", tuesday))) is none
  overfilled =
    broken_rule_in(after_grant(), "ann", :parent, db => db.absences.remove(("ann", tuesday)))

  expect overfilled == "a day isn't taken back into a room that has no free place"
}

test "a family asks, and only the room's director answers" {
  rule = "a family asks, and only the room's director answers"
  expect broken_rule("cy", :parent, db => set_status(edit db, "cy", :withdrawn)) is none
  expect broken_rule("di", :parent, db => set_status(edit db, "cy", :withdrawn)) == rule
  expect broken_rule("di", :parent, db => db.notes.put(("cy", tuesday), Private("cy", Notes {})))
    == rule
  expect broken_rule("cy", :parent, db => set_status(edit db, "cy", :granted)) == rule
  expect broken_rule("zed", :director, db => set_status(edit db, "cy", :declined)) == rule
  expect broken_rule_in(after_grant(), "cy", :parent, db => set_status(edit db, "cy", :canceled))
    == rule
}

test "a sister center's director answers a visitor, but doesn't act for their family" {
  rule = "a family asks, and only the room's director answers"
  var before = small_chain()
  visit(edit before, "cy")
  expect broken_rule_in(before, "rae", :director, db => set_status(edit db, "cy", :granted)) is none
  expect broken_rule_in(before, "dee", :director, db => set_status(edit db, "cy", :canceled))
    == rule
  expect broken_rule_in(before, "rae", :director, db => set_status(edit db, "cy", :withdrawn))
    == rule
  expect broken_rule_in(before, "rae", :director, db => ask(edit db, "cy")) == rule
  poached = broken_rule("rae", :director, db => {
    visit(edit db, "cy")
    set_status(edit db, "cy", :granted)
  })

  expect poached == rule
}

test "a grant never takes a room over its size or its limit per teacher" {
  rule = "a grant never takes a room over its size or its limit per teacher"
  expect broken_rule("dee", :director, db => grant_all(edit db, ["cy"], 0)) is none
  expect broken_rule("dee", :director, db => grant_all(edit db, ["cy", "di"], 0)) == rule
  expect broken_rule("dee", :director, db => grant_all(edit db, ["cy", "di"], 1)) is none

  var three_waiting = small_chain()
  ask(edit three_waiting, "ann")
  oversized = broken_rule_in(
    three_waiting,
    "dee",
    :director,
    db => grant_all(edit db, ["cy", "di", "ann"], 5),
  )

  expect oversized == rule
}

fn grant_all(edit db: State, ids: [Str], extra_teachers: ExtraTeachers) {
  db.extra_teachers.put(("room", tuesday), extra_teachers)
  for id in ids { set_status(edit db, id, :granted) }
}

test "the oldest request is answered first" {
  rule = "the oldest request is answered first"
  answer: Status = each(:granted, :declined)
  expect broken_rule("dee", :director, db => set_status(edit db, "cy", answer)) is none
  expect broken_rule("dee", :director, db => set_status(edit db, "di", answer)) == rule
}

const line_rule = "a request that's new, asked again or moved goes to the back of the line"

test "a request can't be given an earlier ticket" {
  jumped = broken_rule("di", :parent, db => {
    _ = db.requests.update(("di", tuesday), request => { request.ticket = 0 })
  })

  expect jumped == line_rule
  expect broken_rule("di", :parent, db => { db.next_ticket = 1 }) == line_rule
}

test "a request that's asked again can't keep its place" {
  var ended = small_chain()
  set_status(edit ended, "cy", each(:granted, :declined, :withdrawn, :canceled))
  expect broken_rule_in(ended, "cy", :parent, db => ask(edit db, "cy")) is none
  expect broken_rule_in(ended, "cy", :parent, db => set_status(edit db, "cy", :waiting))
    == line_rule
}

test "a request that's moved to a sister center can't keep its place" {
  expect broken_rule("cy", :parent, db => set_room(edit db, "cy", "sister")) == line_rule
  expect broken_rule("cy", :parent, db => visit(edit db, "cy")) is none
}

fn visit(edit db: State, id: Str) {
  ask(edit db, id)
  set_room(edit db, id, "sister")
}

test "a request keeps its place when it follows its child to another of the center's rooms" {
  var before = small_chain()
  before.rooms.put("attic", Room { center_id: "maple", details: ducklings })
  expect broken_rule_in(before, "dee", :director, db => move_cy(edit db, "attic")) is none
  expect broken_rule_in(before, "zed", :admin, db => move_cy(edit db, "sister")) == line_rule
  expect broken_rule_in(before, "dee", :director, db => set_room(edit db, "cy", "attic"))
    == line_rule
}

fn move_cy(edit db: State, room_id: Str) {
  _ = db.children.update("cy", child => { child.room_id = room_id })
  set_room(edit db, "cy", room_id)
}

test "a request only follows a planned change that has come by its day" {
  var before = small_chain()
  before.rooms.put("attic", Room { center_id: "maple", details: ducklings })
  from = each(tuesday, wednesday)
  moved = broken_rule_in(before, "dee", :director, db => {
    plan(edit db, "cy", from, "attic", [])
    set_room(edit db, "cy", "attic")
  })

  expect moved == if from == tuesday { none } else { some(Text(line_rule)) }
}

fn plan(edit db: State, id: Str, from: Date, room_id: Str, weekdays: List<Weekday>) {
  _ = db.children.update(id, child => {
    child.changes = [records.PlannedChange { from, room_id, weekdays }]
  })
}

test "a planned change names a room at the child's own center" {
  expect broken_rule("dee", :director, db => plan(edit db, "bo", wednesday, "room", [])) is none
  expect broken_rule("dee", :director, db => plan(edit db, "bo", wednesday, "sister", []))
    == "only a room's director changes who is enrolled in it"
  expect broken_rule(
    "zed",
    :admin,
    db => plan(edit db, "bo", wednesday, each("sister", "nowhere"), []),
  ) == "a planned change names a room at the child's own center"
}

test "the rules cover a room that a child is only planned for" {
  var before = after_grant()
  before.rooms.put("attic", Room { center_id: "maple", details: ducklings })
  enroll(edit before, "new", [])
  _ = before.children.update("new", child => { child.room_id = "attic" })
  expect broken_rule_in(before, "dee", :director, db => plan(edit db, "new", tuesday, "room", [
    :tuesday,
  ])) == "no later change leaves a granted day over the limits"

  before.absences.put(("new", tuesday), absence)
  plan(edit before, "new", tuesday, "room", [:tuesday])
  expect broken_rule_in(before, "dee", :director, db => db.absences.remove(("new", tuesday)))
    == "a day isn't taken back into a room that has no free place"

  before.rooms.put("shed", Room { center_id: "maple", details: ducklings })
  plan(edit before, "new", tuesday, "shed", [])
  expect broken_rule_in(before, "dee", :director, db => db.rooms.remove("shed"))
    == "a row isn't removed while it's in use"
}

test "a row can take in a change whose date has come, but not a day early" {
  var before = after_grant()
  enroll(edit before, "new", [])
  plan(edit before, "new", wednesday, "room", [:tuesday])
  expect broken_rule_in(before, "dee", :director, take_in_change, now: last_second + 1s) is none
  expect broken_rule_in(before, "dee", :director, take_in_change, now: last_second)
    == "no later change leaves a granted day over the limits"
}

fn take_in_change(edit db: State) {
  _ = db.children.update("new", child => { child = child.as_of(wednesday) })
}

test "no later change leaves a granted day over the limits" {
  rule = "no later change leaves a granted day over the limits"
  expect broken_rule("dee", :director, shrink_room) is none
  expect broken_rule_in(after_grant(), "dee", :director, shrink_room) == rule
  expect broken_rule_in(after_grant(), "dee", :director, db => enroll(edit db, "new", [:tuesday]))
    == rule
  expect broken_rule_in(
    after_grant(),
    "dee",
    :director,
    db => db.extra_teachers.put(("room", tuesday), -1),
  ) == rule
}

fn shrink_room(edit db: State) {
  _ = db.rooms.update("room", room => { room.details.max_size = 1 })
}

test "a rise in the usual teachers never counts an added teacher on top of a new one" {
  rule = "a rise in the usual teachers never counts an added teacher on top of a new one"
  var before = small_chain()
  before.extra_teachers.put(("room", tuesday), 2)
  expect broken_rule_in(before, "dee", :director, hire, now: last_second) == rule
  expect broken_rule_in(before, "dee", :director, hire, now: last_second + 1s) is none
  counted_once = broken_rule_in(before, "dee", :director, db => {
    hire(edit db)
    db.extra_teachers.put(("room", tuesday), 1)
  })

  expect counted_once is none
}

fn hire(edit db: State) {
  _ = db.rooms.update("room", room => { room.details.teachers.tuesday = 2 })
}

test "a new time zone doesn't reopen a past request" {
  now = time.parse("2027-03-03T01:00:00Z") else panic("that's a time")
  var before = small_chain()
  for id in ["cy", "di"] { visit(edit before, id) }
  center_id = each("maple", "river")
  expect broken_rule_in(before, "zed", :admin, db => move_west(edit db, center_id), now: now + 24h)
    is none
  expect broken_rule_in(before, "zed", :admin, db => move_west(edit db, center_id), now: now)
    == "a new time zone doesn't reopen a past request"
}

fn move_west(edit db: State, center_id: Str) {
  _ = db.centers.update(center_id, center => { center.zone = "America/Chicago" })
}

test "a child has only one place on a day" {
  rule = "a child has only one place on a day"
  expect broken_rule("bo", :parent, db => ask(edit db, "bo")) == rule
  expect broken_rule("bo", :parent, db => visit(edit db, "bo")) == rule

  var away = small_chain()
  status: Status = each(:waiting, :granted)
  for id in ["ann", "cy"] {
    visit(edit away, id)
    set_status(edit away, id, status)
  }

  expect broken_rule_in(away, "ann", :parent, db => db.absences.remove(("ann", tuesday))) == rule
  expect broken_rule_in(away, "dee", :director, db => enroll(edit db, "cy", [:tuesday])) == rule
  expect broken_rule_in(away, "dee", :director, db => enroll(edit db, "cy", [:friday])) is none
}

test "a change of enrollment only ends a request if the child is then at home or not enrolled" {
  rule = "a change of enrollment only ends a request if the child is then at home or not enrolled"
  var before = small_chain()
  for id in ["cy", "di"] { visit(edit before, id) }
  set_status(edit before, "cy", each(:waiting, :granted))
  expect broken_rule_in(before, "dee", :director, db => reschedule_cy(edit db, :tuesday)) is none
  expect broken_rule_in(before, "dee", :director, db => reschedule_cy(edit db, :friday)) == rule

  before.closures.put(("maple", tuesday), "Snow")
  expect broken_rule_in(before, "dee", :director, db => reschedule_cy(edit db, :tuesday)) == rule
}

fn reschedule_cy(edit db: State, weekday: Weekday) {
  enroll(edit db, "cy", [weekday])
  set_status(edit db, "cy", :withdrawn)
}

test "a child has no open request outside their first and last days" {
  rule = "a child has no open request outside their first and last days"
  var before = small_chain()
  visit(edit before, "cy")
  set_status(edit before, "cy", each(:waiting, :granted))
  (first, last): (Date?, Date?) = each((some(wednesday), none), (none, some(days.march(1))))
  expect broken_rule_in(before, "dee", :director, db => date_cy(edit db, tuesday, tuesday)) is none
  expect broken_rule_in(
    before,
    "dee",
    :director,
    db => date_cy(edit db, first, last),
    now: last_second,
  ) == rule
  expect broken_rule_in(
    before,
    "dee",
    :director,
    db => date_cy(edit db, first, last),
    now: last_second + 1s,
  ) is none

  var after = copy before
  date_cy(edit after, first, last)
  set_status(edit after, "cy", :withdrawn)
  expect broken_rule_in(before, "dee", :director, db => { db = copy after }) is none
  expect broken_rule_in(after, "cy", :parent, db => visit(edit db, "cy")) == rule
}

fn date_cy(edit db: State, first_day: Date?, last_day: Date?) {
  _ = db.children.update("cy", child => { child = Child { ..child, first_day, last_day } })
}

test "a coming request that's waiting or granted is only deleted with its child" {
  var before = small_chain()
  set_status(edit before, "cy", each(:waiting, :granted))
  expect broken_rule_in(before, "zed", :admin, delete_request, now: last_second)
    == "a coming request that's waiting or granted is only deleted with its child"
  expect broken_rule_in(before, "zed", :admin, delete_request, now: last_second + 1s) is none
  expect broken_rule_in(before, "zed", :admin, db => children.erase(edit db, "cy")) is none

  set_status(edit before, "cy", :canceled)
  expect broken_rule_in(before, "zed", :admin, delete_request) is none
}

fn delete_request(edit db: State) { db.requests.remove(("cy", tuesday)) }

test "a closed day has no request that's waiting or granted" {
  rule = "a closed day has no request that's waiting or granted"
  expect broken_rule("dee", :director, db => db.closures.put(("maple", tuesday), "Snow")) == rule
  expect broken_rule("rae", :director, db => db.closures.put(("river", tuesday), "Snow")) is none

  var closed = small_chain()
  closed.closures.put(("river", tuesday), "Snow")
  expect broken_rule_in(closed, "cy", :parent, db => visit(edit db, "cy")) == rule
}

test "no row is left naming one that's gone" {
  rule = "a row isn't removed while it's in use"
  expect broken_rule("zed", :admin, db => db.centers.remove("maple")) == rule
  expect broken_rule("zed", :admin, db => db.rooms.remove("room")) == rule
  expect broken_rule("zed", :admin, db => db.children.remove("bo")) == rule
  misplaced = broken_rule("zed", :admin, db => {
    _ = db.children.update("bo", child => { child.room_id = "nowhere" })
  })

  expect misplaced == "a row only names rows that exist"
}

test "no day is saved for a child who isn't enrolled" {
  rule = "a row only names rows that exist"
  expect broken_rule("zed", :admin, db => ask(edit db, "nobody")) == rule
  expect broken_rule("zed", :admin, db => db.absences.put(("nobody", tuesday), absence)) == rule
}

// ## Edits that no mutation makes
// Each rule only looks at the rows that changed, so this searches for a way between them.

type Kid = ann | bo | cy | di
type Place = room | sister
type Few = Int where 1 <= it <= 3

type RawEdit =
  | place_child(Kid, Place, is_regular: Bool)
  | plan_child(Kid, is_regular: Bool, is_in_time: Bool)
  | set_enrolled(Kid, is_enrolled: Bool)
  | set_absence(Kid, is_away: Bool)
  | grant(Kid, Place)
  | resize(Place, Few)
  | set_teachers(Place, Few)
  | reset_teachers(Place)
  | close(is_maple: Bool)

fn make_raw_edit(edit db: State, raw: RawEdit) {
  match raw {
    :place_child(kid, place, is_regular) => _ = db.children.update(kid.name, child => {
      child.room_id = place.name
      child.weekdays = if is_regular { [:tuesday] } else { [] }
      child.changes = []
    })
    :plan_child(kid, is_regular, is_in_time) => plan(
      edit db,
      kid.name,
      if is_in_time { tuesday } else { wednesday },
      db.children.get(kid.name)?.room_id else "",
      if is_regular { [:tuesday] } else { [] },
    )
    :set_enrolled(kid, is_enrolled) => _ = db.children.update(kid.name, child => {
      child.first_day = if is_enrolled { tuesday } else { wednesday }
    })
    :set_absence(kid, true) => db.absences.put((kid.name, tuesday), absence)
    :set_absence(kid, false) => db.absences.remove((kid.name, tuesday))
    :grant(kid, place) => {
      ask(edit db, kid.name)
      set_room(edit db, kid.name, place.name)
      set_status(edit db, kid.name, :granted)
    }
    :resize(place, size) =>
      _ = db.rooms.update(place.name, room => { room.details.max_size = size })
    :set_teachers(place, level) => db.extra_teachers.put((place.name, tuesday), level - 2)
    :reset_teachers(place) => db.extra_teachers.remove((place.name, tuesday))
    :close(is_maple) => db.closures.put((if is_maple { "maple" } else { "river" }, tuesday), "Snow")
  }
}

test "whatever the rules let through, a granted child has one place, in an open room that holds them" (
  changes: [(RawEdit, RawEdit?); 20],
) {
  var db = small_chain()
  for id in ["cy", "di"] { set_status(edit db, id, :withdrawn) }
  for (first, second) in changes {
    var after = copy db, tx = saved_state.fake_tx("zed", Moment.epoch(), Role.admin.rank())
    make_raw_edit(edit after, first)
    if second is some(raw) { make_raw_edit(edit after, raw) }
    saved_state.run_rules(db, after, edit tx)
    if tx.broken_rule is not none { continue }

    db = after
    for place in Place.all { expect_grants_are_good(db, place.name) }
  }
}

fn expect_grants_are_good(db: State, room_id: Str) {
  granted = Kid.all.filter(kid => {
    db.requests.get((kid.name, tuesday)) is some(it)
      and it.status is :granted
      and it.room_id == room_id
  })

  if granted.is_empty() { return }

  coming = Kid.all.filter(kid => {
    child = db.children.get(kid.name) else panic("nobody is unenrolled")
    weekdays = child.changes.first_where(it => it.from == tuesday)?.weekdays else child.weekdays
    weekdays.has(:tuesday)
      and child.first_day != wednesday
      and not db.absences.has((kid.name, tuesday))
  })

  count = granted.size + coming.count(kid => db.children.get(kid.name)?.room_id == room_id)
  teachers = 1 + (db.extra_teachers.get((room_id, tuesday)) else 0)
  expect count <= db.room(room_id).details.max_size and count <= 2 * teachers
  expect not granted.any(kid => coming.has(kid))
  expect not granted.any(kid => db.children.get(kid.name)?.first_day == wednesday)
  expect not db.closures.has((db.room(room_id).center_id, tuesday))
}
