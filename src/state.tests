// These tests break each rule in `State.rules` on purpose. The mutations never do, so nothing else
// would notice if a rule were weakened or removed.

import email { Email }
import ../share/days { Weekday }
import ./fixtures { ducklings }

const tuesday = days.march(2)
const absence = Absence { reported_at: Moment.epoch() }

// Dee directs Maple. Its one room has two places, and Ann's and Bo's children come on Tuesdays.
// Ann has given up March 2. Each child's id is their parent's.
fn small_chain() -> State {
  var db = State {}
  for name in ["ann", "bo", "cy", "di", "dee"] {
    db.accounts.put(name, Account(name, "{name}@example.com"))
  }

  db.centers.put("maple", Center { name: "Maple", phone: "", zone: "UTC", director_id: "dee" })
  db.rooms.put("room", Room { center_id: "maple", details: ducklings })
  for name in ["ann", "bo"] { enroll(edit db, name, [:tuesday]) }
  for name in ["cy", "di"] { enroll(edit db, name, []) }
  db.absences.put(("ann", tuesday), absence)
  db
}

fn enroll(edit db: State, id: Str, weekdays: List<Weekday>) {
  parent_email = Email.read("{id}@example.com")
  db.children.put(id, Child { room_id: "room", weekdays, parent_email, second_email: none })
  db.profiles.put(id, Private(id, Profile { name: id, born: days.march(1) }))
}

// Returns the name of the rule that stops this edit to the small chain, or none if it's allowed.
fn broken_rule(user_id: Str, role: Role, make_edit: fn(edit State)) -> Text? {
  before = small_chain()
  var after = copy before, tx = saved_state.fake_tx(user_id, Moment.epoch(), role.rank())
  make_edit(edit after)
  saved_state.run_rules(before, after, edit tx)
  tx.broken_rule.map(rule => "{rule.text()}")
}

test "only an admin changes someone else's account" {
  expect broken_rule("ann", :parent, db => db.accounts.remove("ann")) is none
  expect broken_rule("zed", :admin, db => db.accounts.remove("ann")) is none
  expect broken_rule("dee", :director, db => db.accounts.remove("ann"))
    == "only an admin changes someone else's account"
}

test "only an admin changes a center" {
  expect broken_rule("zed", :admin, rename_maple) is none
  expect broken_rule("dee", :director, rename_maple) == "only an admin changes a center"
}

fn rename_maple(edit db: State) {
  _ = db.centers.update("maple", center => { center.name = "Oak" })
}

test "only its director changes a room" {
  rule = "only its director changes a room"
  another = Room { center_id: "maple", details: ducklings }
  expect broken_rule("dee", :director, db => db.rooms.put("new", another)) is none
  expect broken_rule("dee", :parent, db => db.rooms.put("new", another)) == rule
  expect broken_rule("zed", :director, db => db.rooms.put("new", another)) == rule
  expect broken_rule("zed", :director, db => db.rooms.remove("room")) == rule
}

test "only a room's director changes who is enrolled in it" {
  rule = "only a room's director changes who is enrolled in it"
  expect broken_rule("dee", :director, db => enroll(edit db, "new", [])) is none
  expect broken_rule("ann", :parent, db => enroll(edit db, each("ann", "new"), [:friday])) == rule
  expect broken_rule("zed", :director, db => db.children.remove("ann")) == rule
  expect broken_rule("ann", :parent, db => db.profiles.remove("ann")) == rule
}

test "only a child's parents and director give up their days" {
  rule = "only a child's parents and director give up their days"
  expect broken_rule("bo", :parent, db => db.absences.put(("bo", tuesday), absence)) is none
  expect broken_rule("dee", :director, db => db.absences.put(("bo", tuesday), absence)) is none
  expect broken_rule("cy", :parent, db => db.absences.put(("bo", tuesday), absence)) == rule
  expect broken_rule("cy", :parent, db => db.absences.remove(("ann", tuesday))) == rule
}

test "a day isn't taken back once it's needed for another child" {
  expect broken_rule("ann", :parent, db => db.absences.remove(("ann", tuesday))) is none
  overfilled = broken_rule("dee", :director, db => {
    enroll(edit db, "new", [:tuesday])
    db.absences.remove(("ann", tuesday))
  })

  expect overfilled == "a day isn't taken back once it's needed for another child"
}
