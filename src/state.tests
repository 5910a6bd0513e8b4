// These tests break each rule in `State.rules` on purpose. The mutations never do, so nothing else
// would notice if a rule were weakened or removed.

// Dee directs Maple.
fn small_chain() -> State {
  var db = State {}
  for name in ["ann", "bo", "dee"] { db.accounts.put(name, Account(name, "{name}@example.com")) }
  db.centers.put("maple", Center { name: "Maple", phone: "", zone: "UTC", director_id: "dee" })
  db
}

// Returns the name of the rule that stops this edit to the small chain, or none if it's allowed.
fn broken_rule(user_id: Str, role: Role, make_edit: fn(edit State)) -> Text? {
  before = small_chain()
  var after = copy before, tx = saved_state.fake_tx(user_id, Moment.epoch(), role.rank())
  make_edit(edit after)
  saved_state.run_rules(before, after, edit tx)
  tx.broken_rule.map(rule => "{rule.text()}")
}

test "only an admin changes someone else's account" {
  expect broken_rule("ann", :parent, db => db.accounts.remove("ann")) is none
  expect broken_rule("zed", :admin, db => db.accounts.remove("ann")) is none
  expect broken_rule("dee", :director, db => db.accounts.remove("ann"))
    == "only an admin changes someone else's account"
}

test "only an admin changes a center" {
  expect broken_rule("zed", :admin, rename_maple) is none
  expect broken_rule("dee", :director, rename_maple) == "only an admin changes a center"
}

fn rename_maple(edit db: State) {
  _ = db.centers.update("maple", center => { center.name = "Oak" })
}
