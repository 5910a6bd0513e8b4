// Who may see and do what. Queries and mutations get their rows from these functions, and don't
// test the user themselves. A row that isn't the user's is refused just as a missing one is, so a
// stranger can't tell what exists.
import calls
import time { Date }
import server/backend { User }
import server/private_rows
import ./records { Center, Child, ChildDay, Notes, Profile, Request, Room }
import ./rights
import ./roles { Role }
import ./state { State }

// ## Directors

// Being named on a center isn't enough, so that taking away someone's role takes away their access.
fn runs(db: State, user: User, center_id: Str) -> Bool {
  center = db.centers.get(center_id) else return false
  user.role >= Role.admin.rank()
    or (user.role >= Role.director.rank() and center.director_id == user.id)
}

fn runs_room(db: State, user: User, room_id: Str) -> Bool {
  db.rooms.get(room_id) is some(found) and runs(db, user, found.center_id)
}

// The centers that the user runs, with their ids.
pub fn centers(db: State, user: User) -> List<(Text, Center)> {
  claim every (id, _) in result { rights.directs(db, user, id) }

  db.centers.all().to_list().filter(((id, _)) => runs(db, user, id))
}

pub fn center(db: State, user: User, id: Str) -> Center {
  claim succeeds == rights.directs(db, user, id)

  if db.centers.get(id) is some(found) and runs(db, user, id) { return found }
  fail calls.not_found("That center isn't one of yours.")
}

// A center's rooms with their ids, from the youngest children's to the oldest's.
pub fn rooms(db: State, user: User, center_id: Str) -> List<(Text, Room)> {
  _ = center(db, user, center_id)
  found = db.rooms.all_with_key(it => it.center, center_id).to_list()
  found.sorted_by(((_, saved)) => saved.details.from_months)
}

pub fn room(db: State, user: User, id: Str) -> Room {
  claim succeeds == rights.directs_room(db, user, id)

  if db.rooms.get(id) is some(found) and runs(db, user, found.center_id) { return found }
  fail calls.not_found("That room has been removed, or isn't one of yours.")
}

// Call this before a child's row is saved.
pub fn check_rooms_of(db: State, user: User, child: Child) {
  claim succeeds == rights.directs_rooms_of(db, user, child)

  _ = room(db, user, child.room_id)
  for change in child.changes { _ = room(db, user, change.room_id) }
}

// The children who are enrolled at a center, with their ids.
pub fn children(db: State, user: User, center_id: Str) -> List<(Text, Child)> {
  rooms(db, user, center_id)
    .flat_map(((id, _)) => db.children.all_with_key(it => it.room, id).to_list())
}

// A child whose enrollment the user may change.
pub fn enrolled_child(db: State, user: User, id: Str) -> Child {
  claim succeeds == rights.directs_child(db, user, id)

  if db.children.get(id) is some(found) and runs_room(db, user, found.room_id) { return found }
  fail no_such_child()
}

// The requests for a center's rooms, on the days from `first` on.
pub fn requests(db: State, user: User, center_id: Str, first: Date) -> List<(ChildDay, Request)> {
  rooms(db, user, center_id)
    .flat_map(((id, _)) => db.requests.all_by(it => it.room).under(id).from((id, first)).to_list())
}

pub fn request_to_answer(db: State, user: User, child_id: Str, day: Date) -> Request {
  claim succeeds == rights.was_asked(db, user, child_id, day)

  if db.requests.get((child_id, day)) is some(found) and runs_room(db, user, found.room_id) {
    return found
  }

  fail calls.not_found("That request isn't on your desk any more.")
}

// ## Parents

fn plans_for(db: State, user: User, child: Child) -> Bool {
  runs_room(db, user, child.room_id)
    or (db.accounts.get(user.id) is some(own) and child.has_parent(own))
}

pub fn own_child_ids(db: State, user: User) -> List<Text> {
  claim every id: Text { result.has(id) == rights.is_parent(db, user, id) }

  own = db.accounts.get(user.id) else return []
  db.children.all_with_key(it => it.parent, own.email).keys()
}

// A child whose days the user may see, ask for and give up, as their parent or their director.
pub fn child_to_plan_for(db: State, user: User, id: Str) -> Child {
  claim succeeds == rights.may_plan_for(db, user, id)

  if db.children.get(id) is some(found) and plans_for(db, user, found) { return found }
  fail no_such_child()
}

// ## Private rows
// These two are the only ways to look inside one, as a claim in main.stet shows.

// A director may also know who a visitor is, once they have asked for a day in one of their rooms.
pub fn profile(db: State, user: User, child_id: Str) -> Profile {
  claim succeeds
    == (rights.may_see_profile(db, user, child_id) and db.profiles.row(child_id)?.owner == child_id)
  claim if succeeds {
    db.profiles.row(child_id) is some(row) and row.read(private_rows.read_as(child_id)) == result
  }

  may_know = plans_for_id(db, user, child_id)
    or db.requests.all().under(child_id).values().any(asked => runs_room(db, user, asked.room_id))
  if not may_know { fail no_such_child() }
  stored = db.profiles.get(child_id) else fail no_such_child()
  stored.read(private_rows.read_as(child_id)) else fail no_such_child()
}

// A sister center's director gets only the notes on a request for one of their own rooms.
pub fn notes(db: State, user: User, child_id: Str, day: Date) -> Notes {
  claim if succeeds { rights.may_see_notes(db, user, child_id, day) }
  claim if succeeds {
    match db.notes.row((child_id, day)) {
      some(row) => row.read(private_rows.read_as(child_id)) == result
      none => result == Notes {}
    }
  }

  may_read = plans_for_id(db, user, child_id)
    or (db.requests.get((child_id, day)) is some(asked) and runs_room(db, user, asked.room_id))
  if not may_read { fail no_such_child() }
  stored = db.notes.get((child_id, day)) else return Notes {}
  stored.read(private_rows.read_as(child_id)) else fail no_such_child()
}

fn plans_for_id(db: State, user: User, child_id: Str) -> Bool {
  db.children.get(child_id) is some(found) and plans_for(db, user, found)
}

fn no_such_child() -> calls.CallError {
  calls.not_found("That child isn't listed under your account.")
}
