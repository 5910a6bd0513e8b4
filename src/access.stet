// Who may see and do what. Queries and mutations get their rows from these functions, and don't
// test the user themselves. A row that isn't the user's is refused just as a missing one is, so a
// stranger can't tell what exists.
import calls
import time { Date }
import server/backend { User }
import server/private_rows { Private }
import ./records { Center, Child, ChildDay, Notes, Profile, Request, Room }
import ./roles { Role }
import ./state { State }

// ## Directors

// Being named on a center isn't enough, so that taking away someone's role takes away their access.
fn runs(db: State, user: User, center_id: Str) -> Bool {
  center = db.centers.get(center_id) else return false
  user.role >= Role.admin.rank()
    or (user.role >= Role.director.rank() and center.director_id == user.id)
}

fn runs_room(db: State, user: User, room_id: Str) -> Bool {
  db.rooms.get(room_id) is some(found) and runs(db, user, found.center_id)
}

// The centers that the user runs, with their ids.
pub fn centers(db: State, user: User) -> List<(Text, Center)> {
  db.centers.all().to_list().filter(((id, _)) => runs(db, user, id))
}

pub fn center(db: State, user: User, id: Str) -> Center {
  if db.centers.get(id) is some(found) and runs(db, user, id) { return found }
  fail calls.not_found("That center isn't one of yours.")
}

// A center's rooms with their ids, from the youngest children's to the oldest's.
pub fn rooms(db: State, user: User, center_id: Str) -> List<(Text, Room)> {
  _ = center(db, user, center_id)
  found = db.rooms.all_with_key(it => it.center, center_id).to_list()
  found.sorted_by(((_, saved)) => saved.details.from_months)
}

pub fn room(db: State, user: User, id: Str) -> Room {
  if db.rooms.get(id) is some(found) and runs(db, user, found.center_id) { return found }
  fail calls.not_found("That room has been removed, or isn't one of yours.")
}

// The children who are enrolled at a center, with their ids.
pub fn children(db: State, user: User, center_id: Str) -> List<(Text, Child)> {
  rooms(db, user, center_id)
    .flat_map(((id, _)) => db.children.all_with_key(it => it.room, id).to_list())
}

// A child whose enrollment the user may change.
pub fn enrolled_child(db: State, user: User, id: Str) -> Child {
  if db.children.get(id) is some(found) and runs_room(db, user, found.room_id) { return found }
  fail no_such_child()
}

// The requests for a center's rooms, on the days from `first` on.
pub fn requests(db: State, user: User, center_id: Str, first: Date) -> List<(ChildDay, Request)> {
  rooms(db, user, center_id)
    .flat_map(((id, _)) => db.requests.all_by(it => it.room).under(id).from((id, first)).to_list())
}

pub fn request_to_answer(db: State, user: User, child_id: Str, day: Date) -> Request {
  if db.requests.get((child_id, day)) is some(found) and runs_room(db, user, found.room_id) {
    return found
  }

  fail calls.not_found("That request isn't on your desk any more.")
}

// ## Parents

spec fn is_only_a_parent(user: User) -> Bool { user.role < Role.director.rank() }

spec fn is_own_child(db: State, user: User, child_id: Str) -> Bool {
  db.accounts.row(user.id) is some(own)
    and db.children.row(child_id) is some(child)
    and child.emails().has(own.email)
}

fn plans_for(db: State, user: User, child: Child) -> Bool {
  runs_room(db, user, child.room_id)
    or (db.accounts.get(user.id) is some(own) and child.has_parent(own))
}

pub fn own_child_ids(db: State, user: User) -> List<Text> {
  own = db.accounts.get(user.id) else return []
  db.children.all_with_key(it => it.parent, own.email).keys()
}

// A child whose days the user may see, ask for and give up, as their parent or their director.
pub fn child_to_plan_for(db: State, user: User, id: Str) -> Child {
  claim if is_only_a_parent(user) { succeeds == is_own_child(db, user, id) }

  if db.children.get(id) is some(found) and plans_for(db, user, found) { return found }
  fail no_such_child()
}

// ## Private rows

// This is the only way to look inside a private row, as a claim in main.stet shows.
pub fn read_private<T>(db: State, user: User, stored: Private<T>) -> read T? {
  from stored
  claim if result is not none and is_only_a_parent(user) { is_own_child(db, user, stored.owner) }

  if not may_know(db, user, stored.owner) { return none }
  stored.read(private_rows.read_as(stored.owner))
}

// A director may also know who a visitor is, once they have asked for a day in one of their rooms.
fn may_know(db: State, user: User, child_id: Str) -> Bool {
  (db.children.get(child_id) is some(found) and plans_for(db, user, found))
    or db.requests.all().under(child_id).values().any(asked => runs_room(db, user, asked.room_id))
}

pub fn profile(db: State, user: User, child_id: Str) -> Profile {
  stored = db.profiles.get(child_id) else fail no_such_child()
  read_private(db, user, stored) else fail no_such_child()
}

pub fn notes(db: State, user: User, child_id: Str, day: Date) -> Notes {
  stored = db.notes.get((child_id, day)) else return Notes {}
  read_private(db, user, stored) else fail no_such_child()
}

fn no_such_child() -> calls.CallError {
  calls.not_found("That child isn't listed under your account.")
}
