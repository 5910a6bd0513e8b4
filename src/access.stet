// Who may see and do what. Queries and mutations get their rows from these functions, and don't
// test the user themselves. A row that isn't the user's is refused just as a missing one is, so a
// stranger can't tell what exists.
import calls
import server/backend { User }
import ./records { Center, Room }
import ./roles { Role }
import ./state { State }

// ## Directors

// Being named on a center isn't enough, so that taking away someone's role takes away their access.
fn runs(db: State, user: User, center_id: Str) -> Bool {
  center = db.centers.get(center_id) else return false
  user.role >= Role.admin.rank()
    or (user.role >= Role.director.rank() and center.director_id == user.id)
}

// The centers that the user runs, with their ids.
pub fn centers(db: State, user: User) -> List<(Text, Center)> {
  db.centers.all().to_list().filter(((id, _)) => runs(db, user, id))
}

pub fn center(db: State, user: User, id: Str) -> Center {
  if db.centers.get(id) is some(found) and runs(db, user, id) { return found }
  fail calls.not_found("That center isn't one of yours.")
}

// A center's rooms with their ids, from the youngest children's to the oldest's.
pub fn rooms(db: State, user: User, center_id: Str) -> List<(Text, Room)> {
  _ = center(db, user, center_id)
  found = db.rooms.all_with_key(it => it.center, center_id).to_list()
  found.sorted_by(((_, saved)) => saved.details.from_months)
}

pub fn room(db: State, user: User, id: Str) -> Room {
  if db.rooms.get(id) is some(found) and runs(db, user, found.center_id) { return found }
  fail calls.not_found("That room has been removed, or isn't one of yours.")
}
