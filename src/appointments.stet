// An appointment lasts only while its holder can direct a center.
import server/members { Members }
import ./records { Center }
import ./roles { Role }
import ./state { State }

pub fn may_direct(everyone: Members, user_id: Str) -> Bool {
  everyone.get(user_id) is some(member)
    and member.role >= Role.director.rank()
    and not member.disabled
}

pub fn end_if_lapsed(edit db: State, everyone: Members, user_id: Str) {
  if not may_direct(everyone, user_id) { end(edit db, user_id) }
}

fn end(edit db: State, user_id: Str) {
  claim identical(db, State { ..old db, centers: db.centers })
  claim every id: Text {
    identical(db.centers.row(id), (old db).centers.row(id).map(center => without(center, user_id)))
  }

  ids = db.centers.keys_in(:all)
  for done, id in ids {
    invariant every other: Text {
      was = (old db).centers.row(other)
      identical(
        db.centers.row(other),
        if ids[..done].has(other) { was.map(center => without(center, user_id)) } else { was },
      )
    }

    center = db.center(id)
    if center.director_id == user_id { db.centers.put(id, Center { ..center, director_id: none }) }
  }
}

spec fn without(center: Center, user_id: Str) -> Center {
  if center.director_id == user_id { Center { ..center, director_id: none } } else { center }
}
