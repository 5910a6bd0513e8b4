// Who may see what, as NOTES.md has it, for the claims on access.stet and on the queries. It calls
// none of their code, so that one slip can't change both.
import email { Email }
import time { Date }
import server/backend { User }
import ./records { Child }
import ./roles { Role }
import ./state { State }

pub spec fn directs(db: State, user: User, center_id: Str) -> Bool {
  db.centers.row(center_id) is some(center)
    and user.role >= Role.director.rank()
    and (center.director_id == user.id or user.role >= Role.admin.rank())
}

pub spec fn directs_room(db: State, user: User, room_id: Str) -> Bool {
  db.rooms.row(room_id) is some(room) and directs(db, user, room.center_id)
}

pub spec fn directs_child(db: State, user: User, child_id: Str) -> Bool {
  db.children.row(child_id) is some(child) and directs_room(db, user, child.room_id)
}

pub spec fn directs_rooms_of(db: State, user: User, child: Child) -> Bool {
  directs_room(db, user, child.room_id)
    and every change in child.changes { directs_room(db, user, change.room_id) }
}

// Whether the child's request for that day is on the user's desk, or in its history.
pub spec fn was_asked(db: State, user: User, child_id: Str, day: Date) -> Bool {
  db.requests.row((child_id, day)) is some(request) and directs_room(db, user, request.room_id)
}

// This doesn't depend on a role, since a director may be a parent at another center.
pub spec fn is_parent(db: State, user: User, child_id: Str) -> Bool {
  db.accounts.row(user.id) is some(own)
    and db.children.row(child_id) is some(child)
    and (is_spelled(child.parent_email, own.email) or is_spelled(child.second_email, own.email))
}

fn is_spelled(listed: Email?, text: Str) -> Bool { listed is some(address) and "{address}" == text }

pub spec fn may_plan_for(db: State, user: User, child_id: Str) -> Bool {
  is_parent(db, user, child_id) or directs_child(db, user, child_id)
}

pub spec fn may_see_profile(db: State, user: User, child_id: Str) -> Bool {
  may_plan_for(db, user, child_id) or any day: Date { was_asked(db, user, child_id, day) }
}

pub spec fn may_see_notes(db: State, user: User, child_id: Str, day: Date) -> Bool {
  may_plan_for(db, user, child_id) or was_asked(db, user, child_id, day)
}
