// Who may change which rows. `State.rules` applies these to every change, so they stop a mutation
// that forgets to ask access.stet. They share no code with that file, so that one slip can't
// undo both.
import ./records { ChildDay }
import ./roles { Role }
import ./state { State }

// The user who is making a change.
pub data Author { id: Text, rank: Int }

fn Author.is_admin(self) -> Bool { @rank >= Role.admin.rank() }

fn Author.directs(self, db: State, center_id: Str) -> Bool {
  @is_admin()
    or (@rank >= Role.director.rank()
      and db.centers.get(center_id) is some(center)
      and center.director_id == @id)
}

fn Author.directs_room(self, db: State, room_id: Str) -> Bool {
  @is_admin() or (db.rooms.get(room_id) is some(room) and @directs(db, room.center_id))
}

fn Author.plans_for(self, db: State, child_id: Str) -> Bool {
  child = db.children.get(child_id) else return @is_admin()
  @directs_room(db, child.room_id) or (db.accounts.get(@id) is some(own) and child.has_parent(own))
}

fn Author.is_party_to(self, db: State, key: ChildDay) -> Bool {
  @plans_for(db, key.0)
    or (db.requests.get(key) is some(request) and @directs_room(db, request.room_id))
}

pub fn Author.may_change_accounts(self, before: State, after: State) -> Bool {
  after.accounts.all_changes(before.accounts, (id, _, _) => id == @id or @is_admin())
}

pub fn Author.may_change_centers(self, before: State, after: State) -> Bool {
  after.centers.all_changes(before.centers, (_, _, _) => @is_admin())
}

pub fn Author.may_change_closures(self, before: State, after: State) -> Bool {
  after.closures.all_changes(before.closures, ((center_id, _), _, _) => @directs(before, center_id))
}

pub fn Author.may_change_rooms(self, before: State, after: State) -> Bool {
  after.rooms.all_old_rows(before.rooms, room => @directs(before, room.center_id))
    and after.rooms.all_new_values(before.rooms, room => room.center_id, id => @directs(before, id))
    and after.extra_teachers.all_changes(
      before.extra_teachers,
      ((room_id, _), _, _) => @directs_room(before, room_id),
    )
}

pub fn Author.may_change_children(self, before: State, after: State) -> Bool {
  after.children.all_old_rows(before.children, child => @directs_room(before, child.room_id))
    and after.children.all_new_values(
      before.children,
      child => child.room_id,
      id => @directs_room(before, id),
    )
    and after.children.all_new_values(
      before.children,
      child => child.changes,
      changes => changes.all(change => @directs_room(before, change.room_id)),
    )
    and after.profiles.all_changes(before.profiles, (id, _, _) => {
      child = after.children.get(id) else before.children.get(id)
      @directs_room(before, child?.room_id else "")
    })
}

pub fn Author.may_change_absences(self, before: State, after: State) -> Bool {
  after.absences.all_changes(before.absences, ((child_id, _), _, _) => @plans_for(before, child_id))
}

pub fn Author.may_change_requests(self, before: State, after: State) -> Bool {
  after.requests.all_changes(before.requests, (key, previous, changed) => {
    request = changed else return @is_party_to(before, key)
    match request.status {
      :waiting | :withdrawn => @plans_for(before, key.0)

      // A director can't make up a request to answer, which would show them who the child is.
      :granted | :declined | :canceled =>
        @directs_room(before, request.room_id) and @directs_room(before, previous?.room_id else "")
    }
  }) and after.notes.all_changes(before.notes, (key, _, _) => @is_party_to(before, key))
}
