// A row never names one that isn't there. `State.invariants` applies these to every change, and to
// the rows that a new release starts with.
import ./state { State }

pub fn named_rows_exist(before: State, after: State) -> Bool {
  State { centers, rooms, children, absences, requests, .. } = after
  rooms.all_new_values(before.rooms, room => room.center_id, id => centers.has(id))
    and children.all_new_values(before.children, child => child.room_id, id => rooms.has(id))
    and requests.all_new_values(before.requests, request => request.room_id, id => rooms.has(id))
    and requests.all_changes(before.requests, ((id, _), _, row) => row is none or children.has(id))
    and absences.all_changes(before.absences, ((id, _), _, row) => row is none or children.has(id))
}

// A room that doesn't exist is at no center, so this covers that too.
pub fn children_have_one_center(before: State, after: State) -> Bool {
  after.children.all_changes(before.children, (_, _, changed) => {
    child = changed else return true
    center_id = after.rooms.get(child.room_id)?.center_id
    child.changes.all(change => after.rooms.get(change.room_id)?.center_id == center_id)
  })
}

pub fn removed_rows_are_unused(before: State, after: State) -> Bool {
  State { centers, rooms, children, profiles, absences, requests, notes, .. } = after
  centers.all_changes(
    before.centers,
    (id, _, _) => centers.has(id) or rooms.count_by(it => it.center, id) == 0,
  )
    and rooms.all_changes(before.rooms, (id, _, _) => {
      rooms.has(id)
        or children.count_by(it => it.any_room, id)
            + requests.all_by(it => it.room).under(id).count()
          == 0
    })
    and children.all_changes(before.children, (id, _, _) => {
      day_rows = absences.count_under(id) + requests.count_under(id) + notes.count_under(id)
      children.has(id) or (day_rows == 0 and not profiles.has(id))
    })
}
