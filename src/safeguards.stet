// The specification's rules, which `State.rules` applies to every change.
import time { Date }
import ./attendance
import ./state { State }

fn is_within_limits(db: State, room_id: Str, day: Date) -> Bool {
  db.rooms.get(room_id) is some(room)
    and attendance.of_room(db, room_id, room, day).is_within_limits()
}

// An absence also goes when its child leaves or drops that weekday, which brings nobody back.
pub fn days_taken_back_fit(before: State, after: State) -> Bool {
  after.absences.all_changes(before.absences, ((child_id, day), _, absence) => {
    child = after.children.get(child_id) else return true
    absence is not none or not child.attends(day) or is_within_limits(after, child.room_id, day)
  })
}
