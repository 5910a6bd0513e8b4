// The coming days whose teachers a director should look at.
import time { Date }
import server/backend { Now, User }
import ../share/days
import ./access
import ./attendance
import ./opening
import ./rights
import ./state { State }
import ./week { Cell }

const weeks_checked = 4

// A `spare_teacher` was added for a day that no longer needs one, as when a grant is given back.
pub type Problem = overfilled | spare_teacher

pub data Warning { room: Text, problem: Problem, dates: List<Date> }

export query list(user: User, db: State, now: Now, center_id: Text) -> List<Warning> {
  claim if succeeds { rights.directs(db, user, center_id) }

  span = days.Span(access.center(db, user, center_id).today(now), none, weeks_checked)
  var found = List<Warning>()
  for (id, room) in access.rooms(db, user, center_id) {
    cells = span.dates.map(day => week.cell(db, now, id, room, day))
    for problem in Problem.all {
      dates = cells.filter(cell => cell.is_open and has(cell, problem)).map(cell => cell.day)
      if not dates.is_empty() {
        found.push(Warning { room: room.details.name, problem, dates })
      }
    }
  }

  found
}

fn has(cell: Cell, problem: Problem) -> Bool {
  match problem {
    :overfilled => not cell.occupancy.is_within_limits()
    :spare_teacher =>
      cell.extra_teachers > 0 and cell.occupancy.plus(cell.waiting).can_spare_teacher()
  }
}

pub data Overfilled { room: Text, day: Date }

// The first day that can be planned on which the child is expected in a room that's over its
// limits. A day that they've been granted is never over, so this only looks at their regular ones.
export query first_overfilled(user: User, db: State, now: Now, child_id: Text) -> Overfilled? {
  claim if succeeds { rights.directs_child(db, user, child_id) }

  child = access.enrolled_child(db, user, child_id)
  center_id = db.home_id(child)
  today = db.center(center_id).today(now)
  coming = today.through(days.last_to_plan(today))
  day = try coming.first_where(date => {
    attendance.is_expected(db, child_id, date)
      and opening.refusal(db, center_id, date, now) is none
      and not attendance.is_within_limits(db, child.room_on(date), date)
  })

  Overfilled { room: db.room(child.room_on(day)).details.name, day }
}
