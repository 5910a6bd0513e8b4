// How full each of a center's rooms is, day by day.
import time { Date }
import server/backend { Now, User }
import ../share/days
import ../share/occupancy { Occupancy }
import ./access
import ./attendance
import ./opening
import ./records { Room }
import ./rights
import ./state { State }

// One room on one day. `extras`, `away` and `waiting` count children.
pub data Cell {
  key day: Date,
  is_open: Bool,
  occupancy: Occupancy,
  extra_teachers: Int,
  extras: Int,
  away: Int,
  waiting: Int,
}

pub data RoomWeek { key id: Text, name: Text, cells: List<Cell> }
pub data Column { key day: Date, is_open: Bool, closed_for: Text? }
pub data Week { span: days.Span, columns: List<Column>, rooms: List<RoomWeek> }

export query of_center(user: User, db: State, now: Now, center_id: Text, from: Date?) -> Week {
  claim if succeeds { rights.directs(db, user, center_id) }

  span = days.Span(access.center(db, user, center_id).today(now), from, 1)
  rooms = access.rooms(db, user, center_id).map(((id, room)) => RoomWeek {
    id,
    name: room.details.name,
    cells: span.dates.map(day => cell(db, now, id, room, day)),
  })

  columns = span.dates.map(day => Column {
    day,
    is_open: opening.refusal(db, center_id, day, now) is none,
    closed_for: db.closures.get((center_id, day)),
  })

  Week { span, columns, rooms }
}

pub fn cell(db: State, now: Moment, room_id: Str, room: Room, day: Date) -> Cell {
  Cell {
    day,
    is_open: opening.refusal(db, room.center_id, day, now) is none,
    occupancy: attendance.of_room(db, room_id, room, day),
    extra_teachers: attendance.extra_teachers(db, room_id, day),
    extras: attendance.count_extras(db, room_id, day),
    away: attendance.away_ids(db, room_id, day).size,
    waiting: db.requests.count_by(it => it.waiting, (room_id, day)),
  }
}
