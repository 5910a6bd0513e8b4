// The children and teachers in one room on one day.
import calls { Seen }
import time { Date }
import server/backend { Now, Tx, User }
import ../share/occupancy { UsualTeachers }
import ./access
import ./account { Link }
import ./answers { Asked }
import ./attendance
import ./grants
import ./opening
import ./rights
import ./sisters
import ./state { State }
import ./week { Cell }

// A child who has been granted the day.
pub data Extra { asked: Asked, name: Text, visiting_from: Text? }

pub data Roll {
  room: Text,
  cell: Cell,
  regulars: List<Link>,
  extras: List<Extra>,
  away: List<Link>,
}

export query of_room(user: User, db: State, now: Now, room_id: Text, day: Date) -> Roll {
  claim if succeeds { rights.directs_room(db, user, room_id) }

  room = access.room(db, user, room_id)
  expected = attendance.enrolled_ids(db, room_id)
    .filter(id => attendance.is_expected_in(db, id, room_id, day))
  granted = db.requests.all_with_key(it => it.granted, (room_id, day)).to_list()
  Roll {
    room: room.details.name,
    cell: week.cell(db, now, room_id, room, day),
    regulars: links(db, user, expected),
    extras: granted.map((((child_id, _), request)) => Extra {
      asked: Asked(child_id, day, request),
      name: access.profile(db, user, child_id).name,
      visiting_from: sisters.visiting_from(db, child_id, room.center_id),
    }),
    away: links(db, user, attendance.away_ids(db, room_id, day)),
  }
}

fn links(db: State, user: User, child_ids: [Text]) -> List<Link> {
  child_ids
    .map(id => Link { id, name: access.profile(db, user, id).name })
    .sorted_by(child => child.name)
}

// Records a substitute or an absent teacher. `seen` is the number that the director was shown.
export mutation set_teachers(
  user: User,
  edit db: State,
  edit tx: Tx,
  room_id: Text,
  day: Date,
  seen: Seen<Int>,
  count: UsualTeachers,
) {
  room = access.room(db, user, room_id)
  opening.check_open(db, room.center_id, day, tx.now)
  seen.check_unchanged(attendance.of_room(db, room_id, room, day).teachers)
  db.extra_teachers.put((room_id, day), count - room.usual_teachers(day))
  if attendance.count_extras(db, room_id, day) > 0 { grants.check_day(db, room_id, day) }
}
