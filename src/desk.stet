// The requests on a director's desk.
import json { Json }
import time { Date }
import server/backend { Now, User }
import ../share/days
import ../share/occupancy { Fit, Occupancy }
import ../share/status { Status }
import ./access
import ./answers { Asked }
import ./attendance
import ./line
import ./records { ChildDay, Request }
import ./rights
import ./sisters { Offer }
import ./state { State }

// `occupancy` is the room as it stands, including `extras` who have been granted the day. `away`
// names the regulars who have given it up, and `ahead` counts the older requests for it.
pub data Waiting {
  asked: Asked,
  name: Text,
  months: Int,
  visiting_from: Text?,
  note: Text,
  room: Text,
  occupancy: Occupancy,
  extras: Int,
  away: List<Text>,
  ahead: Int,
  fit: Fit,
  offers: List<Offer>,
}

// A page that was left open across an upgrade reads the earlier name.
pub Waiting is Json { offers as "sisters" }

// Lists the oldest first.
export query waiting(user: User, db: State, now: Now, center_id: Text) -> List<Waiting> {
  claim if succeeds { rights.directs(db, user, center_id) }

  today = access.center(db, user, center_id).today(now)
  var found = access.requests(db, user, center_id, today)
  found.retain(((_, request)) => request.status is :waiting)
  found.sort_by(((_, request)) => request.ticket)
  found.map(((key, request)) => describe(db, user, now, key, request))
}

fn describe(db: State, user: User, now: Moment, key: ChildDay, request: Request) -> Waiting {
  ((child_id, day), room_id) = (key, request.room_id)
  (room, profile) = (db.room(room_id), access.profile(db, user, child_id))
  fit = line.fit(db, room_id, day, request.ticket)
  Waiting {
    asked: Asked(child_id, day, request),
    name: profile.name,
    months: profile.born.months_until(day),
    visiting_from: sisters.visiting_from(db, child_id, room.center_id),
    note: access.notes(db, user, child_id, day).from_parent,
    room: room.details.name,
    occupancy: attendance.of_room(db, room_id, room, day),
    extras: attendance.count_extras(db, room_id, day),
    away: attendance.away_ids(db, room_id, day).map(id => access.profile(db, user, id).name),
    ahead: line.count_ahead(db, room_id, day, request.ticket),
    fit,
    offers: if fit is :fits { [] } else { sisters.offers(db, user, now, child_id, day) },
  }
}

// A request that has left the desk. If it's still `waiting`, its day passed with no answer.
pub data Finished { child_id: Text, day: Date, name: Text, room: Text, status: Status, reply: Text }

export query history(user: User, db: State, now: Now, center_id: Text) -> List<Finished> {
  claim if succeeds { rights.directs(db, user, center_id) }

  today = access.center(db, user, center_id).today(now)
  var found = access.requests(db, user, center_id, days.plus(today, -days.history_days))
  found.retain((((_, day), request)) => request.status is not :waiting or day < today)
  found.map((((child_id, day), request)) => Finished {
    child_id,
    day,
    name: access.profile(db, user, child_id).name,
    room: db.room(request.room_id).details.name,
    status: request.status,
    reply: access.notes(db, user, child_id, day).from_center,
  })
}
