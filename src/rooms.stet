// A center's rooms, with their sizes, ratios and usual teachers.
import calls { Edit, Seen }
import server/backend { Tx, User }
import ./access
import ./records { Room, RoomDetails }
import ./state { State }

pub data ListedRoom { key id: Text, details: RoomDetails }

export query list(user: User, db: State, center_id: Text) -> List<ListedRoom> {
  access.rooms(db, user, center_id).map(((id, room)) => ListedRoom { id, details: room.details })
}

export mutation add(
  user: User,
  edit db: State,
  edit tx: Tx,
  center_id: Text,
  details: RoomDetails,
) -> Text {
  _ = access.center(db, user, center_id)
  check_ages(details)
  id = tx.new_id()
  db.rooms.insert(id, Room { center_id, details })
  id
}

export mutation update(
  user: User,
  edit db: State,
  id: Text,
  change: Edit<RoomDetails>,
) -> RoomDetails {
  room = access.room(db, user, id)
  details = change.over(room.details)
  check_ages(details)
  db.rooms.put(id, Room { ..room, details })
  details
}

export mutation remove(user: User, edit db: State, id: Text, seen: Seen<RoomDetails>) {
  seen.check_unchanged(access.room(db, user, id).details)
  db.rooms.remove(id)
}

fn check_ages(details: RoomDetails) {
  if details.until_months <= details.from_months {
    fail calls.invalid("Enter an age above the youngest.", field: "until_months")
  }
}
