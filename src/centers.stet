// The chain's centers, which an admin adds and appoints directors to.
import calls { Edit }
import tzdata
import server/backend { Staff, Tx, User }
import server/members { Members }
import ../share/days
import ./access
import ./appointments
import ./line
import ./records { Center, Name, Phone }
import ./state { database, State }

pub data Details { name: Name, phone: Phone, zone: Text, director_id: Text? }
pub data ListedCenter { key id: Text, details: Details, is_sample: Bool, room_count: Int }

// Earlier releases left the name of a director who was demoted or disabled, which counts as nobody.
fn Details.new(center: Center, everyone: Members) -> Details {
  Center { name, phone, zone, director_id, .. } = center
  is_appointed = director_id is some(id) and appointments.may_direct(everyone, id)
  Details { name, phone, zone, director_id: if is_appointed { director_id } else { none } }
}

export query list(staff: Staff) -> List<ListedCenter> {
  (db, everyone) = (database.state(), database.members())
  centers = access.centers(db, User.of_staff(staff))
  centers.map(((id, center)) => ListedCenter {
    id,
    details: Details(center, everyone),
    is_sample: center.is_sample,
    room_count: db.rooms.count_by(it => it.center, id),
  })
}

export query zones(_: Staff) -> List<Text> { tzdata.names() }

export mutation add(_: Staff, edit db: State, edit tx: Tx, details: Details) -> Text {
  check_details(tx, details)
  Details { name, phone, zone, director_id } = details
  id = tx.new_id()
  db.centers.insert(id, Center { name, phone, zone, director_id })
  id
}

export mutation update(
  staff: Staff,
  edit db: State,
  edit tx: Tx,
  id: Text,
  change: Edit<Details>,
) -> Details {
  saved = access.center(db, User.of_staff(staff), id)
  details = change.over(Details(saved, tx.members))
  check_details(tx, details)
  Details { name, phone, zone, director_id } = details
  center = Center { ..saved, name, phone, zone, director_id }

  // A day that's over isn't kept within its limits, so it can't come back with its requests.
  today = center.today(tx.now)
  if today < saved.today(tx.now) and line.has_requests(db, id, today, saved.today(tx.now)) {
    problem =
      "It's still {days.label(today)} there, which would reopen this center's past requests."
    fail calls.invalid("{problem} Change the zone later in the day.", field: "zone")
  }

  db.centers.put(id, center)
  details
}

export mutation remove(_: Staff, edit db: State, id: Text) {
  if db.rooms.count_by(it => it.center, id) > 0 { fail calls.invalid("Remove its rooms first.") }
  erase(edit db, id)
}

// Removes a center that has no rooms.
pub fn erase(edit db: State, id: Str) {
  _ = db.closures.remove_range(:under(id))
  db.centers.remove(id)
}

pub fn check_zone(zone: Str) {
  if tzdata.load(zone) is none {
    fail calls.invalid("Choose a time zone from the list.", field: "zone")
  }
}

fn check_details(tx: Tx, details: Details) {
  check_zone(details.zone)
  id = details.director_id else return
  if not appointments.may_direct(tx.members, id) {
    step = if tx.members.get(id)?.disabled == true { "Enable them" } else { "Make them a director" }
    fail calls.invalid("{step} on the People screen first.", field: "director_id")
  }
}
