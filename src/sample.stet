// A made-up chain, which an admin can load to try the app and remove afterward.
import calls
import email { Email }
import server/backend { Staff, Tx }
import ./attendance
import ./centers
import ./children
import ./records { Center, CenterDay, ChildDay, RoomDay }
import ./rooms
import ./sample_rooms
import ./state { State }

const names: List<Text> = ["Maple Street", "Riverside", "Hilltop"]

// The admin becomes the parent of one child, so that they can try that side too.
export mutation load(staff: Staff, edit db: State, edit tx: Tx, zone: Text) {
  if db.centers.size() > 0 {
    fail calls.invalid("The sample can only be loaded while there are no centers.")
  }

  // The sample's grants fit because of how its numbers were chosen, which a proof can't see. The
  // rules still check this change before it's saved.
  tx.skip_proof()
  centers.check_zone(zone)
  admin_email = Email.read(db.accounts.get(staff.id)?.email else "")
  for number, name in names {
    center = Center { name, phone: "555-010{number}", zone, director_id: staff.id, is_sample: true }
    id = tx.new_id()
    db.centers.insert(id, center)
    sample_rooms.add(edit db, edit tx, id, number, admin_email)
  }
}

export mutation clear(_: Staff, edit db: State, edit tx: Tx) {
  center_ids = db.centers.all().keys().filter(id => db.center(id).is_sample)
  room_ids = center_ids.flat_map(id => db.rooms.all_with_key(it => it.center, id).keys())
  child_ids = room_ids.flat_map(id => attendance.enrolled_ids(db, id))
  erase(edit db, tx.now, child_ids, room_ids, center_ids)
}

fn erase(edit db: State, now: Moment, child_ids: [Text], room_ids: [Text], center_ids: [Text]) {
  // Rows are removed and never altered. Teachers only go with their room, and an absence with its
  // child.
  claim every key: CenterDay {
    db.closures.row(key) is none or identical(db.closures.row(key), (old db).closures.row(key))
  }

  claim every id: Text {
    db.centers.row(id) is none or identical(db.centers.row(id), (old db).centers.row(id))
  }

  claim every id: Text {
    db.rooms.row(id) is none or identical(db.rooms.row(id), (old db).rooms.row(id))
  }

  claim every key: RoomDay {
    db.rooms.row(key.0) is none
      or identical(db.extra_teachers.row(key), (old db).extra_teachers.row(key))
  }

  claim every id: Text {
    db.children.row(id) is none or identical(db.children.row(id), (old db).children.row(id))
  }

  claim every key: ChildDay {
    db.requests.row(key) is none or identical(db.requests.row(key), (old db).requests.row(key))
  }

  claim every key: ChildDay {
    db.children.row(key.0) is none or identical(db.absences.row(key), (old db).absences.row(key))
  }

  claim every key: ChildDay {
    if rooms.is_counted_on(old db, key, now) and db.children.row(key.0) is not none {
      db.requests.row(key) is not none
    }
  }

  for id in child_ids { children.erase(edit db, id) }
  for id in room_ids { rooms.erase(edit db, now, id) }
  for id in center_ids { centers.erase(edit db, id) }
}
