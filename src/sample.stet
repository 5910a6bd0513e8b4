// A made-up chain, which an admin can load to try the app and remove afterward.
import calls
import email { Email }
import server/backend { Staff, Tx }
import ./centers
import ./children
import ./records { Center }
import ./rooms
import ./sample_rooms
import ./state { State }

const names: List<Text> = ["Maple Street", "Riverside", "Hilltop"]

// The admin becomes the parent of one child, so that they can try that side too.
export mutation load(staff: Staff, edit db: State, edit tx: Tx, zone: Text) {
  if db.centers.size() > 0 {
    fail calls.invalid("The sample can only be loaded while there are no centers.")
  }

  centers.check_zone(zone)
  admin_email = Email.read(db.accounts.get(staff.id)?.email else "")
  for number, name in names {
    center = Center { name, phone: "555-010{number}", zone, director_id: staff.id, is_sample: true }
    id = tx.new_id()
    db.centers.insert(id, center)
    sample_rooms.add(edit db, edit tx, id, number, admin_email)
  }
}

export mutation clear(_: Staff, edit db: State) {
  for (center_id, center) in db.centers.all().to_list() {
    if not center.is_sample { continue }
    for room_id in db.rooms.all_with_key(it => it.center, center_id).keys() {
      for id in db.children.all_with_key(it => it.room, room_id).keys() {
        children.erase(edit db, id)
      }

      rooms.erase(edit db, room_id)
    }

    centers.erase(edit db, center_id)
  }
}
