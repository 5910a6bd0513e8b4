// The centers, rooms and families that the scenes begin with.
import test_tabs { BrowserTab }
import server/scenarios { TestClient }
import ../share/teachers { Teachers }
import ./account { signed_in }
import ./centers
import ./people { invited }
import ./records { RoomDetails }
import ./rooms

// A center with one room.
pub data Site { director: TestClient, id: Text, room_id: Text }

// One teacher covers two children, and a second would bring the room to its size of three.
pub const ducklings = RoomDetails {
  name: "Ducklings",
  from_months: 12,
  until_months: 36,
  per_teacher: 2,
  max_size: 3,
  teachers: Teachers.every_day(1),
}

pub fn open_site(name: Str, room: RoomDetails = ducklings, zone: Str = "UTC") -> Site {
  (director, director_id) = invited("{name.lower_ascii()}-director", :director)
  details = centers.Details { name, phone: "555-0100", zone, director_id }
  id = signed_in("admin").send(Server.centers.add(details))
  Site { director, id, room_id: director.send(Server.rooms.add(id, room)) }
}

// Opens one of the center's screens as its director.
pub fn Site.open(self, screen: Str) -> BrowserTab { @director.open_tab("/centers/{@id}/{screen}") }
