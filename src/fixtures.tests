// The centers, rooms and families that the scenes begin with.
import calls { Edit, Seen }
import email { Email }
import test_tabs { BrowserTab, css }
import time { Date }
import server/scenarios { TestClient }
import ../share/days { Weekday, march }
import ../share/occupancy { UsualTeachers }
import ../share/teachers { Teachers }
import ./account { joined, signed_in }
import ./answers { Asked }
import ./calendar
import ./centers
import ./children { ChangeDetails, ChildDetails, ListedChild }
import ./closures
import ./desk
import ./people { invited }
import ./records { RoomDetails }
import ./requests
import ./roll
import ./rooms
import ./absences

// A center with one room.
pub data Site { director: TestClient, id: Text, room_id: Text }

// One teacher covers two children, and a second would bring the room to its size of three.
pub const ducklings = RoomDetails {
  name: "Ducklings",
  from_months: 12,
  until_months: 36,
  per_teacher: 2,
  max_size: 3,
  teachers: Teachers.every_day(1),
}

pub fn open_site(name: Str, room: RoomDetails = ducklings, zone: Str = "UTC") -> Site {
  (director, director_id) = invited("{name.lower_ascii()}-director", :director)
  details = centers.Details { name, phone: "555-0100", zone, director_id }
  id = signed_in("admin").send(Server.centers.add(details))
  Site { director, id, room_id: director.send(Server.rooms.add(id, room)) }
}

// Opens one of the center's screens as its director.
pub fn Site.open(self, screen: Str) -> BrowserTab { @director.open_tab("/centers/{@id}/{screen}") }

// They turn two on March 10. Their parent's address has the child's name in it.
pub fn toddler(name: Str, room_id: Str, weekdays: List<Weekday>) -> ChildDetails {
  ChildDetails {
    name,
    born: Date { year: 2025, month: 3, day: 10 },
    room_id,
    weekdays,
    parent_email: Email.read("{name}@example.com"),
    second_email: none,
  }
}

// Returns the child's id.
pub fn Site.enroll(self, name: Str, weekdays: List<Weekday> = []) -> Text {
  @director.send(Server.children.enroll(toddler(name, @room_id, weekdays)))
}

// An enrolled child, and their parent's account.
pub data Family { parent: TestClient, id: Text }

pub fn Site.family(self, name: Str, weekdays: List<Weekday> = []) -> Family {
  Family { parent: joined(name), id: @enroll(name, weekdays) }
}

// Ava and Ben take both of the places that Maple's one teacher can cover. Returns Ava's family too.
pub fn full_on_tuesdays() -> (Site, Family) {
  maple = open_site("Maple")
  ava = maple.family("Ava", [:tuesday])
  _ = maple.enroll("Ben", [:tuesday])
  (maple, ava)
}

// The center that the tests of enrollment dates begin with, and its sister. Every room has a size
// of two and enough teachers. Ava is in Twos every day, and Cal is in Twos with no regular days.
pub data Maple { ones: Site, twos: Site, river: Site, ava: Family, cal: Family }

pub fn room_for_two(name: Str) -> RoomDetails { RoomDetails { ..ducklings, name, max_size: 2 } }

pub fn Maple.new() -> Maple {
  ones = open_site("Maple", room: room_for_two("Ones"))
  twos = ones.add_room(room_for_two("Twos"))
  river = open_site("River", room: room_for_two("Otters"))
  Maple { ones, twos, river, ava: twos.family("Ava", Weekday.all), cal: twos.family("Cal") }
}

pub fn Site.listed(self, family: Family) -> ListedChild {
  all_children = @director.send(Server.children.list(@id))
  all_children.first_where(child => child.id == family.id) else panic("they aren't enrolled there")
}

// Saves an edit of the child's enrollment. `confirmed` has days of March.
pub fn Site.change(self, family: Family, make_edit: fn(edit ChildDetails), confirmed: [Int] = []) {
  saved = @listed(family).details
  var changed = copy saved
  make_edit(edit changed)
  _ = @director.send(
    Server.children.update(family.id, Edit.of(saved, changed), confirmed.map(march))
  )
}

// A change to this room, on a day of March.
pub fn Site.from(self, day: Int, weekdays: List<Weekday>) -> ChangeDetails {
  ChangeDetails { id: march(day).day_number(), from: march(day), room_id: @room_id, weekdays }
}

// Replaces all of the child's planned changes.
pub fn Site.plan(self, family: Family, changes: List<ChangeDetails>, confirmed: [Int] = []) {
  @change(family, child => { child.changes = changes }, confirmed: confirmed)
}

// Saves an edit of a center, as the admin.
pub fn change_center(name: Str, make_edit: fn(edit centers.Details)) {
  admin = signed_in("admin")
  saved = admin.send(Server.centers.list()).first_where(it => it.details.name == name)
    else panic("there's no such center")
  var changed = copy saved.details
  make_edit(edit changed)
  _ = admin.send(Server.centers.update(saved.id, Edit.of(saved.details, changed)))
}

// Returns the same center, with the new room as its room.
pub fn Site.add_room(self, details: RoomDetails) -> Site {
  Site { ..self, room_id: @director.send(Server.rooms.add(@id, details)) }
}

fn Site.room(self) -> rooms.ListedRoom {
  all_rooms = @director.send(Server.rooms.list(@id))
  all_rooms.first_where(room => room.id == @room_id) else panic("that room has been removed")
}

pub fn Site.change_room(self, make_edit: fn(edit RoomDetails)) {
  saved = @room().details
  var changed = copy saved
  make_edit(edit changed)
  _ = @director.send(Server.rooms.update(@room_id, Edit.of(saved, changed)))
}

pub fn Site.remove_room(self) {
  @director.send(Server.rooms.remove(@room_id, Seen.of(@room().details)))
}

// The room's regulars on each weekday of its usual week.
pub fn Site.usual_children(self) -> List<Int> { @room().usual_week.map(day => day.children) }

// These take a day of March.
pub fn Site.set_teachers(self, day: Int, count: UsualTeachers) {
  @director.send(Server.roll.set_teachers(@room_id, march(day), Seen.of(@teachers(day)), count))
}

pub fn Site.roll(self, day: Int) -> roll.Roll {
  @director.send(Server.roll.of_room(@room_id, march(day)))
}

pub fn Site.count(self, day: Int) -> Int { @roll(day).cell.occupancy.children }

pub fn Site.close(self, day: Int) {
  @director.send(Server.closures.close(@id, march(day), "Training"))
}

pub fn Site.reopen(self, day: Int) { @director.send(Server.closures.reopen(@id, march(day))) }

pub fn Family.ask_at(self, site: Site, day: Int, note: Str = "") {
  @parent.send(Server.requests.ask(@id, march(day), note, site.room_id))
}

pub fn Family.move_to(self, site: Site, day: Int) {
  @parent.send(Server.requests.move(@id, march(day), site.room_id))
}

pub fn Family.give_up(self, day: Int) { @parent.send(Server.absences.give_up(@id, march(day))) }
pub fn Family.take_back(self, day: Int) { @parent.send(Server.absences.take_back(@id, march(day))) }

pub fn Family.give_up_range(self, first: Int, last: Int) -> List<Date> {
  @parent.send(Server.absences.give_up_range(@id, march(first), march(last)))
}

pub fn Family.take_back_range(self, first: Int, last: Int) -> absences.TakenBack {
  @parent.send(Server.absences.take_back_range(@id, march(first), march(last)))
}

pub fn Family.ask(self, day: Int, note: Str = "") {
  @parent.send(Server.requests.ask(@id, march(day), note))
}

pub fn Family.withdraw(self, day: Int) {
  @parent.send(Server.requests.withdraw(@id, march(day), Seen.of(@request(day))))
}

pub fn Family.day(self, day: Int) -> calendar.Day {
  shown = @parent.send(Server.calendar.of_child(@id, none)).shown
  shown.first_where(it => it.date == march(day)) else panic("that day isn't shown")
}

pub fn Family.request(self, day: Int) -> requests.OwnRequest {
  @day(day).request else panic("they haven't asked for that day")
}

pub fn Site.seen(self, family: Family, day: Int) -> Seen<Asked> {
  asked_at = family.request(day).asked_at
  Seen.of(Asked { child_id: family.id, day: march(day), room_id: @room_id, asked_at })
}

pub fn Site.grant(self, family: Family, day: Int, may_add_teacher: Bool = false) {
  teachers: Int? = if may_add_teacher { @teachers(day) + 1 } else { none }
  _ = @director.send(Server.answers.grant(@seen(family, day), teachers))
}

pub fn Site.teachers(self, day: Int) -> Int { @roll(day).cell.occupancy.teachers }

pub fn Site.decline(self, family: Family, day: Int, reply: Str = "") {
  @director.send(Server.answers.decline(@seen(family, day), reply))
}

pub fn Site.cancel(self, family: Family, day: Int, reply: Str = "") {
  @director.send(Server.answers.cancel(@seen(family, day), reply))
}

pub fn Site.waiting(self) -> List<desk.Waiting> { @director.send(Server.desk.waiting(@id)) }

// What a child's calendar says on these days of March.
pub fn captions(tab: BrowserTab, wanted: [Int]) -> List<Text> {
  (dates, shown) = (tab.texts(css(".day .date")), tab.texts(css(".day .caption")))
  wanted.map(day => shown[dates.find("Mar {day}") else panic("that day isn't shown")])
}

// Has the test run in Chromium, by asking something that the simulated browser can't answer.
pub fn in_chromium(take tab: BrowserTab) -> BrowserTab {
  _ = tab.bounding_box(css("main"))
  tab
}
