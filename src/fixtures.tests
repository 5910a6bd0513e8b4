// The centers and families that the scenes begin with, and the calls that they make. A day that's
// an Int is a day of March 2027. The steps that scenes take on a page are in page_steps.tests.
import calls { Edit, Seen }
import email { Email }
import test_tabs { BrowserTab }
import time { Date }
import server/scenarios { Checkpoint, TestClient, wait }
import ../share/days { Weekday, march }
import ../share/occupancy { UsualTeachers }
import ../share/teachers { Teachers }
import ./absences
import ./account { joined, signed_in }
import ./answers { Asked }
import ./calendar
import ./centers
import ./children { ChangeDetails, ChildDetails, ListedChild }
import ./closures
import ./desk
import ./people { invited }
import ./records { RoomDetails }
import ./requests
import ./roll
import ./rooms

// ## Centers and rooms

// A center with one room.
pub data Site { director: TestClient, id: Text, room_id: Text }

// One teacher covers two children, and a second would bring the room to its size of three.
pub const ducklings = RoomDetails {
  name: "Ducklings",
  from_months: 12,
  until_months: 36,
  per_teacher: 2,
  max_size: 3,
  teachers: Teachers.every_day(1),
}

pub fn room_for_two(name: Str) -> RoomDetails { RoomDetails { ..ducklings, name, max_size: 2 } }

pub fn open_site(name: Str, room: RoomDetails = ducklings, zone: Str = "UTC") -> Site {
  (director, director_id) = invited("{name.lower_ascii()}-director", :director)
  details = centers.Details { name, phone: "555-0100", zone, director_id }
  id = signed_in("admin").send(Server.centers.add(details))
  Site { director, id, room_id: director.send(Server.rooms.add(id, room)) }
}

// Saves an edit of a center, as the admin.
pub fn change_center(name: Str, make_edit: fn(edit centers.Details)) {
  admin = signed_in("admin")
  saved = admin.send(Server.centers.list()).first_where(it => it.details.name == name)
    else panic("there's no such center")
  var changed = copy saved.details
  make_edit(edit changed)
  _ = admin.send(Server.centers.update(saved.id, Edit.of(saved.details, changed)))
}

// Opens one of the center's screens as its director.
pub fn Site.open(self, screen: Str) -> BrowserTab { @director.open_tab("/centers/{@id}/{screen}") }

// Returns the same center, with the new room as its room.
pub fn Site.add_room(self, details: RoomDetails) -> Site {
  Site { ..self, room_id: @director.send(Server.rooms.add(@id, details)) }
}

fn Site.room(self) -> rooms.ListedRoom {
  all_rooms = @director.send(Server.rooms.list(@id))
  all_rooms.first_where(room => room.id == @room_id) else panic("that room has been removed")
}

pub fn Site.change_room(self, make_edit: fn(edit RoomDetails)) {
  saved = @room().details
  var changed = copy saved
  make_edit(edit changed)
  _ = @director.send(Server.rooms.update(@room_id, Edit.of(saved, changed)))
}

pub fn Site.remove_room(self) {
  @director.send(Server.rooms.remove(@room_id, Seen.of(@room().details)))
}

// The room's regulars on each weekday of its usual week.
pub fn Site.usual_children(self) -> List<Int> { @room().usual_week.map(day => day.children) }

// ## Enrollment

// They turn two on March 10. Their parent's address has the child's name in it.
pub fn toddler(name: Str, room_id: Str, weekdays: List<Weekday>) -> ChildDetails {
  ChildDetails {
    name,
    born: Date { year: 2025, month: 3, day: 10 },
    room_id,
    weekdays,
    parent_email: Email.read("{name}@example.com"),
    second_email: none,
  }
}

// Returns the child's id.
pub fn Site.enroll(self, name: Str, weekdays: List<Weekday> = []) -> Text {
  @director.send(Server.children.enroll(toddler(name, @room_id, weekdays)))
}

// An enrolled child, and their parent's account.
pub data Family { parent: TestClient, id: Text }

pub fn Site.family(self, name: Str, weekdays: List<Weekday> = []) -> Family {
  Family { parent: joined(name), id: @enroll(name, weekdays) }
}

pub fn Site.listed(self, family: Family) -> ListedChild {
  all_children = @director.send(Server.children.list(@id))
  all_children.first_where(child => child.id == family.id) else panic("they aren't enrolled there")
}

// Saves an edit of the child's enrollment. `confirmed` has the days that the director says yes to.
pub fn Site.change(self, family: Family, make_edit: fn(edit ChildDetails), confirmed: [Int] = []) {
  saved = @listed(family).details
  var changed = copy saved
  make_edit(edit changed)
  _ = @director.send(
    Server.children.update(family.id, Edit.of(saved, changed), confirmed.map(march))
  )
}

// A planned change to this room.
pub fn Site.from(self, day: Int, weekdays: List<Weekday>) -> ChangeDetails {
  ChangeDetails { id: march(day).day_number(), from: march(day), room_id: @room_id, weekdays }
}

// Replaces all of the child's planned changes.
pub fn Site.plan(self, family: Family, changes: List<ChangeDetails>, confirmed: [Int] = []) {
  @change(family, child => { child.changes = changes }, confirmed: confirmed)
}

// ## Chains to begin with

// Ava and Ben take both of the places that Maple's one teacher can cover. Returns Ava's family too.
pub fn full_on_tuesdays() -> (Site, Family) {
  maple = open_site("Maple")
  ava = maple.family("Ava", [:tuesday])
  _ = maple.enroll("Ben", [:tuesday])
  (maple, ava)
}

// Maple has the rooms Ones and Twos, and its sister River has Otters. Every room has a size
// of two and enough teachers. Ava is in Twos every day, and Cal is in Twos with no regular days.
pub data Maple { ones: Site, twos: Site, river: Site, ava: Family, cal: Family }

pub fn Maple.new() -> Maple {
  ones = open_site("Maple", room: room_for_two("Ones"))
  twos = ones.add_room(room_for_two("Twos"))
  river = open_site("River", room: room_for_two("Otters"))
  Maple { ones, twos, river, ava: twos.family("Ava", Weekday.all), cal: twos.family("Cal") }
}

// Ava and Ben fill Twos every day. Returns Ben's family too.
pub fn with_full_twos() -> (Maple, Family) {
  maple = Maple()
  ben = maple.twos.family("Ben", Weekday.all)
  (maple, ben)
}

// ## What a family does and sees

pub fn Family.ask(self, day: Int, note: Str = "") {
  @parent.send(Server.requests.ask(@id, march(day), note))
}

pub fn Family.ask_at(self, site: Site, day: Int, note: Str = "") {
  @parent.send(Server.requests.ask(@id, march(day), note, site.room_id))
}

pub fn Family.move_to(self, site: Site, day: Int) {
  @parent.send(Server.requests.move(@id, march(day), site.room_id))
}

pub fn Family.withdraw(self, day: Int) {
  @parent.send(Server.requests.withdraw(@id, march(day), Seen.of(@request(day))))
}

pub fn Family.give_up(self, day: Int) { @parent.send(Server.absences.give_up(@id, march(day))) }

pub fn Family.take_back(self, day: Int) { @parent.send(Server.absences.take_back(@id, march(day))) }

pub fn Family.give_up_range(self, first: Int, last: Int) -> List<Date> {
  @parent.send(Server.absences.give_up_range(@id, march(first), march(last)))
}

pub fn Family.take_back_range(self, first: Int, last: Int) -> absences.TakenBack {
  @parent.send(Server.absences.take_back_range(@id, march(first), march(last)))
}

pub fn Family.day(self, day: Int) -> calendar.Day {
  shown = @parent.send(Server.calendar.of_child(@id, none)).shown
  shown.first_where(it => it.date == march(day)) else panic("that day isn't shown")
}

pub fn Family.request(self, day: Int) -> requests.OwnRequest {
  @day(day).request else panic("they haven't asked for that day")
}

// The text of each mail that has gone to this parent, once there has been time to send it.
pub fn mails(since: Checkpoint, name: Str) -> List<Text> {
  wait(1m)
  since.outgoing_calls("MAIL {name}@example.com").map(mail => mail.body)
}

// ## What a director does and sees

pub fn Site.waiting(self) -> List<desk.Waiting> { @director.send(Server.desk.waiting(@id)) }

pub fn Site.seen(self, family: Family, day: Int) -> Seen<Asked> {
  asked_at = family.request(day).asked_at
  Seen.of(Asked { child_id: family.id, day: march(day), room_id: @room_id, asked_at })
}

pub fn Site.grant(self, family: Family, day: Int, may_add_teacher: Bool = false) {
  teachers: Int? = if may_add_teacher { @teachers(day) + 1 } else { none }
  _ = @director.send(Server.answers.grant(@seen(family, day), teachers))
}

pub fn Site.decline(self, family: Family, day: Int, reply: Str = "") {
  @director.send(Server.answers.decline(@seen(family, day), reply))
}

pub fn Site.cancel(self, family: Family, day: Int, reply: Str = "") {
  @director.send(Server.answers.cancel(@seen(family, day), reply))
}

pub fn Site.close(self, day: Int) {
  @director.send(Server.closures.close(@id, march(day), "Training"))
}

pub fn Site.reopen(self, day: Int) { @director.send(Server.closures.reopen(@id, march(day))) }

pub fn Site.set_teachers(self, day: Int, count: UsualTeachers) {
  @director.send(Server.roll.set_teachers(@room_id, march(day), Seen.of(@teachers(day)), count))
}

pub fn Site.roll(self, day: Int) -> roll.Roll {
  @director.send(Server.roll.of_room(@room_id, march(day)))
}

pub fn Site.count(self, day: Int) -> Int { @roll(day).cell.occupancy.children }

pub fn Site.teachers(self, day: Int) -> Int { @roll(day).cell.occupancy.teachers }
