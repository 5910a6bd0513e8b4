// The rows that the server saves. A form shows the message that follows each `where`.
import email { Email }
import time { Date }
import tzdata
import server/store { Index }
import ../share/days { Weekday }
import ../share/occupancy { Ratio, RoomSize, UsualTeachers }
import ../share/status { Status }
import ../share/teachers { Teachers }

pub type Name = Text
  where not it.is_blank() and it.char_count() <= 100, "Enter a name of up to 100 characters."

pub type Phone = Text where it.char_count() <= 30, "Enter a number of up to 30 characters."

// ## Accounts

// `email` is in lower case, and its owner has shown that it's theirs.
pub data Account { name: Name, email: Text }

pub fn Account.new(name: Name, address: Str) -> Account {
  Account { name, email: address.lower_ascii() }
}

pub data AccountIndexes { email: Index<Text> }

pub AccountIndexes is store.Indexes<Text, Account> {
  fn add_keys(edit self, _id: Text, account: Account) { @email.add(account.email) }
}

// ## Centers

// `zone` is a time zone's name, such as America/Chicago.
pub data Center {
  name: Name,
  phone: Phone,
  zone: Text,
  director_id: Text?,
  is_sample: Bool = false,
}

// A day is over when it's over at the center, wherever the server or the parent may be.
pub fn Center.today(self, now: Moment) -> Date {
  tzdata.load(@zone)?.to_local(now).date else panic("a center's zone is checked before it's saved")
}

// ## Rooms

pub type Months = Int where 0 <= it <= 156, "Enter an age from 0 to 156 months."

// A room is for children who have reached `from_months`, and haven't yet reached `until_months`.
pub data RoomDetails {
  name: Name,
  from_months: Months,
  until_months: Months,
  per_teacher: Ratio,
  max_size: RoomSize,
  teachers: Teachers,
}

pub data Room { center_id: Text, details: RoomDetails }

pub fn Room.suits_age(self, months: Int) -> Bool {
  @details.from_months <= months < @details.until_months
}

pub fn Room.usual_teachers(self, day: Date) -> UsualTeachers {
  if days.weekday(day) is some(weekday) { @details.teachers.on(weekday) } else { 0 }
}

pub data RoomIndexes { center: Index<Text> }

pub RoomIndexes is store.Indexes<Text, Room> {
  fn add_keys(edit self, _id: Text, room: Room) { @center.add(room.center_id) }
}

// ## Children

// A room and regular days, which hold from a date until the next change.
pub data PlannedChange { from: Date, room_id: Text, weekdays: List<Weekday> }

pub type Changes = List<PlannedChange> where is_in_order(it)

fn is_in_order(changes: [PlannedChange]) -> Bool {
  every i in 1..changes.size { changes[i - 1].from < changes[i].from }
}

// A child's place at a center. Whoever has an account with one of these addresses is their parent.
// The first and last days are both included.
//
// Nothing is saved when a change's date comes, so `room_id` and `weekdays` may be out of date. Read
// them through `room_on`, `attends` or `as_of`. All of a child's rooms are at one center, which
// `State.home` finds.
pub data Child {
  room_id: Text,
  weekdays: List<Weekday>,
  parent_email: Email?,
  second_email: Email?,
  first_day: Date? = none,
  last_day: Date? = none,
  changes: Changes = [],
}

pub fn Child.is_enrolled_on(self, day: Date) -> Bool {
  (@first_day else day) <= day <= (@last_day else day)
}

fn Child.change_on(self, day: Date) -> read PlannedChange? {
  @changes.last_where(change => change.from <= day)
}

pub fn Child.room_on(self, day: Date) -> Str {
  if @change_on(day) is some(change) { change.room_id } else { @room_id }
}

fn Child.weekdays_on(self, day: Date) -> [Weekday] {
  if @change_on(day) is some(change) { change.weekdays } else { @weekdays }
}

pub fn Child.attends(self, day: Date) -> Bool {
  @is_enrolled_on(day) and days.weekday(day) is some(weekday) and @weekdays_on(day).has(weekday)
}

// The same enrollment, with today's room and days as the present ones, and only later changes.
pub fn Child.as_of(self, today: Date) -> Child {
  Child {
    ..self,
    room_id: @room_on(today),
    weekdays: @weekdays_on(today),
    changes: @changes.filter(change => change.from > today),
  }
}

pub proof fn arrival_changes_no_coming_day(child: Child, today: Date, day: Date) {
  require day >= today
  claim if child.as_of(today) returns present {
    present.room_on(day) == child.room_on(day) and present.attends(day) == child.attends(day)
  }

  // The day's change is either still to come, or is the one that has become the present.
  spec later = child.changes.filter(change => change.from > today)
  prove every i in 0..child.changes.size {
    every j in 0..i { child.changes[j].from < child.changes[i].from }
  }

  prove every change in child.changes { later.has(change) == (change.from > today) }
  prove if child.change_on(day) is some(change) and change.from > today {
    later.last_where(it => it.from <= day) == change
  } else {
    later.last_where(it => it.from <= day) is none
      and child.change_on(day) == child.change_on(today)
  }
}

pub spec fn Child.names_room(self, id: Str) -> Bool {
  @room_id == id or any change in @changes { change.room_id == id }
}

// Each room that the row names, once.
pub fn Child.room_ids(self) -> List<Text> {
  claim every id: Text { result.has(id) == @names_room(id) }

  var found: List<Text> = [@room_id]
  for change in @changes {
    if not found.has(change.room_id) { found.push(change.room_id) }
  }

  found
}

pub fn Child.has_parent(self, account: Account) -> Bool { @emails().has(account.email) }

pub fn Child.emails(self) -> List<Text> {
  [@parent_email, @second_email].filter_map(it => it.map(address => "{address}"))
}

// `room` finds each child once, and `any_room` finds them by every room that they may be in.
pub data ChildIndexes { room: Index<Text>, any_room: Index<Text>, parent: Index<Text> }

pub ChildIndexes is store.Indexes<Text, Child> {
  fn add_keys(edit self, _id: Text, child: Child) {
    claim every id: Text {
      @room.has(id) == ((old @room).has(id) or id == child.room_id)
    }

    claim every id: Text {
      @any_room.has(id) == ((old @any_room).has(id) or child.names_room(id))
    }

    claim every address: Text {
      @parent.has(address) == ((old @parent).has(address) or child.emails().has(address))
    }

    @room.add(child.room_id)
    for id in child.room_ids() { @any_room.add(id) }
    if child.parent_email is some(address) { @parent.add("{address}") }
    if child.second_email is some(address) { @parent.add("{address}") }
  }
}

// Who a child is. This is kept apart from their place, so that counting a room never reads it.
pub data Profile { name: Name, born: Date }

// ## Days

// Each of these is an id and a date.
pub type CenterDay = (Text, Date)
pub type ChildDay = (Text, Date)
pub type RoomDay = (Text, Date)

pub type ClosureReason = Text
  where not it.is_blank() and it.char_count() <= 40, "Enter a reason of up to 40 characters."

// A regular day that has been given up.
pub data Absence { reported_at: Moment }

// How many more teachers than usual a room has on one day. It's negative if some are out.
pub type ExtraTeachers = Int where -60 <= it <= 60

// A request for an extra day. Tickets go up in the order that requests were made.
pub data Request { room_id: Text, status: Status, ticket: Int, asked_at: Moment }

pub data RequestIndexes { room: Index<RoomDay>, waiting: Index<RoomDay>, granted: Index<RoomDay> }

pub RequestIndexes is store.Indexes<ChildDay, Request> {
  fn add_keys(edit self, key: ChildDay, request: Request) {
    @room.add((request.room_id, key.1))
    if request.status is :waiting { @waiting.add((request.room_id, key.1)) }
    if request.status is :granted { @granted.add((request.room_id, key.1)) }
  }
}

pub type Note = Text where it.char_count() <= 300, "Keep the note to 300 characters."

// What each side has written about a request.
pub data Notes { from_parent: Note = "", from_center: Note = "" }
