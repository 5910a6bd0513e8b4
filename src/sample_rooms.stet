// The sample's rooms, children and requests. Next week has each kind of answer in it.
import email { Email }
import time { Date }
import server/backend { Tx }
import server/private_rows { Private }
import ../share/days { Weekday }
import ../share/status { Status }
import ../share/teachers { Teachers }
import ./attendance
import ./records { Absence, Child, Notes, Profile, Request, Room, RoomDetails }
import ./state { State }

table Group | title: Str  | from_months: Int | until_months: Int | per_teacher: Int | max_size: Int {
  infants   | "Ducklings" | 3                | 18                | 4                | 8
  toddlers  | "Otters"    | 18               | 36                | 5                | 14
  preschool | "Foxes"     | 36               | 66                | 8                | 20
}

// The free places on each weekday. Each center's week is this one, shifted by two days.
const free_places = [1, 0, 0, 0, 2]

// So many of a room's children take turns at its last places, and the rest come every day.
const part_timers = 5

// `away` is how many regulars give up the day.
table Story | group: Group | slot: Int | away: Int | status: Status | note: Str {
  swap      | :toddlers    | 1         | 1         | :waiting       | "My shift was moved at the last minute."
  trip      | :preschool   | 2         | 0         | :waiting       | "We're both traveling for work."
  visit     | :infants     | 3         | 0         | :waiting       | "Grandma is away that day."
  second    | :toddlers    | 1         | 0         | :waiting       | ""
  easy      | :preschool   | 4         | 0         | :waiting       | ""
  settled   | :infants     | 1         | 1         | :granted       | "Jury duty."
  quiet     | :toddlers    | 4         | 1         | :granted       | ""
  missed    | :preschool   | 3         | 0         | :declined      | ""
}

const first_names = """
  Amara Ben Chloe Dev Elena Finn Grace Hugo Isla Jonah Kira Leo Maya Noor Oscar Priya Quinn Rosa
  Sam Tessa Umar Vera Wyatt Ximena Yusuf Zoe Arlo Bea Cyrus Dalia Emil
  """

const last_names = """
  Okafor Lindqvist Patel Nguyen Alvarez Brennan Cohen Duarte Eze Fischer Haddad Ito Jensen Kowalski
  Laurent Moreno Novak Osei Park Rossi Sato Tran Walsh
  """

pub fn add(edit db: State, edit tx: Tx, center_id: Str, center_number: Int, admin_email: Email?) {
  (today, shift) = (db.center(center_id).today(tx.now), center_number * 2)
  var room_ids = List<Text>()
  for group in Group.all {
    room_id = tx.new_id()
    db.rooms.insert(room_id, Room { center_id, details: room_details(group) })
    for position in 0..group.per_teacher * 2 + 2 {
      months = group.from_months + 1 + position * 5 % (group.until_months - group.from_months - 3)
      born = today.plus_months(-months) else panic("that's only a few years ago")
      enroll(edit db, tx.new_id(), room_id, weekdays(position, shift), born)
    }

    room_ids.push(room_id)
  }

  for story in Story.all {
    day = days.plus(today.monday(), 7 + (story.slot + shift) % 5)
    asked_at = tx.now - 7h * (Story.all.size - Int(story))
    child_id = tell(edit db, story, room_ids[Int(story.group)], day, asked_at)
    if center_number == 0 and story is :visit {
      _ = db.children.update(child_id, child => { child.second_email = admin_email })
    }
  }
}

fn room_details(group: Group) -> RoomDetails {
  RoomDetails {
    name: group.title,
    from_months: group.from_months,
    until_months: group.until_months,
    per_teacher: group.per_teacher,
    max_size: group.max_size,
    teachers: Teachers.every_day(2),
  }
}

// The part-timers come first in the room, and share three places.
fn weekdays(position: Int, shift: Int) -> List<Weekday> {
  Weekday.all.filter(weekday => {
    slot = (Int(weekday) - shift).floor_mod(5)
    position >= part_timers or (position + slot * 2) % part_timers < 3 - free_places[slot]
  })
}

fn enroll(edit db: State, id: Str, room_id: Str, chosen: List<Weekday>, born: Date) {
  number = db.children.size()
  (first, last) = (pick(first_names, number), pick(last_names, number))
  parent_email = Email.read("{last}{number}@family.example")
  db.children.insert(id, Child { room_id, weekdays: chosen, parent_email, second_email: none })
  db.profiles.insert(id, Private(id, Profile { name: "{first} {last}", born }))
}

fn pick(names: Str, number: Int) -> Text {
  words = names.words().list()
  words[number % words.size]
}

// Saves the story's absences and its request, and returns the id of the child who asked.
fn tell(edit db: State, story: Story, room_id: Str, day: Date, asked_at: Moment) -> Text {
  enrolled = attendance.enrolled_ids(db, room_id)
  expected = enrolled.filter(id => attendance.is_expected(db, id, day))
  for id in expected.reversed()[..story.away] {
    db.absences.put((id, day), Absence { reported_at: asked_at })
  }

  child_id = enrolled.first_where(
    id => not expected.has(id) and not db.absences.has((id, day)) and not db.requests.has((id, day))
  ) else panic("at least two part-timers are at home on any day")
  db.requests.put((child_id, day), Request {
    room_id,
    status: story.status,
    ticket: db.next_ticket,
    asked_at,
  })

  db.notes.put((child_id, day), Private(child_id, Notes { from_parent: story.note }))
  db.next_ticket += 1
  child_id
}
