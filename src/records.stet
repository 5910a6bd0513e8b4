// The rows that the server saves. A form shows the message that follows each `where`.
import time
import tzdata
import server/store { Index }
import ../share/occupancy { Ratio, RoomSize }
import ../share/teachers { Teachers }

pub type Name = Text
  where not it.is_blank() and it.char_count() <= 100, "Enter a name of up to 100 characters."

pub type Phone = Text where it.char_count() <= 30, "Enter a number of up to 30 characters."

// ## Accounts

// `email` is in lower case, and its owner has shown that it's theirs.
pub data Account { name: Name, email: Text }

pub fn Account.new(name: Name, email: Str) -> Account {
  Account { name, email: email.lower_ascii() }
}

// ## Centers

// `zone` is a time zone's name, such as America/Chicago.
pub data Center { name: Name, phone: Phone, zone: Text, director_id: Text? }

// A day is over when it's over at the center, wherever the server or the parent may be.
pub fn Center.today(self, now: Moment) -> time.Date {
  tzdata.load(@zone)?.to_local(now).date else panic("a center's zone is checked before it's saved")
}

// ## Rooms

pub type Months = Int where 0 <= it <= 156, "Enter an age from 0 to 156 months."

// A room is for children who have reached `from_months`, and haven't yet reached `until_months`.
pub data RoomDetails {
  name: Name,
  from_months: Months,
  until_months: Months,
  per_teacher: Ratio,
  max_size: RoomSize,
  teachers: Teachers,
}

pub data Room { center_id: Text, details: RoomDetails }
pub data RoomIndexes { center: Index<Text> }

pub RoomIndexes is store.Indexes<Text, Room> {
  fn add_keys(edit self, _id: Text, room: Room) { @center.add(room.center_id) }
}
