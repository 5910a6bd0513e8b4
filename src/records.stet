// The rows that the server saves. A form shows the message that follows each `where`.
import time
import tzdata

pub type Name = Text
  where not it.is_blank() and it.char_count() <= 100, "Enter a name of up to 100 characters."

pub type Phone = Text where it.char_count() <= 30, "Enter a number of up to 30 characters."

// ## Accounts

// `email` is in lower case, and its owner has shown that it's theirs.
pub data Account { name: Name, email: Text }

pub fn Account.new(name: Name, email: Str) -> Account {
  Account { name, email: email.lower_ascii() }
}

// ## Centers

// `zone` is a time zone's name, such as America/Chicago.
pub data Center { name: Name, phone: Phone, zone: Text, director_id: Text? }

// A day is over when it's over at the center, wherever the server or the parent may be.
pub fn Center.today(self, now: Moment) -> time.Date {
  tzdata.load(@zone)?.to_local(now).date else panic("a center's zone is checked before it's saved")
}
