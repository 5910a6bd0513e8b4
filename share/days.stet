// The days on which the centers open, and the words for dates and ages. The server's refusals and
// mail use the same words as the page.
import time { Date }

pub table Weekday | short: Str | long: Str {
  monday          | "Mon"      | "Monday"
  tuesday         | "Tue"      | "Tuesday"
  wednesday       | "Wed"      | "Wednesday"
  thursday        | "Thu"      | "Thursday"
  friday          | "Fri"      | "Friday"
}

// How far ahead a day can be planned.
pub const weeks_ahead = 26

// How far back a director's history goes.
pub const history_days = 90

// Returns none on a weekend.
pub fn weekday(day: Date) -> Weekday? { Weekday.all.get(day.weekday() - 1) }

pub fn plus(day: Date, count: Int) -> Date {
  day.plus_days(count) else panic("only dates near today are counted from")
}

pub fn last_to_plan(today: Date) -> Date { plus(today, weeks_ahead * 7) }

// Some whole weeks, from Monday to Friday. `earlier` and `later` are where the spans on either side
// begin, if they have days that can be planned.
pub data Span { dates: List<Date>, earlier: Date?, later: Date? }

// Begins with the week that `wanted` is in, or the nearest one that can be planned. On a weekend,
// the first of those is the coming week.
pub fn Span.new(today: Date, wanted: Date?, weeks: Int) -> Span {
  (first, last) = (plus(today, 2).monday(), last_to_plan(today))
  monday = min(max(wanted else first, first), last).monday()
  next = plus(monday, weeks * 7)
  Span {
    dates: monday.through(plus(next, -1)).filter(day => weekday(day) is not none),
    earlier: if monday > first { max(first, plus(monday, -weeks * 7)) } else { none },
    later: if next <= last { next } else { none },
  }
}

// Such as "Mar 9".
pub fn month_and_day(day: Date) -> Text {
  "{time.month_names[day.month - 1].first_bytes(3)} {day.day}"
}

// Such as "Tue, Mar 9".
pub fn label(day: Date) -> Text {
  name = weekday(day) else return month_and_day(day)
  "{name.short}, {month_and_day(day)}"
}

// Such as "Tue, Mar 9, 2027", for a date that may be years away.
pub fn full_label(day: Date) -> Text { "{label(day)}, {day.year}" }

// Such as "Tue, Mar 9; Tue, Mar 16".
pub fn labels(dates: [Date]) -> Text { dates.map(label).join("; ") }

// Such as "18 mo", "2 yr" or "2 yr 6 mo".
pub fn age(months: Int) -> Text {
  if months < 24 { return "{months} mo" }
  if months % 12 == 0 { "{months / 12} yr" } else { "{months / 12} yr {months % 12} mo" }
}

// Such as "Mon, Wed", in the week's order.
pub fn schedule(chosen: [Weekday]) -> Text {
  names = Weekday.all.filter(day => chosen.has(day)).map(day => Text(day.short))
  match names.size {
    0 => "No regular days"
    5 => "Every weekday"
    else => names.join(", ")
  }
}
