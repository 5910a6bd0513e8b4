// March 1, 2027 is a Monday, and the day on which every scene starts.
pub fn march(day: Int) -> Date { Date.of(2027, 3, day) else panic("March has no such day") }

test "a weekend belongs to the coming week" {
  expect Span(march(each(1..=5)), none, 1).dates[0] == march(1)
  expect Span(march(each(6, 7)), none, 1).dates[0] == march(8)
  expect Span(march(1), none, 2).dates.map(date => Int(date.day))
    == [1, 2, 3, 4, 5, 8, 9, 10, 11, 12]
}

test "any date that's asked for leads to a week that can be planned" (wanted: Date) {
  monday = Span(march(3), wanted, 4).dates[0]
  expect weekday(monday) == :monday and march(1) <= monday <= last_to_plan(march(3))
}

test "dates, ages and schedules read as a person would write them" {
  expect label(march(9)) == "Tue, Mar 9"
  expect full_label(march(9)) == "Tue, Mar 9, 2027"
  expect [age(23), age(24), age(30)] == ["23 mo", "2 yr", "2 yr 6 mo"]
  expect schedule([:friday, :monday, :friday]) == "Mon, Fri"
}
