// The steps that scenes in several files take on a page.
import test_tabs { BrowserTab, css }
import ../share/days { Weekday }

// Has the test run in Chromium, by asking something that the simulated browser can't answer.
pub fn in_chromium(take tab: BrowserTab) -> BrowserTab {
  _ = tab.bounding_box(css("main"))
  tab
}

// ## A child's calendar

// What a child's calendar says on these days of March.
pub fn captions(tab: BrowserTab, wanted: [Int]) -> List<Text> {
  (dates, shown) = (tab.texts(css(".day .date")), tab.texts(css(".day .caption")))
  wanted.map(day => shown[dates.find("Mar {day}") else panic("that day isn't shown")])
}

pub const give_up_button = "Give up these days"
pub const take_back_button = "Take these days back"

// Opens "Several days" and types its dates, which are like "03-08".
pub fn fill_in_range(tab: BrowserTab, first: Str, last: Str) {
  tab.click("Several days")
  tab.type("First date", "2027-{first}")
  tab.type("Last date", "2027-{last}")
}

pub fn send_range(tab: BrowserTab, button: Str, first: Str, last: Str) {
  fill_in_range(tab, first, last)
  tab.click(button)
}

// ## The list of children

pub fn open_editor(tab: BrowserTab, name: Str) {
  tab.click("Change {name}")
  tab.click("Edit")
}

// Adds a planned change to the form, and toggles these weekdays in it.
pub fn add_change(tab: BrowserTab, date: Str, room: Str, toggled: [Weekday]) {
  tab.click("Plan a change")
  row = "[aria-label='Planned change {tab.count(css(".planned-change"))}']"
  tab.type(css("{row} [type=date]"), date)
  tab.type(css("{row} select"), room)
  for weekday in toggled { tab.click(css("{row} [value={weekday.name}]")) }
}
