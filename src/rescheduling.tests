import calls { Edit }
import tasks
import test_tabs { BrowserTab, css }
import server/scenarios { checkpoint, wait }
import ../share/days { march }
import ./absences
import ./children
import ./fixtures { Maple, mails, open_site, toddler }
import ./requests
import ./main { play }
import ./page_steps { add_change, in_chromium, open_editor }

// Ticks or clears one of the child's regular days, and presses Save.
fn toggle(tab: BrowserTab, name: Str, weekday: Str) {
  open_editor(tab, name)
  tab.click(weekday)
  tab.click("Save")
}

fn question(tab: BrowserTab) -> Text { tab.texts(css("[role=alertdialog]")).join("") }

test "a new regular day only ends requests once the director says yes, and the family is mailed"
    with scenarios, test_tabs {
  play(() => {
    maple = open_site("Maple")
    cal = maple.family("Cal", [:monday])
    for day in [9, 16] { cal.ask(day) }
    maple.grant(cal, 9)
    wait(1m)
    (tab, since) = (maple.open("children"), checkpoint())
    toggle(tab, "Cal", "Tue")
    expect (cal.day(9).kind, cal.day(16).kind) == (:granted, :waiting)
    expect question(tab).contains("ends their requests for Tue, Mar 9; Tue, Mar 16.")
    tab.click("Go back")
    expect (cal.day(9).kind, cal.day(16).kind, cal.day(23).kind) == (:granted, :waiting, :at_home)
    expect mails(since, "cal").is_empty()

    tab.click("Save")
    tab.click("Yes, change their days")
    expect tab.is_visible("Mon, Tue")
    expect (cal.request(9).status, cal.request(16).status) == (:withdrawn, :withdrawn)
    [first] = mails(since, "cal") else panic("one mail should have gone")
    expect first.contains("regular days at Maple were changed to: Monday, Tuesday.")
    expect first.contains("Tue, Mar 9; Tue, Mar 16") and not first.contains("Cal")

    toggle(tab, "Cal", "Tue")
    expect question(tab) == "" and cal.day(9).kind is :at_home
    [_, second] = mails(since, "cal") else panic("one more mail should have gone")
    expect second.contains("regular days at Maple were changed to: Monday.")
    expect not second.contains("Tue")
  })
}

test "a director is asked again if another day is given up before they say yes"
    with scenarios, test_tabs {
  play(() => {
    maple = open_site("Maple")
    ava = maple.family("Ava", [:monday, :tuesday])
    ava.give_up(15)
    (tab, since) = (maple.open("children"), checkpoint())
    toggle(tab, "Ava", "Mon")
    expect ava.day(15).kind is :given_up
    expect question(tab).contains("forgets that they gave up Mon, Mar 15.")
    ava.give_up(22)
    tab.click("Yes, change their days")
    expect (ava.day(15).kind, ava.day(22).kind) == (:given_up, :given_up)
    expect question(tab).contains("forgets that they gave up Mon, Mar 15; Mon, Mar 22.")
    tab.click("Yes, change their days")
    expect (ava.day(15).kind, ava.day(22).kind) == (:at_home, :at_home)
    [mail] = mails(since, "ava") else panic("one mail should have gone")
    expect mail.contains("changed to: Tuesday.") and mail.contains("Mon, Mar 15; Mon, Mar 22")

    open_editor(tab, "Ava")
    tab.type("Name", "Avah")
    tab.click("Save")
    expect tab.is_visible("Avah") and question(tab) == "" and mails(since, "ava").size == 1
  })
}

test "a change races a family's own plan for another date, and exactly one is saved"
    with scenarios {
  play(() => {
    maple = open_site("Maple")
    (ava, is_asking) = (maple.family("Ava", [:monday]), each(true, false))
    ava.give_up(15)
    change =
      Edit.of(toddler("Ava", maple.room_id, [:monday]), toddler("Ava", maple.room_id, [:tuesday]))
    simulate(only: [], () => {
      replies = tasks.map_index(2, i => match (i, is_asking) {
        (0, _) => maple.director.post_call(Server.children.update(ava.id, change, [march(15)]))
        (_, true) => ava.parent.post_call(Server.requests.ask(ava.id, march(23), ""))
        (_, false) => ava.parent.post_call(Server.absences.give_up(ava.id, march(22)))
      })

      expect replies.count(reply => reply.status() == 200) == 1
    })
  })
}

test "a last day only undoes later dates once the director says yes, and clearing it restores none"
    with scenarios, test_tabs {
  play(() => {
    Maple { ones, river, .. } = Maple()
    dot = ones.family("Dot", [:monday])
    for day in [8, 22] { dot.give_up(day) }
    dot.ask(9)
    ones.grant(dot, 9)
    dot.ask_at(river, 16)
    river.grant(dot, 16)
    wait(1m)
    (tab, since, before) =
      (ones.open("children"), checkpoint(), [8, 9, 16, 22].map(day => dot.day(day)))
    open_editor(tab, "Dot")
    tab.type("Last day (optional)", "2027-03-12")
    tab.click("Save")
    expect question(tab)
      .contains("ends their requests for Tue, Mar 16, and forgets that they gave up Mon, Mar 22.")
    tab.click("Go back")
    expect [8, 9, 16, 22].map(day => dot.day(day)) == before and river.count(16) == 1
    expect ones.listed(dot).details.last_day is none and mails(since, "dot").is_empty()

    tab.click("Save")
    tab.click("Yes, change their days")
    expect river.count(16) == 0 and [8, 9].map(day => dot.day(day)) == before[..2]
    [mail] = mails(since, "dot") else panic("one mail should have gone")
    expect mail.contains("Last day: Fri, Mar 12, 2027") and not mail.contains("Dot")
    expect mail.contains("extra days: Tue, Mar 16.") and mail.contains("given up: Mon, Mar 22.")

    open_editor(tab, "Dot")
    tab.type("Last day (optional)", "")
    tab.click("Save")
    expect question(tab) == "" and (dot.day(22).kind, dot.day(16).kind) == (:regular, :at_home)
  })
}

test "a last day that's confirmed is saved, and isn't said not to be" with scenarios, test_tabs {
  play(() => {
    Maple { twos, ava, .. } = Maple()
    _ = ava.give_up_range(10, 12)
    tab = in_chromium(twos.open("children"))
    open_editor(tab, "Ava")
    tab.type("Last day (optional)", "2027-03-11")
    tab.click("Save")
    tab.click("Go back")
    expect tab.value("Last day (optional)") == "2027-03-11"
    expect twos.listed(ava).details.last_day is none and ava.day(12).kind is :given_up

    tab.click("Save")
    tab.click("Yes, change their days")
    expect tab.texts(css(".timeline li")) == ["Last day: Thu, Mar 11, 2027"]
    expect tab.texts(css("dialog, #notices")) == []
  })
}

test "Escape closes the question and not its form, and saves nothing" with scenarios, test_tabs {
  play(() => {
    Maple { twos, ava, .. } = Maple()
    ava.give_up(12)
    tab = in_chromium(twos.open("children"))
    open_editor(tab, "Ava")
    tab.type("Last day (optional)", "2027-03-11")
    tab.click("Save")
    expect question(tab).contains("forgets that they gave up Fri, Mar 12.")
    tab.press("escape")
    expect question(tab) == "" and tab.value("Last day (optional)") == "2027-03-11"

    tab.click("Save")
    expect question(tab).contains("forgets that they gave up Fri, Mar 12.")
    expect twos.listed(ava).details.last_day is none and ava.day(12).kind is :given_up
  })
}

test "the director is asked about a planned change that ends a request, and not one that moves it"
    with scenarios, test_tabs {
  play(() => {
    Maple { ones, .. } = Maple()
    dot = ones.family("Dot", [:monday])
    for day in [9, 16, 23] { dot.ask(day) }
    tab = ones.open("children")
    open_editor(tab, "Dot")
    add_change(tab, "2027-03-15", "Twos", [])
    tab.click("Save")
    expect question(tab) == "" and dot.request(16).room == "Twos"

    open_editor(tab, "Dot")
    add_change(tab, "2027-03-22", "Twos", [:tuesday])
    tab.click("Save")
    expect question(tab).contains("ends their requests for Tue, Mar 23.")
    tab.click("Yes, change their days")
    expect [9, 16, 23].map(day => dot.day(day).kind) == [:waiting, :waiting, :regular]
  })
}
