import test_tabs { css }
import server/scenarios { wait }
import ../share/days { Weekday, march }
import ./fixtures { Family, Maple, Site, full_on_tuesdays, with_full_twos }
import ./main { play }
import ./page_steps { add_change, open_editor }

test "the desk warns of each day on which the regulars are too many" with scenarios, test_tabs {
  play(() => {
    (maple, ava) = full_on_tuesdays()
    _ = maple.enroll("Cal", [:tuesday])
    ava.give_up(9)
    expect maple.open("requests").texts(css(".alert"))
      == ["Ducklings is over its limits on Mar 2, Mar 16, Mar 23."]
  })
}

test "a warning names four dates, and counts the rest" with scenarios, test_tabs {
  play(() => {
    twos = with_full_twos().0.twos
    _ = twos.enroll("Eli", [:monday, :tuesday])
    expect twos.open("requests").texts(css(".alert"))
      == ["Twos is over its limits on Mar 1, Mar 2, Mar 8, Mar 9 and 4 more."]
  })
}

test "the desk says when an added teacher is no longer needed" with scenarios, test_tabs {
  play(() => {
    (maple, _) = full_on_tuesdays()
    cal = maple.family("Cal")
    for day in [2, 9, 16] {
      cal.ask(day)
      maple.grant(cal, day, may_add_teacher: true)
    }

    for day in [9, 16] { cal.withdraw(day) }
    maple.family("Dot").ask(16)
    expect maple.open("requests").texts(css(".alert"))
      == ["Ducklings has an added teacher whom it doesn't need on Mar 9."]
  })
}

test "after a save, the director is told of a day that's over, beyond the desk's four weeks"
    with scenarios, test_tabs {
  play(() => {
    Maple { ones, twos, .. } = Maple()
    _ = twos.enroll("Ben", Weekday.all)
    _ = ones.enroll("Dot")
    tab = ones.open("children")
    open_editor(tab, "Dot")
    tab.click("Save")
    expect not tab.screen().contains("over its limits")

    open_editor(tab, "Dot")
    add_change(tab, "2027-05-03", "Twos", [:tuesday])
    tab.click("Save")
    wait(1m)
    expect tab.is_visible("From Mon, May 3, 2027: Twos (Tue)")
    expect tab.is_visible("Saved, but Twos is over its limits on Tue, May 4.")
    expect ones.director.send(Server.warnings.list(ones.id)).is_empty()

    tab.click("Enroll a child")
    tab.type("Name", "Eli")
    tab.type("Date of birth", "2025-03-02")
    tab.type("Their room", "Twos")
    tab.click("Fri")
    tab.click("Save")
    expect tab.is_visible("Saved, but Twos is over its limits on Fri, Mar 5.")
  })
}

test "the first day that's over is an open one within 26 weeks, on which that child is expected"
    with scenarios {
  play(() => {
    Maple { twos, cal, .. } = Maple()
    _ = twos.enroll("Ben", Weekday.all)
    dot = twos.family("Dot", [:monday, :tuesday])
    expect first_day_over(twos, dot) == march(1) and first_day_over(twos, cal) is none
    dot.give_up(1)
    twos.close(2)
    _ = twos.enroll("Eli", [:monday])
    expect first_day_over(twos, dot) == march(8)

    last = Date { year: 2027, month: 8, day: 30 }
    twos.change(dot, child => { child.first_day = last }, confirmed: [1])
    expect first_day_over(twos, dot) == last
    twos.change(dot, child => { child.first_day = days.plus(last, 1) })
    expect first_day_over(twos, dot) is none
    expect dot.parent.send(Server.warnings.first_overfilled(dot.id)) fails e
      and e.kind is :not_found
  })
}

fn first_day_over(site: Site, family: Family) -> Date? {
  site.director.send(Server.warnings.first_overfilled(family.id))?.day
}
