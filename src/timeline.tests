import email { Email }
import test_tabs { BrowserTab, css }
import server/scenarios { wait }
import ../share/days { Weekday, march }
import ./account { signed_in }
import ./fixtures { Maple, open_site, room_for_two }
import ./main { play }
import ./page_steps { add_change, captions, open_editor }

fn shown(tab: BrowserTab) -> List<Text> { tab.texts(css(".timeline li")) }

test "a director enters dates while enrolling, and then alters and removes them"
    with scenarios, test_tabs {
  play(() => {
    tab = Maple().ones.open("children")
    tab.click("Enroll a child")
    tab.type("Name", "Dot")
    tab.type("Date of birth", "2025-03-02")
    tab.click("Mon")
    tab.type("First day (optional)", "2027-03-08")
    tab.type("Last day (optional)", "2027-03-05")
    add_change(tab, "2028-01-03", "Twos", [:tuesday])
    add_change(tab, "2027-03-15", "Ones", [:monday])
    tab.click("Save")
    expect tab.is_visible("The last day can't be before the first.")
    tab.type("Last day (optional)", "2027-12-31")
    tab.click("Save")
    expect tab.is_visible("The change on Mon, Jan 3, 2028 is outside their first and last days.")
    tab.type("Last day (optional)", "2028-06-30")
    tab.click("Save")
    expect shown(tab) == [
      "First day: Mon, Mar 8, 2027",
      "From Mon, Mar 15, 2027: Ones (Tue)",
      "From Mon, Jan 3, 2028: Twos (Mon, Tue)",
      "Last day: Fri, Jun 30, 2028",
    ]

    open_editor(tab, "Dot")
    tab.click("Remove change 1")
    tab.type("From", "2027-09-06")
    for label in ["First day (optional)", "Last day (optional)"] { tab.type(label, "") }
    tab.click("Save")
    expect shown(tab) == ["From Mon, Sep 6, 2027: Twos (Mon, Tue)"]
  })
}

test "the list and the calendar show what's still to come, and mark a child who has left"
    with scenarios, test_tabs {
  play(() => {
    Maple { ones, twos, .. } = Maple()
    ben = twos.family("Ben", Weekday.all)
    twos.change(ben, child => {
      (child.first_day, child.last_day) = (march(2), march(15))
      child.changes = [ones.from(15, [:monday])]
    })

    lines: List<Text> = [
      "First day: Tue, Mar 2, 2027",
      "From Mon, Mar 15, 2027: Ones (Mon)",
      "Last day: Mon, Mar 15, 2027",
    ]

    // These are March 1, 2, 15 and 16.
    for (days_later, passed, has_left) in [
      (0, 0, false), (1, 1, false), (13, 2, false), (1, 2, true),
    ] {
      wait(days_later * 24h)
      for tab in [twos.open("children"), ben.parent.open_tab("/children/{ben.id}")] {
        expect shown(tab) == lines[passed..] and tab.is_visible("Left") == has_left
        tab.close()
      }
    }

    tab = ben.parent.open_tab("/children/{ben.id}")
    expect tab.is_visible("Ones at Maple · Mon") and captions(tab, [16]) == ["Not enrolled"]
  })
}

// Nothing in the list scrolls sideways or spills out of its cell, and the child's menu is in view.
fn expect_list_to_fit(tab: BrowserTab, name: Str) {
  expect not tab.overflows_horizontally(css("html, main, :has(> table), tbody tr > *"))
  menu = tab.bounding_box("Change {name}")
  expect menu.x + menu.width <= 1200.0
}

test "the sample's list of children fits a window 1200 pixels wide, with a child's dates"
    with scenarios, test_tabs {
  play(() => {
    tab = signed_in("admin").open_tab("/")
    tab.resize(1200, 800)
    tab.click("Load a sample chain")
    tab.click("Children")
    open_editor(tab, "Chloe Patel")
    tab.type("Last day (optional)", "2027-03-24")
    add_change(tab, "2027-03-08", "Otters", [:monday])
    tab.click("Save")
    expect shown(tab)
      == ["From Mon, Mar 8, 2027: Otters (Mon, Wed, Fri)", "Last day: Wed, Mar 24, 2027"]
    expect tab.is_visible("Chloe Patel")
    expect_list_to_fit(tab, "Chloe Patel")
  })
}

test "the list still fits with the longest names and two long addresses" with scenarios, test_tabs {
  play(() => {
    name = "W".repeat(100)
    maple = open_site("Maple", room: room_for_two(name))
    maple.change(maple.family("Ava", [:monday, :tuesday, :wednesday, :thursday]), child => {
      child.name = name
      child.parent_email = Email.read("{"w".repeat(60)}@example.com")
      child.second_email = Email.read("{"m".repeat(60)}@example.com")
      child.changes = [maple.from(8, [:friday])]
    })

    tab = maple.open("children")
    tab.resize(1200, 800)
    expect_list_to_fit(tab, name)
  })
}
