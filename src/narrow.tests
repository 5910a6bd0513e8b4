// The page and its dialogs fit from 360 pixels up, whatever a center's name.
import calls { Edit }
import test_tabs { BrowserTab, css }
import server/scenarios
import ./account { signed_in }
import ./fixtures { Maple, change_center, with_full_twos }
import ./main { play }
import ./sample

const long_name = "Little Sunshine Early Learning Center"

fn is_within(tab: BrowserTab, target: Str, width: Int) -> Bool {
  tab.bounding_boxes(target).all(box => box.x >= 0.0 and box.x + box.width <= F64(width))
}

test "an admin's screens fit a phone when the open center has a long name"
    with scenarios, test_tabs {
  set_time_limit(3m)
  play(() => {
    (admin, name) = (signed_in("admin"), each(Text(long_name), "W".repeat(100)))
    admin.send(Server.sample.load("UTC"))
    change_center("Maple Street", center => { center.name = name })
    tab = admin.open_tab("/")
    tab.resize(360, 640)
    for screen in ["Requests", "Week", "Rooms", "Children", "Centers", "People", "Chloe"] {
      tab.click(css("nav a", text: screen))
      expect tab.is_visible("Center: {name}") and not tab.overflows_horizontally(css("html"))
      expect is_within(tab, "Your account", 360) and is_within(tab, "Sign out", 360)
    }

    tab.click("Several days")
    for target in [
      "First date",
      "Last date",
      "Give up these days",
      "Take these days back",
      "Cancel",
    ] {
      box = tab.bounding_box(target)
      expect is_within(tab, target, 360) and box.y >= 0.0 and box.y + box.height <= 640.0
    }
  })
}

// These include the narrowest of each of the frame's forms.
const widths = [360, 480, 768, 769, 1024, 1280]

// At each width, nothing that's shown spills out of its box or is off the screen.
fn expect_to_fit(tab: BrowserTab) {
  for width in widths {
    tab.resize(width, 640)
    expect not tab.overflows_horizontally(
      css("html, main, dialog, .card, .day, .badge, .offer, .visitor, [role^=menu], #notices")
    )
    expect is_within(tab, css("header > *, .account > *, dialog, [role=menu], #notices"), width)
  }
}

// These are each as long as a name can be, and end in a letter that tells the centers apart.
fn longest_names(last: Str) -> List<Text> {
  ["W".repeat(99) + last, "Wide Words ".repeat(9) + last]
}

test "each screen and dialog that names a center fits, for each kind of user"
    with scenarios, test_tabs {
  set_time_limit(5m)
  play(() => {
    (admin, kind) = (signed_in("admin"), each(0, 1))
    (home, sister) = (longest_names("M")[kind], longest_names("R")[kind])
    (Maple { twos, river, cal, .. }, _) = with_full_twos()
    change_center("Maple", center => { center.name = home })
    change_center("River", center => { center.name = sister })

    // Cal waits at home on March 2, and at the sister center on the 3rd. He's granted the 4th
    // there.
    cal.ask(2)
    for day in [3, 4] { cal.ask_at(river, day) }
    river.grant(cal, 4)

    tab = cal.parent.open_tab("/")
    expect_to_fit(tab)
    for day in ["Tue, Mar 2", "Wed, Mar 3", "Thu, Mar 4", "Fri, Mar 5"] {
      tab.click(day)
      expect tab.has_text(css("dialog"), sister)
      expect_to_fit(tab)
      tab.click("Close")
    }

    tab.click("Several days")
    expect_to_fit(tab)

    for user in [river.director, admin] {
      desk = user.open_tab("/centers/{river.id}/requests")
      expect desk.is_visible("From {home}")
      expect_to_fit(desk)
      desk.click("Week")
      desk.click("Otters on Thu, Mar 4")
      expect desk.is_visible("From {home}")
      expect_to_fit(desk)
      desk.close()
    }

    desk = admin.open_tab("/centers/{twos.id}/requests")
    expect desk.has_text(css(".sister"), sister)
    expect_to_fit(desk)
    desk.visit("/centers/{river.id}/rooms")
    desk.click("Remove Otters")
    desk.click("Remove it")
    expect desk.has_text(css("#notices"), sister)
    expect_to_fit(desk)
    desk.click("Dismiss")
    desk.click("Centers")
    expect_to_fit(desk)
    desk.click("Edit {home}")
    expect_to_fit(desk)
  })
}

test "a center's name can be read in full when choosing one, or removing the sample"
    with scenarios, test_tabs {
  set_time_limit(3m)
  play(() => {
    (admin, name) = (signed_in("admin"), each(longest_names("M")))
    admin.send(Server.sample.load("UTC"))
    change_center("Maple Street", center => { center.name = name })
    tab = admin.open_tab("/centers")
    tab.click("Center: {name}")
    expect tab.texts(css("[role=menuitem]")) == [name, "Riverside", "Hilltop"]
    expect_to_fit(tab)
    tab.press("escape")
    tab.click("Remove the sample")
    expect tab.has_text(css("dialog"), name)
    expect_to_fit(tab)
  })
}
