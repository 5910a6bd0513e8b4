// The page and its dialogs fit from 360 pixels up, whatever a center's name.
import calls { Edit }
import test_tabs { BrowserTab, css }
import server/scenarios { TestClient }
import ./account { signed_in }
import ./centers { Details }
import ./main { play }
import ./sample

const long_name = "Little Sunshine Early Learning Center"

fn rename(admin: TestClient, from: Str, to: Str) {
  center = admin.send(Server.centers.list()).first_where(it => it.details.name == from)
    else panic("there's no such center")
  _ = admin.send(Server.centers.update(center.id, Edit.of(center.details, Details {
    ..center.details,
    name: to,
  })))
}

fn is_within(tab: BrowserTab, target: Str, width: Int) -> Bool {
  tab.bounding_boxes(target).all(box => box.x >= 0.0 and box.x + box.width <= F64(width))
}

test "an admin's screens fit a phone when the open center has a long name"
    with scenarios, test_tabs {
  set_time_limit(3m)
  play(() => {
    (admin, name) = (signed_in("admin"), each(Text(long_name), "W".repeat(100)))
    admin.send(Server.sample.load("UTC"))
    rename(admin, "Maple Street", name)
    tab = admin.open_tab("/")
    tab.resize(360, 640)
    for screen in ["Requests", "Week", "Rooms", "Children", "Centers", "People", "Chloe"] {
      tab.click(css("nav a", text: screen))
      expect tab.is_visible("Center: {name}") and not tab.overflows_horizontally(css("html"))
      expect is_within(tab, "Your account", 360) and is_within(tab, "Sign out", 360)
    }

    tab.click("Several days")
    for target in [
      "First date",
      "Last date",
      "Give up these days",
      "Take these days back",
      "Cancel",
    ] {
      box = tab.bounding_box(target)
      expect is_within(tab, target, 360) and box.y >= 0.0 and box.y + box.height <= 640.0
    }
  })
}
