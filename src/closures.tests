import test_tabs
import server/scenarios
import ../share/days { march }
import ./fixtures { open_site }
import ./main { play }
import ./page_steps { captions }

test "nobody can ask for a day while the center is closed on it" with scenarios, test_tabs {
  play(() => {
    maple = open_site("Maple")
    (cal, tab) = (maple.family("Cal"), maple.open("week"))
    tab.click("Options for Wed, Mar 3")
    tab.click("Close for the day")
    tab.type("Reason, which parents will see", "Staff training")
    tab.click("Save")
    expect tab.is_visible("Closed: Staff training")
    expect captions(cal.parent.open_tab("/"), [3, 4]) == ["Closed: Staff training", "Has space"]
    expect cal.ask(3) fails e and e.message == "The center is closed that day."

    tab.click("Options for Wed, Mar 3")
    tab.click("Open again")
    cal.ask(3)
  })
}

test "a day isn't closed over a request, or by a parent" with scenarios {
  play(() => {
    maple = open_site("Maple")
    (cal, closing) = (maple.family("Cal"), Server.closures.close(maple.id, march(3), "Snow"))
    expect cal.parent.send(closing) fails e and e.kind is :not_found
    for day in [3, 4] { cal.ask(day) }
    expect maple.director.send(closing) fails e and e.message.contains("requests first")
    maple.decline(cal, 3)
    maple.director.send(closing)
  })
}

test "a closure affects only its own center" with scenarios {
  play(() => {
    (maple, river) = (open_site("Maple"), open_site("River"))
    cal = maple.family("Cal")
    river.close(2)
    expect cal.ask_at(river, 2) fails e and e.message.contains("no longer has space")

    cal.ask_at(river, 3)
    maple.close(3)
    river.grant(cal, 3)
    expect cal.day(3).kind is :granted
  })
}
