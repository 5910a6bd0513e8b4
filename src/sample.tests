import test_tabs { css }
import server/scenarios { wait }
import ../share/days { march }
import ./account { signed_in }
import ./desk
import ./fixtures { ducklings, full_on_tuesdays, open_site }
import ./main { play }
import ./page_steps { captions }
import ./records { Child, Request, Room }
import ./requests
import ./rooms

test "the sample has each kind of answer, whichever day it's loaded on" with scenarios, test_tabs {
  play(() => {
    wait(each(0h, 120h))
    tab = signed_in("admin").open_tab("/")
    tab.click("Load a sample chain")
    tab.click("Requests")
    expect tab.texts(css(".stats dd")) == ["2", "2", "1"]
    expect tab.count(css(".away")) > 0 and tab.count(css(".sister")) > 0
  })
}

test "README.md's example runs as shown, whichever day it's tried on" with scenarios, test_tabs {
  play(() => {
    wait(each(0, 2, 6) * 24h)
    tab = signed_in("admin").open_tab("/")
    tab.click("Load a sample chain")
    tab.click("Chloe")
    tab.click("Wed, Mar 10")
    tab.click("Give up this day")
    expect captions(tab, [10]) == ["Given up"]

    tab.click("Children")
    tab.click("Amara Okafor")
    expect captions(tab, [10, 17]) == ["Has space", "Full"]
    tab.click("Wed, Mar 10")
    tab.click("Ask for this day")

    tab.click("Requests")
    expect tab.texts(css(".request h2")).last() == "Amara Okafor"
    expect tab.texts(css(".request .fit")).last() == "Fits now"
    expect tab.texts(css(".request .away")).last() == "Chloe Patel gave up this day."
    tab.click("Grant Amara Okafor on Wed, Mar 10")

    tab.click("Chloe")
    expect captions(tab, [10]) == ["Room has no free place"]
    tab.click("Wed, Mar 10")
    expect tab.screen().contains("The room has no free place that day, so it can't be taken back.")
    expect not tab.is_visible("Take it back")
    tab.click("Close")

    tab.click("Centers")
    tab.click("Remove the sample")
    tab.click("Remove it")
    expect tab.is_visible("Load a sample chain")
  })
}

test "removing the sample leaves a real center alone" with scenarios {
  play(() => {
    admin = signed_in("admin")
    admin.send(Server.sample.load("UTC"))
    cal = open_site("Oak").family("Cal")
    cal.ask(2)
    admin.send(Server.sample.clear())
    expect admin.send(Server.centers.list()).map(center => center.details.name) == ["Oak"]
    expect cal.day(2).kind is :waiting
    expect admin.send(Server.sample.load("UTC")) fails e and e.message.contains("no centers")
  })
}

test "the sample's centers and real ones aren't each other's sisters" with scenarios {
  play(() => {
    admin = signed_in("admin")
    admin.send(Server.sample.load("UTC"))
    made_up = admin.send(Server.centers.list())
    (cal, _) = (full_on_tuesdays().0.family("Cal"), open_site("River"))
    expect cal.day(2).offers.map(offer => offer.center) == ["River"]

    for center in made_up {
      for room in admin.send(Server.rooms.list(center.id)) {
        expect cal.parent.send(Server.requests.ask(cal.id, march(2), "", room.id)) fails e
          and e.kind is :invalid
      }

      for request in admin.send(Server.desk.waiting(center.id)) {
        expect not request.offers.any(offer => offer.center is "Maple" | "River")
      }
    }
  })
}

// No mutation makes such a request, but one may have been saved by an earlier release.
test "the sample isn't removed from under a real child's request" {
  var db = State {}
  for (id, is_sample) in [("real", false), ("made-up", true)] {
    db.centers.put(id, Center { name: id, phone: "", zone: "UTC", director_id: none, is_sample })
    db.rooms.put(id, Room { center_id: id, details: ducklings })
  }

  now = Moment.epoch()
  db.children.put("cal", Child {
    room_id: "real",
    weekdays: [],
    parent_email: none,
    second_email: none,
  })

  db.requests.put(("cal", march(2)), Request {
    room_id: "made-up",
    status: :granted,
    ticket: 0,
    asked_at: now,
  })

  expect erase(edit db, now, [], ["made-up"], ["made-up"]) fails e
    and e.message == "Decline or cancel the requests for Ducklings at made-up first."
}
