import test_tabs { css }
import server/scenarios { wait }
import ../share/days { march }
import ./fixtures { open_site }
import ./main { play }
import ./page_steps { captions }
import ./calendar

test "a parent gives up a day, and takes it back" with scenarios, test_tabs {
  play(() => {
    tab = open_site("Maple").family("Ava", [:monday, :tuesday]).parent.open_tab("/")
    expect tab.is_visible("Ducklings at Maple · Mon, Tue")
    tab.click("Tue, Mar 2")
    tab.click("Give up this day")
    expect tab.count(css("dialog")) == 0
    expect captions(tab, [1, 2, 9]) == ["Regular day", "Given up", "Regular day"]

    tab.click("Tue, Mar 2")
    tab.click("Take it back")
    expect captions(tab, [2]) == ["Regular day"]
  })
}

test "only a regular day that's still to come can be given up" with scenarios {
  play(() => {
    ava = open_site("Maple").family("Ava", [:monday])
    wait(24h)
    for (day, reason) in [
      (march(1), "That day has already passed."),
      (march(3), "That isn't one of their regular days."),
      (march(6), "The center is closed on weekends."),
      (Date { year: 9999, month: 12, day: 27 }, "Days can be planned up to 26 weeks ahead."),
    ] {
      expect ava.parent.send(Server.absences.give_up(ava.id, day)) fails e and e.message == reason
    }
  })
}

test "a day lasts until midnight at the center" with scenarios {
  play(() => {
    ava = open_site("Maple", zone: "America/Los_Angeles").family("Ava", [:monday])
    wait(22h)  // It's Tuesday in UTC, but 11 on Monday night in Los Angeles.
    ava.give_up(1)
    wait(1h)
    expect ava.take_back(1) fails e and e.message == "That day has already passed."
  })
}

test "nobody gives up or takes back another family's day" with scenarios {
  play(() => {
    maple = open_site("Maple")
    ava = maple.family("Ava", [:tuesday])
    ava.give_up(2)
    for stranger in [maple.family("Ben").parent, open_site("River").director] {
      expect stranger.send(Server.absences.give_up(ava.id, march(9))) fails e
        and e.kind is :not_found
      expect stranger.send(Server.absences.take_back(ava.id, march(2))) fails e
        and e.kind is :not_found
      expect stranger.send(Server.calendar.of_child(ava.id, none)) fails e and e.kind is :not_found
    }
  })
}
