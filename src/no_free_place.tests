// What a family is told of a day that they gave up, once its room has no free place.
import calls { Seen }
import test_tabs { css }
import server/scenarios
import ../share/days { Weekday, march }
import ./fixtures { Maple, Site, captions }
import ./main { play }
import ./roll
import ./several_days { send, take_back }

const refusal = "The room has no free place that day, so it can't be taken back."

fn set_teachers(site: Site, count: Int) {
  site.director.send(
    Server.roll.set_teachers(site.room_id, march(9), Seen.of(site.teachers(9)), count)
  )
}

test "a child who is alone in their room isn't told that another child needs the day"
    with scenarios, test_tabs {
  play(() => {
    ones = Maple().ones
    dot = ones.family("Dot", Weekday.all)
    dot.give_up(9)
    set_teachers(ones, 0)
    expect dot.take_back(9) fails e and e.message == refusal
    tab = dot.parent.open_tab("/")
    send(tab, take_back, "03-08", "03-12")
    expect tab.is_visible("Nothing changed.")
    expect tab.texts(css(".alert")) == ["Not taken back (the room has no free place): Tue, Mar 9."]
    expect captions(tab, [9]) == ["Room has no free place"]
    tab.click("Tue, Mar 9")
    expect tab.has_text(css("dialog"), refusal) and not tab.screen().contains("another child")

    set_teachers(ones, 1)
    tab.click("Take it back")
    expect captions(tab, [9]) == ["Regular day"]
  })
}
