import test_tabs { css }
import server/scenarios
import ../share/days { Weekday, march }
import ./fixtures { Family, Maple, Site, ducklings, full_on_tuesdays, open_site }
import ./main { play }
import ./page_steps { captions }
import ./records { RoomDetails }
import ./requests
import ./desk
import ./calendar
import ./answers

fn offered(family: Family, day: Int) -> List<Text> {
  family.day(day).offers.map(offer => offer.center)
}

test "a sister center is named by the child's age on the day" with scenarios {
  play(() => {
    cal = full_on_tuesdays().0.family("Cal")
    _ = open_site("Hill", room: RoomDetails { ..ducklings, until_months: 24 })
    _ = open_site("River", room: RoomDetails { ..ducklings, from_months: 24 })
    expect offered(cal, 9) == ["Hill"] and offered(cal, 16) == ["River"]
    expect offered(cal, 10).is_empty()  // Their own room has space on a Wednesday.
  })
}

test "a sister center's own children and requests come first" with scenarios {
  play(() => {
    (cal, river) = (full_on_tuesdays().0.family("Cal"), open_site("River"))
    _ = river.enroll("Eli", [:tuesday])
    river.family("Fay").ask(2)
    expect offered(cal, 2).is_empty() and offered(cal, 9) == ["River"]
    expect cal.ask_at(river, 2) fails e and e.message.contains("no longer has space")
  })
}

test "a parent moves a request to a sister center, whose director grants it"
    with scenarios, test_tabs {
  play(() => {
    ((maple, _), river) = (full_on_tuesdays(), open_site("River"))
    cal = maple.family("Cal")
    cal.ask(2, note: "Jury duty")
    expect maple.open("requests").texts(css(".sister"))
      == ["River has space in Ducklings. 555-0100"]

    home = cal.parent.open_tab("/")
    home.click("Tue, Mar 2")
    expect home.has_text(css(".offer"), "Your note goes with the request.")
    home.click("Move the request to River")
    expect maple.waiting().is_empty()

    tab = river.open("requests")
    expect tab.is_visible("From Maple") and tab.is_visible("“Jury duty”")
    tab.click("Grant Cal on Tue, Mar 2")
    expect cal.request(2).status is :granted and cal.request(2).center == "River"

    expect river.director.send(Server.calendar.of_child(cal.id, none)) fails e
      and e.kind is :not_found

    home.click("Tue, Mar 9")
    home.click("Ask River instead")
    expect captions(home, [2, 9]) == ["Extra day at River", "Asked at River"]
  })
}

test "a request isn't moved by a stranger, or once it has been granted" with scenarios {
  play(() => {
    ((maple, _), river) = (full_on_tuesdays(), open_site("River"))
    cal = maple.family("Cal")
    cal.ask(2)
    for stranger in [maple.family("Dot").parent, copy river.director] {
      expect stranger.send(Server.requests.move(cal.id, march(2), river.room_id)) fails e
        and e.kind is :not_found
    }

    maple.grant(cal, 2, may_add_teacher: true)
    expect cal.move_to(river, 2) fails e and e.message.contains("isn't waiting any more")
  })
}

test "a room isn't removed from under a visitor" with scenarios {
  play(() => {
    (cal, river) = (open_site("Maple").family("Cal"), open_site("River"))
    cal.ask_at(river, 2)
    expect river.remove_room() fails e and e.message.contains("Decline or cancel")
    river.decline(cal, 2)
    river.remove_room()
    expect cal.day(2).request is none
  })
}

test "a director who is a parent at another center is only a parent there" with scenarios {
  play(() => {
    (maple, river) = (open_site("Maple"), open_site("River"))
    own = Family { parent: river.director, id: maple.enroll("river-director") }
    other = Family { parent: river.director, id: maple.enroll("Cal") }
    own.ask(2, note: "A conference")
    expect own.request(2).note == "A conference"
    expect other.day(2) fails e and e.kind is :not_found
    expect river.director.send(Server.desk.waiting(maple.id)) fails e and e.kind is :not_found
    expect river.director.send(Server.answers.grant(maple.seen(own, 2), 2)) fails e
      and e.kind is :not_found
  })
}

// Ava and Ben fill Cal's own room, which he has outgrown. He has asked River for March 9, and its
// room has since filled. Returns the two centers, and Ava's and Cal's families.
fn stranded_visitor() -> (Site, Site, Family, Family) {
  maple = open_site("Maple", room: RoomDetails { ..ducklings, until_months: 18, max_size: 2 })
  (river, ava, cal) = (open_site("River"), maple.family("Ava", Weekday.all), maple.family("Cal"))
  _ = maple.enroll("Ben", Weekday.all)
  cal.ask_at(river, 9)
  for name in ["Eli", "Fay"] { _ = river.enroll(name, Weekday.all) }
  (maple, river, ava, cal)
}

test "a visitor whose request doesn't fit is told of a place at home, and moves there"
    with scenarios, test_tabs {
  play(() => {
    (maple, river, ava, cal) = stranded_visitor()
    expect river.open("requests").is_visible("No sister center has space for that age.")
    expect offered(cal, 9).is_empty()

    ava.give_up(9)
    expect river.open("requests").texts(css(".sister"))
      == ["Maple has space in Ducklings. 555-0100"]
    home = cal.parent.open_tab("/")
    expect home.is_visible("Maple has space that day.")
    home.click("Tue, Mar 9")
    expect not home.screen().contains("Your note")
    home.click("Move the request to Maple")
    expect river.waiting().is_empty()
    expect maple.waiting().map(it => (it.name, it.fit)) == [("Cal", :fits)]
  })
}

test "a visitor's own center is named before the others" with scenarios {
  play(() => {
    _ = open_site("Hill")
    (_, _, ava, cal) = stranded_visitor()
    _ = open_site("Vale")
    ava.give_up(9)
    expect offered(cal, 9) == ["Maple", "Hill", "Vale"]
  })
}

test "a visitor isn't offered a place at home that's asked for, or on a day when it's closed"
    with scenarios {
  play(() => {
    (maple, _, ava, cal) = stranded_visitor()
    is_closed = each(false, true)
    if not is_closed { maple.family("Dot").ask(9) }
    ava.give_up(9)
    if is_closed { maple.close(9) }

    expect offered(cal, 9).is_empty()
    expect cal.move_to(maple, 9) fails e and e.message.contains("no longer has space")
  })
}

test "a child who is planned for another room is still from the same center"
    with scenarios, test_tabs {
  play(() => {
    Maple { ones, twos, river, cal, .. } = Maple()
    twos.plan(cal, [ones.from(15, [])])
    cal.ask_at(river, 16)
    cal.ask(17)
    expect river.open("requests").texts(css(".visitor")) == ["From Maple"]
    home = ones.open("requests")
    expect home.has_text(css(".who .muted"), "· Ones ·") and home.count(css(".visitor")) == 0

    river.grant(cal, 16)
    expect river.roll(16).extras.map(it => (it.name, it.visiting_from)) == [("Cal", some("Maple"))]
  })
}
