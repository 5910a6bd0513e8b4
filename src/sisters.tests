import calls { Seen }
import test_tabs { css }
import server/scenarios
import ../share/days { march }
import ./fixtures { Family, captions, ducklings, full_on_tuesdays, open_site }
import ./main { play }
import ./records { RoomDetails }
import ./requests
import ./desk
import ./rooms
import ./calendar
import ./answers

fn offered(family: Family, day: Int) -> List<Text> {
  family.day(day).sisters.map(sister => sister.center)
}

test "a sister center is named by the child's age on the day" with scenarios {
  play(() => {
    cal = full_on_tuesdays().0.family("Cal")
    _ = open_site("Hill", room: RoomDetails { ..ducklings, until_months: 24 })
    _ = open_site("River", room: RoomDetails { ..ducklings, from_months: 24 })
    expect offered(cal, 9) == ["Hill"] and offered(cal, 16) == ["River"]
    expect offered(cal, 10).is_empty()  // Their own room has space on a Wednesday.
  })
}

test "a sister center's own children and requests come first" with scenarios {
  play(() => {
    (cal, river) = (full_on_tuesdays().0.family("Cal"), open_site("River"))
    _ = river.enroll("Eli", [:tuesday])
    river.family("Fay").ask(2)
    expect offered(cal, 2).is_empty() and offered(cal, 9) == ["River"]
    expect cal.parent.send(Server.requests.ask(cal.id, march(2), "", river.room_id)) fails e
      and e.message.contains("no longer has space")
  })
}

test "a parent moves a request to a sister center, whose director grants it"
    with scenarios, test_tabs {
  play(() => {
    ((maple, _), river) = (full_on_tuesdays(), open_site("River"))
    cal = maple.family("Cal")
    cal.ask(2, note: "Jury duty")
    expect maple.open("requests").texts(css(".sister"))
      == ["River has space in Ducklings. 555-0100"]

    home = cal.parent.open_tab("/")
    home.click("Tue, Mar 2")
    home.click("Move the request to River")
    expect maple.director.send(Server.desk.waiting(maple.id)).is_empty()

    tab = river.open("requests")
    expect tab.is_visible("From Maple") and tab.is_visible("“Jury duty”")
    tab.click("Grant Cal on Tue, Mar 2")
    expect cal.request(2).status is :granted and cal.request(2).center == "River"

    expect river.director.send(Server.calendar.of_child(cal.id, none)) fails e
      and e.kind is :not_found

    home.click("Tue, Mar 9")
    home.click("Ask River instead")
    expect captions(home, [2, 9]) == ["Extra day at River", "Asked at River"]
  })
}

test "a request isn't moved by a stranger, or once it has been granted" with scenarios {
  play(() => {
    ((maple, _), river) = (full_on_tuesdays(), open_site("River"))
    cal = maple.family("Cal")
    cal.ask(2)
    for stranger in [maple.family("Dot").parent, copy river.director] {
      expect stranger.send(Server.requests.move(cal.id, march(2), river.room_id)) fails e
        and e.kind is :not_found
    }

    maple.grant(cal, 2, may_add_teacher: true)
    expect cal.parent.send(Server.requests.move(cal.id, march(2), river.room_id)) fails e
      and e.message.contains("isn't waiting any more")
  })
}

test "a room isn't removed from under a visitor" with scenarios {
  play(() => {
    (cal, river) = (open_site("Maple").family("Cal"), open_site("River"))
    cal.parent.send(Server.requests.ask(cal.id, march(2), "", river.room_id))
    removing = Server.rooms.remove(river.room_id, Seen.of(ducklings))
    expect river.director.send(removing) fails e and e.message.contains("Decline or cancel")
    river.decline(cal, 2)
    river.director.send(removing)
    expect cal.day(2).request is none
  })
}

test "a director who is a parent at another center is only a parent there" with scenarios {
  play(() => {
    (maple, river) = (open_site("Maple"), open_site("River"))
    own = Family { parent: river.director, id: maple.enroll("river-director") }
    other = Family { parent: river.director, id: maple.enroll("Cal") }
    own.ask(2, note: "A conference")
    expect own.request(2).note == "A conference"
    expect other.day(2) fails e and e.kind is :not_found
    expect river.director.send(Server.desk.waiting(maple.id)) fails e and e.kind is :not_found
    expect river.director.send(Server.answers.grant(maple.seen(own, 2), 2)) fails e
      and e.kind is :not_found
  })
}
