import calls { Edit }
import email { Email }
import test_tabs
import server/scenarios { wait }
import ./account { joined }
import ./children { ChildDetails }
import ./fixtures { open_site, toddler }
import ./main { play }

test "a calendar starts this week, and moves four weeks at a time" with scenarios, test_tabs {
  play(() => {
    ava = open_site("Maple").family("Ava", [:monday])
    wait(24h)
    tab = ava.parent.open_tab("/")
    expect tab.is_visible("Mar 1 – Mar 26") and tab.is_disabled("Earlier")
    expect tab.is_disabled("Mon, Mar 1") and not tab.is_disabled("Tue, Mar 2")
    tab.click("Later")
    expect tab.is_visible("Mar 29 – Apr 23")
    tab.click("Earlier")
    expect tab.is_visible("Mar 1 – Mar 26")
  })
}

test "a child is listed once, even if both addresses are the same" with scenarios {
  play(() => {
    maple = open_site("Maple")
    once = toddler("Ava", maple.room_id, [])
    _ = maple.director.send(Server.children.enroll(ChildDetails {
      ..once,
      second_email: once.parent_email,
    }))

    expect joined("Ava").send(Server.account.me()).children.size == 1
  })
}

test "a parent sees a child for just as long as their address is listed" with scenarios {
  play(() => {
    (maple, dad) = (open_site("Maple"), joined("Dad"))
    (ava_id, alone) = (maple.enroll("Ava"), toddler("Ava", maple.room_id, []))
    shared = ChildDetails { ..alone, second_email: Email.read("DAD@example.com") }
    expect dad.send(Server.account.me()).children.is_empty()

    _ = maple.director.send(Server.children.update(ava_id, Edit.of(alone, shared)))
    expect dad.send(Server.account.me()).children.map(child => child.name) == ["Ava"]

    _ = maple.director.send(Server.children.update(ava_id, Edit.of(shared, alone)))
    expect dad.send(Server.calendar.of_child(ava_id, none)) fails e and e.kind is :not_found
  })
}

test "a given-up day goes by its room's places once a request for it is over at a sister center"
    with scenarios {
  play(() => {
    (maple, river) = (open_site("Maple", zone: "America/Chicago"), open_site("River"))
    ava = maple.family("Ava", [:tuesday])
    ava.give_up(2)
    ava.ask_at(river, 2)
    wait(40h)  // It's 01:00 on Wednesday at River, and still Tuesday at Maple.
    expect ava.day(2).kind is :given_up
    maple.set_teachers(2, 0)
    expect ava.day(2).kind is :no_free_place
  })
}
