// A child's first and last days.
import test_tabs
import server/scenarios { wait }
import ../share/days { Weekday, march }
import ./account { joined }
import ./children { ChildDetails }
import ./fixtures { Family, Maple, open_site, toddler }
import ./main { play }
import ./page_steps { captions }

test "a starter counts from their first day, which can't move onto a granted one"
    with scenarios, test_tabs {
  play(() => {
    Maple { twos, river, cal, .. } = Maple()
    cal.ask(9)
    twos.grant(cal, 9)
    details = ChildDetails { ..toddler("Ben", twos.room_id, Weekday.all), first_day: march(15) }
    ben = Family { parent: joined("Ben"), id: twos.director.send(Server.children.enroll(details)) }
    expect (twos.count(12), twos.count(15)) == (1, 2)
    cal.ask(16)
    expect cal.day(16).fit == :no_space

    tab = ben.parent.open_tab("/children/{ben.id}")
    expect captions(tab, [1, 2, 3, 4, 5, 8, 9, 10, 11, 12]).all(it => it == "Not enrolled")
    expect captions(tab, [15]) == ["Regular day"] and tab.is_disabled("Wed, Mar 10")
    expect ben.ask(10) fails e and e.message == "They aren't enrolled on that day."
    expect ben.ask_at(river, 10) fails e and e.message == "They aren't enrolled on that day."
    expect ben.give_up(10) fails e and e.message == "They aren't enrolled on that day."

    expect twos.change(ben, child => { child.first_day = march(9) }) fails e
      and e.message.contains("Twos over its limits on Tue, Mar 9")
    twos.change(ben, child => { child.first_day = march(10) })
    expect [9, 10].map(day => twos.count(day)) == [2, 2]
  })
}

test "a leaver counts through their last day, which can't move onto a granted one" with scenarios {
  play(() => {
    Maple { twos, cal, .. } = Maple()
    ben = twos.family("Ben", Weekday.all)
    twos.change(ben, child => { child.last_day = march(12) })
    expect (twos.count(12), twos.count(15)) == (2, 1)
    cal.ask(16)
    twos.grant(cal, 16)
    for last_day in [none, some(march(16))] {
      expect twos.change(ben, child => { child.last_day = last_day }) fails e
        and e.message.contains("Twos over its limits on Tue, Mar 16")
    }

    twos.change(ben, child => { child.last_day = march(15) })
    expect [15, 16, 17].map(day => twos.count(day)) == [2, 2, 1]
  })
}

test "the last day can't be before the first, and may be the same" with scenarios {
  play(() => {
    Maple { twos, ava, .. } = Maple()
    twos.change(ava, child => { child.first_day = march(15) })
    expect twos.change(ava, child => { child.last_day = march(12) }) fails e
      and e.message == "The last day can't be before the first."
    expect twos.listed(ava).details.last_day is none
    twos.change(ava, child => { child.last_day = march(15) })
    expect [12, 15, 16].map(day => twos.count(day)) == [0, 1, 0]
  })
}

test "a last day in the past only undoes coming dates, each once it's confirmed" with scenarios {
  play(() => {
    Maple { twos, ava, .. } = Maple()
    for day in [2, 3] {
      ava.give_up(day)
      ava.ask(day)
      twos.grant(ava, day)
    }

    wait(48h)
    expect twos.change(ava, child => { child.last_day = march(1) }) fails e
      and e.message.contains("plans for Wed, Mar 3, so")
    twos.change(ava, child => { child.last_day = march(1) }, confirmed: [3])
    expect (ava.request(2).status, ava.request(3).status) == (:granted, :withdrawn)
    expect twos.count(3) == 0
  })
}

test "a last day ends a visit that's over at home, and not yet at the sister center"
    with scenarios {
  play(() => {
    (maple, river) = (open_site("Maple"), open_site("River", zone: "America/Chicago"))
    (cal, dot) = (maple.family("Cal"), maple.family("Dot"))
    cal.ask_at(river, 2)
    dot.ask(2)
    wait(40h)  // It's 01:00 on Wednesday at Maple, and still Tuesday in Chicago.
    expect maple.change(cal, child => { child.last_day = march(1) }) fails e
      and e.code == "unconfirmed"
    maple.change(cal, child => { child.last_day = march(1) }, confirmed: [2])
    expect cal.request(2).status is :withdrawn

    // Dot's request is over, so it stays, but it can't be taken to where the day isn't.
    maple.change(dot, child => { child.last_day = march(1) })
    expect dot.move_to(river, 2) fails e and e.message == "They aren't enrolled on that day."
  })
}

test "a room's usual week counts the children who are enrolled today" with scenarios {
  play(() => {
    Maple { twos, ava, .. } = Maple()
    ben = twos.family("Ben", [:friday])
    twos.change(ava, child => { child.last_day = march(1) })
    twos.change(ben, child => { child.first_day = march(2) })
    for expected in [[1, 1, 1, 1, 1], [0, 0, 0, 0, 1]] {
      expect twos.usual_children() == expected
      wait(24h)
    }
  })
}
