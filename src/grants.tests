import calls { Seen }
import server/scenarios { wait }
import ../share/teachers { Teachers }
import ./fixtures { Family, Site, change_center, ducklings, full_on_tuesdays, open_site, toddler }
import ./main { play }
import ./records { RoomDetails }
import ./children

// Cal has the place that Ava gave up on March 2. Returns Maple, and Ava's and Cal's families.
fn with_grant() -> (Site, Family, Family) {
  (maple, ava) = full_on_tuesdays()
  cal = maple.family("Cal")
  ava.give_up(2)
  cal.ask(2)
  maple.grant(cal, 2)
  (maple, ava, cal)
}

test "a room can't shrink under a grant until that's canceled" with scenarios {
  play(() => {
    (maple, _, cal) = with_grant()
    smaller = each(
      RoomDetails { ..ducklings, max_size: 1 },
      RoomDetails { ..ducklings, per_teacher: 1 },
      RoomDetails { ..ducklings, teachers: Teachers.every_day(0) },
    )
    expect maple.change_room(room => { room = smaller }) fails e
      and e.message.contains("Ducklings over its limits on Tue, Mar 2")
    maple.cancel(cal, 2)
    maple.change_room(room => { room = smaller })
  })
}

test "a new regular can't take a granted place, until that day is over" with scenarios {
  play(() => {
    (maple, _, _) = with_grant()
    wait(24h)
    expect maple.enroll("Dot", [:tuesday]) fails e and e.message.contains("over its limits")
    wait(24h)
    _ = maple.enroll("Dot", [:tuesday])
  })
}

test "dropping a weekday and adding it again doesn't take back a day" with scenarios {
  play(() => {
    (maple, ava, _) = with_grant()
    maple.change(ava, child => { child.weekdays = [] }, confirmed: [2])
    expect maple.change(ava, child => { child.weekdays = [:tuesday] }) fails e
      and e.message.contains("over its limits")
  })
}

test "a child whose extra day becomes a regular one is counted once" with scenarios {
  play(() => {
    (maple, ava, cal) = with_grant()
    maple.change(cal, child => { child.weekdays = [:tuesday] }, confirmed: [2])
    expect (cal.day(2).kind, ava.day(2).kind) == (:regular, :no_free_place)
    expect (maple.count(2), maple.teachers(2)) == (2, 1)
  })
}

test "a new regular day doesn't end a visit on a date when the child's own center is closed"
    with scenarios {
  play(() => {
    (maple, river) = (open_site("Maple"), open_site("River"))
    cal = maple.family("Cal")
    for day in [9, 16] {
      cal.ask_at(river, day)
      river.grant(cal, day)
    }

    maple.close(9)
    maple.change(cal, child => { child.weekdays = [:tuesday] }, confirmed: [16])
    expect (cal.day(9).kind, cal.day(16).kind) == (:granted, :regular)

    // If Maple opens after all, they're still only expected at River.
    maple.reopen(9)
    expect cal.day(9).kind is :granted
    expect maple.roll(9).regulars.is_empty()
  })
}

test "a child who changes rooms takes their grant along, if it fits" with scenarios {
  play(() => {
    (maple, ava, cal) = with_grant()
    unstaffed = RoomDetails { ..ducklings, name: "Attic", teachers: Teachers.every_day(0) }
    attic = maple.add_room(unstaffed)
    expect maple.change(cal, child => { child.room_id = attic.room_id }) fails e
      and e.message.contains("Attic over its limits")

    owls = maple.add_room(RoomDetails { ..ducklings, name: "Owls" })
    maple.change(cal, child => { child.room_id = owls.room_id })
    expect cal.request(2).room == "Owls" and cal.day(2).kind is :granted
    ava.take_back(2)
  })
}

test "a child who leaves frees the place that they were granted" with scenarios {
  play(() => {
    (maple, ava, cal) = with_grant()
    maple.director.send(Server.children.remove(cal.id, Seen.of(toddler("Cal", maple.room_id, []))))
    ava.take_back(2)
  })
}

test "a new time zone can't bring back a granted day that has since been overfilled"
    with scenarios {
  play(() => {
    (maple, _, _) = with_grant()
    wait(40h)  // It's 01:00 on Wednesday at Maple, and still Tuesday in Chicago.
    _ = maple.enroll("Dot", [:tuesday])
    expect change_center("Maple", center => { center.zone = "America/Chicago" }) fails e
      and e.message.contains("still Tue, Mar 2")
    change_center("Maple", center => { center.zone = "Europe/Berlin" })

    wait(24h)  // Nobody asked for Wednesday, so that may come back.
    change_center("Maple", center => { center.zone = "America/Chicago" })
  })
}
