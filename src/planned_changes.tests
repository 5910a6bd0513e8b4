// Changes of room and regular days that are entered ahead of their dates.
import calls { Edit }
import tasks
import time { Date }
import server/scenarios { checkpoint, kill, start, wait }
import ../share/days { Weekday, march }
import ./account { signed_in }
import ./answers
import ./calendar
import ./children { ChangeDetails, ChildDetails }
import ./fixtures { Maple, mails, open_site, room_for_two }
import ./main { play }

test "a request at home goes to that date's room, and keeps its age in line" with scenarios {
  play(() => {
    Maple { ones, twos, cal, .. } = Maple()
    dot = ones.family("Dot", [:monday])
    for day in [9, 16] { dot.ask(day) }
    cal.ask(16)
    ones.plan(dot, [twos.from(15, [:monday])])
    expect (dot.request(9).room, dot.request(16).room) == ("Ones", "Twos")
    expect (dot.day(16).fit, cal.day(16).fit) == (some(:fits), some(:no_space))
    expect twos.grant(cal, 16) fails e and e.message.contains("An older request")
    dot.ask(17)
    expect dot.request(17).room == "Twos"

    ones.plan(dot, [])
    expect [9, 16, 17].all(day => dot.request(day).room == "Ones") and cal.day(16).fit == :fits
  })
}

test "a plan can't overfill a granted day, and a day that was given up stays so" with scenarios {
  play(() => {
    Maple { ones, twos, cal, .. } = Maple()
    dot = ones.family("Dot", [:tuesday])
    cal.ask(16)
    twos.grant(cal, 16)
    expect ones.plan(dot, [twos.from(15, [:tuesday])]) fails e
      and e.message.contains("Twos over its limits on Tue, Mar 16")
    dot.give_up(16)
    ones.plan(dot, [twos.from(15, [:tuesday])])
    expect (ones.count(16), dot.day(16).kind) == (0, :no_free_place)
    expect dot.take_back(16) fails e and e.message.contains("no free place")
    away = [ones, twos].map(it => it.roll(16).away.size)
    expect away == [0, 1]

    ones.plan(dot, [])
    dot.take_back(16)
    expect ones.count(16) == 1
  })
}

test "a plan only undoes the dates that it affects, once they're confirmed" with scenarios {
  play(() => {
    Maple { ones, twos, river, .. } = Maple()
    dot = ones.family("Dot", [:monday])
    for day in [8, 15, 22] { dot.give_up(day) }
    for day in [9, 16, 23] { dot.ask_at(river, day) }
    changes: List<ChangeDetails> = [ones.from(22, [:monday]), twos.from(15, [:tuesday])]
    expect ones.plan(dot, changes, confirmed: [each(15, 16)]) fails e
      and e.message.contains("plans for Tue, Mar 16; Mon, Mar 15, so")
    ones.plan(dot, changes, confirmed: [15, 16])
    expect [8, 15, 22].map(day => dot.day(day).kind) == [:given_up, :at_home, :given_up]
    expect [9, 16, 23].map(day => dot.day(day).kind) == [:waiting, :regular, :waiting]
    expect ones.listed(dot).details.changes == changes.reversed()
  })
}

test "a visitor is offered the way home to that date's room" with scenarios {
  play(() => {
    Maple { ones, twos, river, cal, .. } = Maple()
    dot = ones.family("Dot")
    dot.ask_at(river, 16)
    for name in ["Eli", "Fay"] { _ = river.enroll(name, [:tuesday]) }
    ones.plan(dot, [twos.from(15, [])])
    expect dot.day(16).offers.map(it => it.room) == ["Twos"]
    expect dot.move_to(ones, 16) fails _
    cal.ask(16)
    expect dot.day(16).offers.is_empty()
  })
}

test "a change may be on the first or the last day, or years away" with scenarios {
  play(() => {
    Maple { ones, twos, ava, .. } = Maple()
    last = Date { year: 9999, month: 12, day: 31 }
    twos.change(ava, child => {
      (child.first_day, child.last_day) = (march(2), last)
      child.changes = [ones.from(2, [:tuesday]), ChangeDetails { ..twos.from(3, []), from: last }]
    })

    expect (twos.count(1), twos.count(2), ones.count(2), ones.count(30)) == (0, 0, 1, 1)
  })
}

test "dates that make no sense, or come from the wrong person, are refused and save nothing"
    with scenarios {
  play(() => {
    Maple { ones, twos, river, ava, .. } = Maple()
    (saved, move) = (twos.listed(ava).details, ones.from(15, Weekday.all))
    to_river = ChildDetails { ..saved, changes: [river.from(15, [])] }
    refusals: List<(ChildDetails, Text)> = [
      (ChildDetails { ..saved, first_day: march(15), last_day: march(12) }, "before the first"),
      (ChildDetails { ..saved, changes: [ones.from(1, [])] }, "a date after today"),
      (
        ChildDetails {
          ..saved,
          changes: [move, twos.from(8, []), ChangeDetails { ..twos.from(15, []), id: 1 }],
        },
        "the same date",
      ),
      (ChildDetails { ..saved, changes: [move], last_day: march(12) }, "Mar 15, 2027 is outside"),
      (ChildDetails { ..saved, changes: [move], first_day: march(16) }, "Mar 15, 2027 is outside"),
      (to_river, "isn't one of yours"),
    ]

    for (details, reason) in refusals {
      expect twos.director.send(Server.children.update(ava.id, Edit.of(saved, details))) fails e
        and e.message.contains(reason)
      expect twos.director.send(Server.children.enroll(details)) fails e
        and e.message.contains(reason)
    }

    expect signed_in("admin").send(Server.children.update(ava.id, Edit.of(saved, to_river))) fails e
      and e.message.contains("To change centers")
    for stranger in [copy ava.parent, copy river.director] {
      for details in [
        ChildDetails { ..saved, first_day: march(15) },
        ChildDetails { ..saved, last_day: march(15) },
        ChildDetails { ..saved, changes: [move] },
      ] {
        expect stranger.send(Server.children.update(ava.id, Edit.of(saved, details))) fails e
          and e.kind is :not_found
      }
    }

    expect twos.listed(ava).details == saved
    expect twos.director.send(Server.children.list(twos.id)).size == 2
  })
}

test "a change's date comes while the server is stopped, and it's simply the present enrollment"
    with scenarios {
  play(() => {
    Maple { ones, twos, .. } = Maple()
    dot = ones.family("Dot", [:monday])
    ones.plan(dot, [twos.from(15, [:monday, :tuesday]), twos.from(29, [:tuesday])])
    ones.change(dot, child => { child.weekdays = [:wednesday] })
    dot.ask(18)
    weekdays = march(1).through(march(31)).filter(day => day.weekday() <= 5).map(it => Int(it.day))
    expect weekdays.filter(day => ones.count(day) == 1) == [3, 10]
    expect weekdays.filter(day => twos.count(day) == 2) == [15, 16, 22, 23, 30]

    coming = weekdays.filter(day => day >= 16)
    (counts, request) = (coming.map(day => (ones.count(day), twos.count(day))), dot.request(18))
    wait(11 * 24h)
    since = checkpoint()
    kill()
    wait(4 * 24h)
    start([])
    listed = ones.listed(dot).details
    expect (listed.room_id, listed.weekdays) == (twos.room_id, [:monday, :tuesday])
    expect listed.changes == [twos.from(29, [:tuesday])]
    expect coming.map(day => (ones.count(day), twos.count(day))) == counts

    ones.remove_room()
    expect ones.listed(dot).details == listed and dot.request(18) == request
    expect coming.map(day => twos.count(day)) == counts.map(it => it.1)
    ones.change(dot, child => { child.name = "Dotty" })
    expect mails(since, "dot").is_empty()
  })
}

test "a room can't be removed while a planned change names it" with scenarios {
  play(() => {
    Maple { ones, twos, cal, .. } = Maple()
    twos.plan(cal, [ones.from(2, []), twos.from(3, [])])
    expect ones.remove_room() fails e
      and e.message.contains("planned for this room from Tue, Mar 2")
    wait(24h)
    expect ones.remove_room() fails e and e.message.contains("Move this room's children")
    wait(24h)
    ones.remove_room()
  })
}

test "a change comes at midnight at the center, and a form from before then can't undo it"
    with scenarios {
  play(() => {
    ones = open_site("Maple", zone: "America/Chicago")
    twos = ones.add_room(room_for_two("Twos"))

    dot = ones.family("Dot", [:monday])
    ones.plan(dot, [twos.from(2, [:friday])])
    wait(20h)  // It's 05:00 on March 2 in UTC, and 23:00 the day before in Chicago.
    seen = ones.listed(dot).details
    expect seen.room_id == ones.room_id and ones.usual_children() == [1, 0, 0, 0, 0]
    wait(1h)
    expect ones.usual_children() == [0, 0, 0, 0, 0] and twos.usual_children() == [0, 0, 0, 0, 1]
    stale = Edit.of(seen, ChildDetails { ..seen, changes: [] })
    expect ones.director.send(Server.children.update(dot.id, stale)) fails _
    expect dot.parent.send(Server.calendar.of_child(dot.id, none)).room == "Twos"
  })
}

test "a plan races a grant for the last place in its room, and exactly one is saved"
    with scenarios {
  play(() => {
    Maple { ones, twos, cal, .. } = Maple()
    dot = ones.family("Dot", [:tuesday])
    cal.ask(16)
    (saved, seen) = (ones.listed(dot).details, twos.seen(cal, 16))
    change = Edit.of(saved, ChildDetails { ..saved, changes: [twos.from(15, [:tuesday])] })
    simulate(only: [], () => {
      replies = tasks.map_index(2, i => match i {
        0 => ones.director.post_call(Server.children.update(dot.id, change))
        else => twos.director.post_call(Server.answers.grant(seen, none))
      })

      expect replies.count(reply => reply.status() == 200) == 1 and twos.count(16) == 2
    })
  })
}

test "a room can be removed once a child has moved out, though they had extra days in it"
    with scenarios {
  play(() => {
    Maple { ones, twos, .. } = Maple()
    dot = ones.family("Dot")
    for day in [2, 3, 5] { dot.ask(day) }
    ones.grant(dot, 2)
    ones.plan(dot, [twos.from(4, [])])
    wait(72h)
    ones.remove_room()
    expect dot.day(2).request is none and dot.day(5).kind is :waiting
  })
}
