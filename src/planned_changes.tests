// Changes of room and regular days that are entered ahead of their dates.
import calls { Edit }
import time { Date }
import server/scenarios
import ../share/days { Weekday, march }
import ./account { signed_in }
import ./children { ChangeDetails, ChildDetails }
import ./fixtures { Maple }
import ./main { play }
import ./requests
import ./roll

test "a request at home goes to that date's room, and keeps its age in line" with scenarios {
  play(() => {
    Maple { ones, twos, cal, .. } = Maple()
    dot = ones.family("Dot", [:monday])
    for day in [9, 16] { dot.ask(day) }
    cal.ask(16)
    ones.plan(dot, [twos.from(15, [:monday])])
    expect (dot.request(9).room, dot.request(16).room) == ("Ones", "Twos")
    expect (dot.day(16).fit, cal.day(16).fit) == (some(:fits), some(:no_space))
    expect twos.grant(cal, 16) fails e and e.message.contains("An older request")
    dot.ask(17)
    expect dot.request(17).room == "Twos"

    ones.plan(dot, [])
    expect [9, 16, 17].all(day => dot.request(day).room == "Ones") and cal.day(16).fit == :fits
  })
}

test "a plan can't overfill a granted day, and a day that was given up stays so" with scenarios {
  play(() => {
    Maple { ones, twos, cal, .. } = Maple()
    dot = ones.family("Dot", [:tuesday])
    cal.ask(16)
    twos.grant(cal, 16)
    expect ones.plan(dot, [twos.from(15, [:tuesday])]) fails e
      and e.message.contains("Twos over its limits on Tue, Mar 16")
    dot.give_up(16)
    ones.plan(dot, [twos.from(15, [:tuesday])])
    expect (ones.count(16), dot.day(16).plan) == (0, :given_away)
    expect dot.take_back(16) fails e and e.message.contains("needed for another child")
    away =
      [ones, twos].map(it => it.director.send(Server.roll.of_room(it.room_id, march(16))).away.size)
    expect away == [0, 1]

    ones.plan(dot, [])
    dot.take_back(16)
    expect ones.count(16) == 1
  })
}

test "a plan only undoes the dates that it affects, once they're confirmed" with scenarios {
  play(() => {
    Maple { ones, twos, river, .. } = Maple()
    dot = ones.family("Dot", [:monday])
    for day in [8, 15, 22] { dot.give_up(day) }
    for day in [9, 16, 23] { dot.ask_at(river, day) }
    changes: List<ChangeDetails> = [ones.from(22, [:monday]), twos.from(15, [:tuesday])]
    expect ones.plan(dot, changes, confirmed: [each(15, 16)]) fails e
      and e.message.contains("plans for Tue, Mar 16; Mon, Mar 15, so")
    ones.plan(dot, changes, confirmed: [15, 16])
    expect [8, 15, 22].map(day => dot.day(day).plan) == [:given_up, :at_home, :given_up]
    expect [9, 16, 23].map(day => dot.day(day).plan) == [:waiting, :regular, :waiting]
    expect ones.listed(dot).details.changes == changes.reversed()
  })
}

test "a visitor is offered the way home to that date's room" with scenarios {
  play(() => {
    Maple { ones, twos, river, cal, .. } = Maple()
    dot = ones.family("Dot")
    dot.ask_at(river, 16)
    for name in ["Eli", "Fay"] { _ = river.enroll(name, [:tuesday]) }
    ones.plan(dot, [twos.from(15, [])])
    expect dot.day(16).sisters.map(it => it.room) == ["Twos"]
    expect dot.parent.send(Server.requests.move(dot.id, march(16), ones.room_id)) fails _
    cal.ask(16)
    expect dot.day(16).sisters.is_empty()
  })
}

test "a change may be on the first or the last day, or years away" with scenarios {
  play(() => {
    Maple { ones, twos, ava, .. } = Maple()
    last = Date { year: 9999, month: 12, day: 31 }
    twos.change(ava, child => {
      (child.first_day, child.last_day) = (march(2), last)
      child.changes = [ones.from(2, [:tuesday]), ChangeDetails { ..twos.from(3, []), from: last }]
    })

    expect (twos.count(1), twos.count(2), ones.count(2), ones.count(30)) == (0, 0, 1, 1)
  })
}

test "dates that make no sense, or come from the wrong person, are refused and save nothing"
    with scenarios {
  play(() => {
    Maple { ones, twos, river, ava, .. } = Maple()
    (saved, move) = (twos.listed(ava).details, ones.from(15, Weekday.all))
    to_river = ChildDetails { ..saved, changes: [river.from(15, [])] }
    refusals: List<(ChildDetails, Text)> = [
      (ChildDetails { ..saved, first_day: march(15), last_day: march(12) }, "before the first"),
      (ChildDetails { ..saved, changes: [ones.from(1, [])] }, "a date after today"),
      (
        ChildDetails {
          ..saved,
          changes: [move, twos.from(8, []), ChangeDetails { ..twos.from(15, []), id: 1 }],
        },
        "the same date",
      ),
      (ChildDetails { ..saved, changes: [move], last_day: march(12) }, "Mar 15, 2027 is outside"),
      (ChildDetails { ..saved, changes: [move], first_day: march(16) }, "Mar 15, 2027 is outside"),
      (to_river, "isn't one of yours"),
    ]

    for (details, reason) in refusals {
      expect twos.director.send(Server.children.update(ava.id, Edit.of(saved, details))) fails e
        and e.message.contains(reason)
      expect twos.director.send(Server.children.enroll(details)) fails e
        and e.message.contains(reason)
    }

    expect signed_in("admin").send(Server.children.update(ava.id, Edit.of(saved, to_river))) fails e
      and e.message.contains("To change centers")
    for stranger in [copy ava.parent, copy river.director] {
      for details in [
        ChildDetails { ..saved, first_day: march(15) },
        ChildDetails { ..saved, last_day: march(15) },
        ChildDetails { ..saved, changes: [move] },
      ] {
        expect stranger.send(Server.children.update(ava.id, Edit.of(saved, details))) fails e
          and e.kind is :not_found
      }
    }

    expect twos.listed(ava).details == saved
    expect twos.director.send(Server.children.list(twos.id)).size == 2
  })
}
