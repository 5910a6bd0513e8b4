// Giving up several days at once, and taking them back.
import tasks
import time { Date }
import server/scenarios { checkpoint, wait }
import ../share/days { march }
import ./absences { TakenBack }
import ./answers
import ./calendar
import ./children { ChildDetails }
import ./fixtures { Family, Maple, mails, open_site, toddler, with_full_twos }
import ./main { play }

const two_weeks: List<Int> = [8, 9, 10, 11, 12, 15, 16, 17, 18, 19]

fn date(month: Int, day: Int) -> Date { Date.of(2027, month, day) else panic("no such date") }

fn taken_back(changed: [Int], no_free_place: [Int] = [], requested: [Int] = []) -> TakenBack {
  TakenBack {
    changed: changed.map(march),
    no_free_place: no_free_place.map(march),
    requested: requested.map(march),
  }
}

test "a vacation frees a place on each of its days, and sends no mail" with scenarios {
  play(() => {
    (Maple { twos, ava, cal, .. }, _) = with_full_twos()
    cal.ask(9)
    expect cal.day(9).fit == :no_space
    since = checkpoint()
    expect ava.give_up_range(8, 19) == two_weeks.map(march)
    expect two_weeks.all(day => twos.count(day) == 1) and [5, 22].all(day => twos.count(day) == 2)
    expect cal.day(9).kind is :waiting and cal.day(9).fit == :fits
    expect ["ava", "ben", "cal", "maple-director"].all(name => mails(since, name).is_empty())
  })
}

test "giving up passes over weekends, closed days and days that are already given up"
    with scenarios {
  play(() => {
    (Maple { twos, ava, .. }, _) = with_full_twos()
    ava.give_up(10)
    twos.close(12)
    expect ava.give_up_range(6, 14) == [8, 9, 11].map(march)
    expect ava.give_up_range(6, 14).is_empty()
    twos.reopen(12)
    expect ava.day(12).kind is :regular
  })
}

test "a range goes by the enrollment on each date" with scenarios {
  play(() => {
    ones = Maple().ones
    dot = ones.family("Dot", [:monday])
    ones.change(dot, child => {
      child.changes = [ones.from(15, [:tuesday])]
      child.last_day = march(23)
    })

    expect dot.give_up_range(1, 31) == [1, 8, 16, 23].map(march)
    expect dot.take_back_range(1, 31) == taken_back([1, 8, 16, 23])
  })
}

test "a range leaves extra-day requests as they are" with scenarios {
  play(() => {
    ones = Maple().ones
    dot = ones.family("Dot", [:monday])
    for day in [9, 10] { dot.ask(day) }
    ones.grant(dot, 9)
    before = [9, 10].map(day => dot.request(day))
    expect dot.give_up_range(8, 12) == [march(8)]
    expect [9, 10].map(day => dot.request(day)) == before
    expect dot.take_back_range(8, 12) == taken_back([8])
    expect [9, 10].map(day => dot.request(day)) == before
    expect before.map(it => it.status) == [:granted, :waiting]
  })
}

test "a director can give up the last day that can be planned" with scenarios {
  play(() => {
    Maple { twos, ava, .. } = Maple()
    last = date(8, 30)
    expect twos.director.send(Server.absences.give_up_range(ava.id, last, last)) == [last]
  })
}

// What the family's calendar says of every day that can be planned.
fn whole_calendar(family: Family) -> List<calendar.Day> {
  [0, 4, 8, 12, 16, 20, 24].flat_map(weeks => {
    from = days.plus(march(1), weeks * 7)
    family.parent.send(Server.calendar.of_child(family.id, from)).shown
  })
}

test "a range that's refused says why, and saves nothing" with scenarios {
  play(() => {
    (Maple { river, ava, .. }, ben) = with_full_twos()
    for day in [march(2), march(9), date(8, 24)] {
      ava.parent.send(Server.absences.give_up(ava.id, day))
    }

    before = whole_calendar(ava)
    for (sender, first, last, reason) in [
      (ava.parent, march(12), march(8), "The last date can't be before the first."),
      (ava.parent, date(2, 26), march(5), "The first date has already passed."),
      (ava.parent, date(8, 23), date(8, 31), "The last date can't be more than 26 weeks ahead."),
      (ben.parent, march(8), march(12), "That child isn't listed under your account."),
      (river.director, march(8), march(12), "That child isn't listed under your account."),
    ] {
      expect sender.send(Server.absences.give_up_range(ava.id, first, last)) fails e
        and e.message == reason
      expect sender.send(Server.absences.take_back_range(ava.id, first, last)) fails e
        and e.message == reason
      expect whole_calendar(ava) == before
    }
  })
}

test "a range can begin today until midnight at the center" with scenarios {
  play(() => {
    ava = open_site("Maple", zone: "America/Los_Angeles").family("Ava", [:monday])
    wait(22h)  // It's Tuesday in UTC, but 11 on Monday night in Los Angeles.
    expect ava.give_up_range(1, 5) == [march(1)]
    wait(1h)
    expect ava.give_up_range(1, 5) fails e and e.message == "The first date has already passed."
  })
}

test "days are taken back however they were given up, and send no mail" with scenarios {
  play(() => {
    (Maple { twos, ava, .. }, _) = with_full_twos()
    _ = ava.give_up_range(8, 19)
    ava.give_up(22)
    since = checkpoint()
    expect ava.take_back_range(17, 26) == taken_back([17, 18, 19, 22])
    expect (twos.count(16), twos.count(17)) == (1, 2) and mails(since, "ava").is_empty()
    expect ava.take_back_range(17, 26) == taken_back([])
    ava.take_back(16)
    expect (twos.count(15), twos.count(16)) == (1, 2)
  })
}

test "a day that has since been closed is taken back with its range, though not alone"
    with scenarios {
  play(() => {
    (Maple { twos, ava, cal, .. }, _) = with_full_twos()
    _ = ava.give_up_range(8, 12)
    twos.close(12)
    expect ava.take_back(12) fails e and e.message == "The center is closed that day."
    expect ava.take_back_range(8, 12) == taken_back([8, 9, 10, 11, 12])
    expect ava.day(12).kind is :unavailable and ava.day(12).closed_for == "Training"
    twos.reopen(12)
    cal.ask(12)
    expect (ava.day(12).kind, twos.count(12), cal.day(12).fit) == (:regular, 2, :no_space)
  })
}

test "a closed day with no free place stays given up, and is named" with scenarios {
  play(() => {
    (Maple { twos, ava, .. }, _) = with_full_twos()
    _ = ava.give_up_range(8, 12)
    eli = toddler("Eli", twos.room_id, [:friday])
    _ = twos.director.send(Server.children.enroll(ChildDetails {
      ..eli,
      first_day: march(12),
      last_day: march(12),
    }))

    twos.close(12)
    expect ava.take_back_range(8, 12) == taken_back([8, 9, 10, 11], no_free_place: [12])
    twos.reopen(12)
    roll = twos.roll(12)
    expect twos.count(12) == 2 and roll.regulars.map(it => it.name) == ["Ben", "Eli"]
  })
}

test "a closed day that's asked for at a sister center stays given up, and is named"
    with scenarios {
  play(() => {
    Maple { twos, river, ava, .. } = Maple()
    _ = ava.give_up_range(11, 12)
    ava.ask_at(river, 12)
    twos.close(12)
    expect ava.take_back_range(8, 14) == taken_back([11], requested: [12])
    expect ava.day(12).kind is :waiting
  })
}

test "closing a day and reopening it neither takes it back nor gives it up" with scenarios {
  play(() => {
    (Maple { twos, ava, .. }, ben) = with_full_twos()
    ava.give_up(12)
    twos.close(12)
    expect ben.give_up_range(11, 12) == [march(11)]
    twos.reopen(12)
    expect (ava.day(12).kind, ben.day(12).kind) == (:given_up, :regular)
  })
}

test "a day with no free place stays given up, and one that's only asked for doesn't"
    with scenarios {
  play(() => {
    (Maple { twos, ava, cal, .. }, _) = with_full_twos()
    _ = ava.give_up_range(8, 12)
    for day in [9, 10] { cal.ask(day) }
    twos.grant(cal, 9)
    expect ava.take_back_range(8, 12) == taken_back([8, 10, 11, 12], no_free_place: [9])
    expect (ava.day(9).kind, cal.day(9).kind, cal.day(10).kind)
      == (:no_free_place, :granted, :waiting)
    expect twos.count(9) == 2
  })
}

test "a day stays given up while the family has a request open for it" with scenarios {
  play(() => {
    Maple { river, ava, .. } = Maple()
    _ = ava.give_up_range(8, 12)
    for day in [9, 10] { ava.ask_at(river, day) }
    river.grant(ava, 10)
    for day in [11, 12] { ava.ask(day) }
    ava.withdraw(12)
    expect ava.take_back_range(8, 12) == taken_back([8, 12], requested: [9, 10, 11])
    expect [9, 10, 11].map(day => ava.day(day).kind) == [:waiting, :granted, :waiting]
  })
}

test "a day is taken back into the room that the child has on that date" with scenarios {
  play(() => {
    (Maple { ones, twos, .. }, _) = with_full_twos()
    dot = ones.family("Dot", [:monday])
    _ = dot.give_up_range(8, 22)
    ones.plan(dot, [twos.from(15, [:monday]), ones.from(22, [:monday])])
    expect dot.take_back_range(8, 22) == taken_back([8, 22], no_free_place: [15])
  })
}

test "a range that's taken back races a grant, and only one of them gets the place" with scenarios {
  play(() => {
    (Maple { twos, ava, cal, .. }, _) = with_full_twos()
    _ = ava.give_up_range(8, 10)
    cal.ask(9)
    granting = Server.answers.grant(twos.seen(cal, 9), none)
    simulate(only: [], () => {
      (granted, outcome) = tasks.all(
        () => twos.director.post_call(granting).status() == 200,
        () => ava.take_back_range(8, 10),
      )

      expect outcome
        == if granted { taken_back([8, 10], no_free_place: [9]) } else { taken_back([8, 9, 10]) }
      expect twos.count(9) == 2
    })
  })
}

test "two people give up ranges that overlap, and each date is listed to just one" with scenarios {
  play(() => {
    Maple { twos, ava, .. } = Maple()
    at_desk = Family { ..ava, parent: twos.director }
    simulate(only: [], () => {
      (early, late) = tasks.all(() => ava.give_up_range(8, 16), () => at_desk.give_up_range(11, 19))
      expect (early + late).sorted() == two_weeks.map(march)
    })
  })
}

test "a range is saved whole and once, and lists its dates, whatever fails" with scenarios {
  play(() => {
    Maple { twos, ava, .. } = Maple()
    giving_up = Server.absences.give_up_range(ava.id, march(8), march(19))
    same_call = ava.parent.with_header("idempotency-key", "the-vacation")
    _ = simulate(() => same_call.post_call(giving_up))
    expect same_call.send(giving_up) == two_weeks.map(march)
    expect two_weeks.all(day => twos.count(day) == 0)
  })
}
