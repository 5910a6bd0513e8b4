import tasks
import server/scenarios { kill, start, wait }
import ../share/days
import ./fixtures { full_on_tuesdays, open_site }
import ./main { play }
import ./absences

test "a grant needs a free place or one more teacher, and never passes the size" with scenarios {
  play(() => {
    (maple, _) = full_on_tuesdays()
    (cal, dot) = (maple.family("Cal"), maple.family("Dot"))
    cal.ask(2)
    dot.ask(2)
    expect maple.grant(cal, 2) fails e and e.message.contains("only fits with one more teacher")
    expect maple.director.send(Server.answers.grant(maple.seen(cal, 2), 2))
    expect maple.grant(dot, 2, may_add_teacher: true) fails e
      and e.message.contains("can't take another child")
    expect (cal.day(2).kind, dot.day(2).kind) == (:granted, :waiting)
  })
}

test "no teacher is added if a place has opened since the director looked" with scenarios {
  play(() => {
    (maple, ava) = full_on_tuesdays()
    cal = maple.family("Cal")
    cal.ask(2)
    ava.give_up(2)
    expect not maple.director.send(Server.answers.grant(maple.seen(cal, 2), 2))
    expect (maple.count(2), maple.teachers(2), ava.day(2).kind) == (2, 1, :no_free_place)
  })
}

test "the oldest request for a room and day is answered first" with scenarios {
  play(() => {
    maple = open_site("Maple")
    (cal, dot) = (maple.family("Cal"), maple.family("Dot"))
    dot.ask(2)
    for day in [2, 3] { cal.ask(day) }
    expect maple.grant(cal, 2) fails e and e.message.contains("An older request")
    expect maple.decline(cal, 2) fails e and e.message.contains("An older request")
    maple.grant(cal, 3)

    // Asking again goes to the back of the line.
    maple.decline(dot, 2)
    dot.ask(2)
    expect maple.grant(dot, 2) fails e and e.message.contains("An older request")
    maple.grant(cal, 2)
  })
}

test "a day can be taken back until it's granted to another child" with scenarios {
  play(() => {
    (maple, ava) = full_on_tuesdays()
    cal = maple.family("Cal")
    ava.give_up(2)
    cal.ask(2)
    ava.take_back(2)

    ava.give_up(2)
    maple.grant(cal, 2)
    kill()
    start([])
    expect ava.day(2).kind is :no_free_place
    expect ava.take_back(2) fails e and e.message.contains("no free place")

    cal.withdraw(2)
    ava.take_back(2)
  })
}

test "a given-up day with no free place can be asked for, but not also taken back" with scenarios {
  play(() => {
    (maple, ava) = full_on_tuesdays()
    cal = maple.family("Cal")
    ava.give_up(2)
    cal.ask(2)
    maple.grant(cal, 2)
    ava.ask(2)
    maple.grant(ava, 2, may_add_teacher: true)
    cal.withdraw(2)
    expect ava.take_back(2) fails e and e.message.contains("Withdraw the request first.")
  })
}

test "an answer from a screen that's out of date changes nothing" with scenarios {
  play(() => {
    maple = open_site("Maple")
    cal = maple.family("Cal")
    cal.ask(2)
    granting = Server.answers.grant(maple.seen(cal, 2), none)
    cal.withdraw(2)
    expect maple.director.send(granting) fails e and e.message.contains("is now withdrawn")
    cal.ask(2)
    expect maple.director.send(granting) fails e and e.code == "changed_elsewhere"

    too_late = Server.answers.grant(maple.seen(cal, 2), none)
    wait(48h)
    expect maple.director.send(too_late) fails e and e.message == "That day has already passed."
  })
}

test "only the room's director answers" with scenarios {
  play(() => {
    maple = open_site("Maple")
    cal = maple.family("Cal")
    for day in [2, 3] { cal.ask(day) }
    maple.grant(cal, 3)
    (waiting, granted) = (maple.seen(cal, 2), maple.seen(cal, 3))
    for other in [copy cal.parent, open_site("River").director] {
      expect other.send(Server.answers.grant(waiting, 2)) fails e and e.kind is :not_found
      expect other.send(Server.answers.decline(waiting, "")) fails e and e.kind is :not_found
      expect other.send(Server.answers.cancel(granted, "")) fails e and e.kind is :not_found
    }
  })
}

test "two grants and a taking back race for one place, and exactly one gets it" with scenarios {
  play(() => {
    (maple, ava) = full_on_tuesdays()
    askers = [maple.family("Cal"), maple.family("Dot")]
    ava.give_up(2)
    for family in askers { family.ask(2) }
    grants = askers.map(family => Server.answers.grant(maple.seen(family, 2), none))
    simulate(only: [], () => {
      replies = tasks.map_index(3, i => match grants.get(i) {
        some(call) => maple.director.post_call(call)
        none => ava.parent.post_call(Server.absences.take_back(ava.id, days.march(2)))
      })

      expect replies.count(reply => reply.status() == 200) == 1
    })
  })
}

test "a grant and its teacher are saved together and once, whatever fails" with scenarios {
  play(() => {
    (maple, ava) = full_on_tuesdays()
    cal = maple.family("Cal")
    cal.ask(2)
    granting = Server.answers.grant(maple.seen(cal, 2), 2)
    same_call = maple.director.with_header("idempotency-key", "the-grant")
    _ = simulate(() => same_call.post_call(granting))
    expect same_call.send(granting) and cal.day(2).kind is :granted

    // Ava's place only stays free if the second teacher was saved too.
    ava.give_up(2)
    expect ava.day(2).kind is :given_up
  })
}
