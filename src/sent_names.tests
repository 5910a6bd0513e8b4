// A page that was left open across an upgrade goes on using the names of its own release. These are
// the ones that the code now calls something else, and a parameter that would be if it could.
import json
import server/scenarios
import ../share/days { march }
import ./absences
import ./calendar
import ./children
import ./desk
import ./fixtures { Maple, with_full_twos }
import ./main { play }

test "the server still uses the names that an earlier page knows" with scenarios {
  play(() => {
    (Maple { twos, river, ava, cal, .. }, _) = with_full_twos()
    ava.give_up(9)
    twos.set_teachers(9, 0)
    cal.ask(10)

    shown = ava.parent.post_call(Server.calendar.of_child(ava.id, none))
    expect [`"plan":"given_away"`, `"sisters":[{`, `"plans":{`].all(name => shown.contains(name))
    kept = ava.parent.post_call(Server.absences.take_back_range(ava.id, march(8), march(9)))
    expect kept.contains(`"needed":["2027-03-09"]`)
    expect twos.director.post_call(Server.desk.waiting(twos.id)).contains(`"sisters":[{`)
    expect twos.director.post_call(Server.children.list(twos.id)).contains(`"plans":{`)

    move =
      json.fill(`{"child_id": ?, "day": "2027-03-10", "sister_room_id": ?}`, cal.id, river.room_id)
    same_call = cal.parent.with_header("idempotency-key", "the-move")
    expect same_call.post("/_calls/requests/move", move).status() == 200
    expect cal.request(10).center == "River"
  })
}
