import calls { Seen }
import server/scenarios { Checkpoint, checkpoint, kill, last_as_reply, set_peer, start, wait }
import ./account { signed_in }
import ./answers
import ./centers
import ./fixtures { Site, open_site }
import ./main { play }
import ./requests

test "a family is mailed each answer, with no name or note in it" with scenarios {
  play(() => {
    maple = open_site("Maple")
    (kit, outcome) = (maple.family("Kit"), each("granted", "declined"))
    kit.ask(2)
    since = checkpoint()
    if outcome == "granted" { maple.grant(kit, 2) } else { maple.decline(kit, 2, reply: "Lice") }
    wait(1m)

    sent = since.outgoing_calls("MAIL kit@example.com")
    expect sent.size == 1
    body = last_as_reply(sent).body
    expect body.lines()[0] == "Your extra day at Maple on Tue, Mar 2 has been {outcome}."
    expect not body.contains("Kit") and not body.contains("Lice")
  })
}

test "an address that has no account isn't mailed" with scenarios {
  play(() => {
    maple = open_site("Maple")
    maple.director.send(Server.requests.ask(maple.enroll("Kit"), days.march(2), "They phoned"))
    (waiting, since) = (maple.waiting(), checkpoint())
    _ = maple.director.send(Server.answers.grant(Seen.of(waiting[0].asked), none))
    wait(1m)
    expect since.outgoing_calls("MAIL kit@example.com").is_empty()
  })
}

test "a family hears of a canceled day, even if its room is removed before the mail goes"
    with scenarios {
  play(() => {
    (kit, river) = (open_site("Maple").family("Kit"), open_site("River"))
    kit.ask_at(river, 9)
    river.grant(kit, 9)
    wait(1m)
    set_peer("smtp", :down)
    since = checkpoint()
    river.cancel(kit, 9, reply: "The room is flooded")
    river.remove_room()
    wait(1m)
    set_peer("smtp", :ok)
    wait(1h)
    expect subjects(since) == ["Your extra day at River on Tue, Mar 9 has been canceled"]
  })
}

type Answer = granted | declined | canceled
type Aftermath = nothing | restart | close_day | remove_room | remove_center

test "whatever the center does while mail is held up, a family gets its last answer and no other"
    with scenarios {
  set_time_limit(3m)
  play(() => {
    (kit, river) = (open_site("Maple").family("Kit"), open_site("River"))
    kit.ask_at(river, 9)
    (answer, admin) = (Answer.all[each(0..3)], signed_in("admin"))
    set_peer("smtp", :down)
    since = checkpoint()
    if answer is :declined { river.decline(kit, 9) } else { river.grant(kit, 9) }
    if answer is :canceled { river.cancel(kit, 9) }

    follow_with(Aftermath.all[each(0..5)], Site { ..river, director: admin }) catch refusal {
      expect answer is :granted and refusal.kind is :invalid
    }

    wait(1m)
    set_peer("smtp", :ok)
    wait(1h)
    expect Set.of(subjects(since))
      == Set.of(["Your extra day at River on Tue, Mar 9 has been {answer.name}"])
  })
}

fn follow_with(aftermath: Aftermath, site: Site) {
  match aftermath {
    :nothing => {}
    :restart => {
      kill()
      start([])
    }
    :close_day => site.close(9)
    :remove_room | :remove_center => {
      site.remove_room()
      if aftermath is :remove_center { site.director.send(Server.centers.remove(site.id)) }
    }
  }
}

fn subjects(since: Checkpoint) -> List<Text> {
  since.outgoing_calls("MAIL kit@example.com").map(mail => mail.header("Subject"))
}
