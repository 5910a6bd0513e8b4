import calls
import server/scenarios { checkpoint, last_as_reply, wait }
import ./answers
import ./desk
import ./fixtures { open_site }
import ./main { play }
import ./requests

test "a family is mailed each answer, with no name or note in it" with scenarios {
  play(() => {
    maple = open_site("Maple")
    (kit, outcome) = (maple.family("Kit"), each("granted", "declined"))
    kit.ask(2)
    since = checkpoint()
    if outcome == "granted" { maple.grant(kit, 2) } else { maple.decline(kit, 2, reply: "Lice") }
    wait(1m)

    sent = since.outgoing_calls("MAIL kit@example.com")
    expect sent.size == 1
    body = last_as_reply(sent).body
    expect body.lines()[0] == "Your extra day at Maple on Tue, Mar 2 has been {outcome}."
    expect not body.contains("Kit") and not body.contains("Lice")
  })
}

test "an address that has no account isn't mailed" with scenarios {
  play(() => {
    maple = open_site("Maple")
    maple.director.send(Server.requests.ask(maple.enroll("Kit"), days.march(2), "They phoned"))
    (waiting, since) = (maple.director.send(Server.desk.waiting(maple.id)), checkpoint())
    _ = maple.director.send(Server.answers.grant(calls.Seen.of(waiting[0].asked), none))
    wait(1m)
    expect since.outgoing_calls("MAIL kit@example.com").is_empty()
  })
}
