import calls { Edit }
import email { Email }
import server/scenarios { Checkpoint, checkpoint, kill, set_peer, start, wait }
import ../share/days { march }
import ./account { joined }
import ./children { ChildDetails }
import ./fixtures { Family, Site, ducklings, open_site }
import ./main { play }
import ./rooms

// The text of each mail that has gone to this parent, once there has been time to send it.
pub fn mails(since: Checkpoint, name: Str) -> List<Text> {
  wait(1m)
  since.outgoing_calls("MAIL {name}@example.com").map(mail => mail.body)
}

// The site has only this child. The director confirms more dates than they need to.
fn change(site: Site, family: Family, make_edit: fn(edit ChildDetails)) {
  saved = site.director.send(Server.children.list(site.id))[0].details
  var changed = copy saved
  make_edit(edit changed)
  confirmed = [9, 16].map(march)
  _ = site.director.send(Server.children.update(family.id, Edit.of(saved, changed), confirmed))
}

test "each parent who is listed and has an account is mailed new regular days, once"
    with scenarios {
  play(() => {
    maple = open_site("Maple")
    (kit, _) = (maple.family("Kit", [:monday]), joined("lee"))
    (second, since) = (each("kit", "lee", "stranger"), checkpoint())
    change(maple, kit, child => {
      child.second_email = Email.read("{second}@example.com")
      child.weekdays = []
    })

    [mail] = mails(since, "kit") else panic("one mail should have gone")
    expect mail.lines()[0] == "Your child's regular days at Maple were changed to: none."
    expect not mail.contains("Mar")
    expect mails(since, "lee").size == if second == "lee" { 1 } else { 0 }
    expect mails(since, "stranger").is_empty()
  })
}

test "nobody is mailed about an enrollment, a new room, or the same days in another order"
    with scenarios {
  play(() => {
    (maple, parent) = (open_site("Maple"), joined("Kit"))
    since = checkpoint()
    kit = Family { parent, id: maple.enroll("Kit", [:monday, :friday]) }
    kit.ask(9)
    room_id = maple.director.send(Server.rooms.add(maple.id, ducklings))
    change(maple, kit, child => { child.room_id = room_id })
    change(maple, kit, child => { child.weekdays = [:friday, :monday, :friday] })
    expect mails(since, "kit").is_empty()
  })
}

test "a mail that's held up keeps its dates, gives the latest days, and skips a former parent"
    with scenarios {
  play(() => {
    maple = open_site("Maple")
    (kit, _) = (maple.family("Kit", [:monday]), joined("lee"))
    change(maple, kit, child => { child.second_email = Email.read("lee@example.com") })
    kit.ask(9)
    set_peer("smtp", :down)
    change(maple, kit, child => { child.weekdays = [:monday, :tuesday] })
    change(maple, kit, child => { child.weekdays = [:monday] })
    change(maple, kit, child => { child.second_email = none })
    kill()
    start([])
    wait(1m)
    since = checkpoint()
    set_peer("smtp", :ok)
    wait(1h)

    sent = mails(since, "kit")
    expect sent.size == 2 and sent.all(mail => mail.contains(": Monday."))
    expect sent.count(mail => mail.contains("these extra days: Tue, Mar 9.")) == 1
    expect mails(since, "lee").is_empty()
  })
}
