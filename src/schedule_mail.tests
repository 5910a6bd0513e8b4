import email { Email }
import server/scenarios { checkpoint, kill, set_peer, start, wait }
import ../share/days { march }
import ./account { joined }
import ./children { ChildDetails }
import ./fixtures { Family, Maple, ducklings, mails, open_site, toddler }
import ./main { play }

// The director confirms more dates than they need to, and a mail only lists those that were undone.
const too_many: List<Int> = [9, 16]

test "each parent who is listed and has an account is mailed new regular days, once"
    with scenarios {
  play(() => {
    maple = open_site("Maple")
    (kit, _) = (maple.family("Kit", [:monday]), joined("lee"))
    (second, since) = (each("kit", "lee", "stranger"), checkpoint())
    maple.change(kit, child => {
      child.second_email = Email.read("{second}@example.com")
      child.weekdays = []
    }, confirmed: too_many)

    [mail] = mails(since, "kit") else panic("one mail should have gone")
    expect mail.lines()[0] == "Your child's regular days at Maple were changed to: none."
    expect not mail.contains("Mar")
    expect mails(since, "lee").size == if second == "lee" { 1 } else { 0 }
    expect mails(since, "stranger").is_empty()
  })
}

test "nobody is mailed about an enrollment, a new room, or the same days in another order"
    with scenarios {
  play(() => {
    (maple, parent) = (open_site("Maple"), joined("Kit"))
    since = checkpoint()
    kit = Family { parent, id: maple.enroll("Kit", [:monday, :friday]) }
    kit.ask(9)
    room_id = maple.add_room(ducklings).room_id
    maple.change(kit, child => { child.room_id = room_id }, confirmed: too_many)
    maple.change(kit, child => {
      child.weekdays = [:friday, :monday, :friday]
    }, confirmed: too_many)

    expect mails(since, "kit").is_empty()
  })
}

test "a mail that's held up keeps its dates, gives the latest days, and skips a former parent"
    with scenarios {
  play(() => {
    maple = open_site("Maple")
    (kit, _) = (maple.family("Kit", [:monday]), joined("lee"))
    maple.change(kit, child => {
      child.second_email = Email.read("lee@example.com")
    }, confirmed: too_many)

    kit.ask(9)
    set_peer("smtp", :down)
    maple.change(kit, child => { child.weekdays = [:monday, :tuesday] }, confirmed: too_many)
    maple.change(kit, child => { child.weekdays = [:monday] }, confirmed: too_many)
    maple.change(kit, child => { child.second_email = none }, confirmed: too_many)
    kill()
    start([])
    wait(1m)
    since = checkpoint()
    set_peer("smtp", :ok)
    wait(1h)

    sent = mails(since, "kit")
    expect sent.size == 2 and sent.all(mail => mail.contains(": Monday."))
    expect sent.count(mail => mail.contains("these extra days: Tue, Mar 9.")) == 1
    expect mails(since, "lee").is_empty()
  })
}

test "each edit of a child's dates sends one mail, with all that's planned" with scenarios {
  play(() => {
    Maple { ones, twos, .. } = Maple()
    (parent, since) = (joined("Kit"), checkpoint())
    details = ChildDetails { ..toddler("Kit", ones.room_id, [:monday]), last_day: march(31) }
    kit = Family { parent, id: ones.director.send(Server.children.enroll(details)) }
    expect mails(since, "kit").is_empty()

    ones.change(kit, child => {
      child.first_day = march(2)
      child.changes = [twos.from(15, [:friday]), ones.from(22, [])]
    })

    [first] = mails(since, "kit") else panic("one mail should have gone")
    expect first.lines()[..7] == [
      "Your child's dates at Maple were changed. Their regular days were left as: Monday.",
      "",
      "This is all that's planned:",
      "First day: Tue, Mar 2, 2027",
      "From Mon, Mar 15, 2027: Twos (Fri)",
      "From Mon, Mar 22, 2027: Ones (No regular days)",
      "Last day: Wed, Mar 31, 2027",
    ]
    expect not first.contains("Kit") and not first.contains("since")

    ones.plan(kit, [ones.from(22, []), twos.from(15, [:friday, :friday])])
    expect mails(since, "kit").size == 1

    ones.change(kit, child => match each(0..4) {
      0 => child.first_day = none
      1 => child.last_day = march(30)
      2 => child.changes[0].room_id = ones.room_id
      else => child.weekdays = []
    })

    [_, second] = mails(since, "kit") else panic("one more mail should have gone")
    expect second.contains("From Mon, Mar 22, 2027: Ones")
  })
}

test "a mail that's held up gives the latest dates, even if its room has gone" with scenarios {
  play(() => {
    Maple { ones, twos, cal, .. } = Maple()
    set_peer("smtp", :down)
    twos.plan(cal, [ones.from(15, [:monday])])
    twos.plan(cal, [])
    ones.remove_room()
    wait(1m)
    since = checkpoint()
    set_peer("smtp", :ok)
    wait(1h)

    sent = mails(since, "cal")
    expect sent.size == 2 and sent.all(mail => mail.contains("no first day, last day or planned"))
    expect sent.count(mail => mail.contains("Ones (Mon)") and mail.contains("changed since")) == 1
  })
}
