import calls { Edit, Seen }
import email { Email }
import time { Date }
import server/access_test { Customer }
import server/scenarios { Reply, TestClient, anonymous }
import server/two_worlds
import ../share/days { Weekday, march }
import ./account { joined, signed_in }
import ./centers
import ./children { ChildDetails }
import ./fixtures { Family, Site, ducklings, open_site, toddler }
import ./main { play }
import ./people { invited }
import ./records { RoomDetails }
import ./rooms
import ./roll
import ./answers
import ./absences
import ./requests
import ./warnings

// This fails if one center's people can see or change what's another's, if a parent can use what's
// for directors, or if either can use what's for admins. It finds each export by itself, including
// any that's added later.
test "each route keeps users apart" with scenarios {
  set_time_limit(10m)
  access_test.run(play, set_up_center, [
    :shared("/_calls/account/join"),
    :shared("/_calls/reset/*"),
  ])
}

// This lists what a parent may use, so that a route that's added later is refused too.
const not_for_parents = """
  /_calls/* except /_calls/account/* /_calls/reset/* /_calls/session /_calls/sign_out
  /_calls/calendar/* /_calls/absences/* /_calls/requests/*
  """

// This is called for each of two directors, on one server.
fn set_up_center(name: Str) -> Customer {
  (signed_out, admin) = (joined("old-{name}"), signed_in("admin"))
  expect signed_out.post("/_calls/sign_out", "").status() == 204
  (leaver, leaver_id) = invited("left-{name}", :admin)

  // The two customers' ages don't overlap, so neither is offered as the other's sister center.
  years = if name == access_test.names[0] { 2 } else { 5 }
  (from_months, until_months) = (years * 12 - 6, years * 12 + 6)
  room = RoomDetails { ..ducklings, name: "Room of {name}", from_months, until_months }
  site = open_site(name, room: room)
  born = Date { year: 2027 - years, month: 3, day: 10 }
  child = ChildDetails { ..toddler("child-{name}", site.room_id, [:monday]), born }
  family = Family {
    parent: with_changed_password(joined(child.name)),
    id: site.director.send(Server.children.enroll(child)),
  }

  use_records(site, room, ChildDetails { ..toddler("other-{name}", site.room_id, [:friday]), born })
  use_sister(site, family, name, room)
  use_requests(site, family, name)
  Customer {
    people: [site.director, family.parent],
    staff: [copy admin],  // They may see every user's data.
    staff_only: ["/_calls/people/*", "/_calls/centers/*", "/_calls/sample/*"],
    refused: [(signed_out, "/_calls/account/me"), (family.parent, not_for_parents)],
    leavers: [(leaver, admin.new_call(Server.people.set_disabled(leaver_id, true)))],
  }
}

// These four send the calls whose arguments the test couldn't make up.
fn with_changed_password(client: TestClient) -> TestClient {
  client.with_login(client.post_call(Server.account.change_password("a-password", "a-password")))
}

fn use_records(site: Site, room: RoomDetails, details: ChildDetails) {
  director = site.director
  spare_id = director.send(Server.rooms.add(site.id, room))
  _ = director.send(Server.rooms.update(site.room_id, Edit.of(room, room)))
  director.send(Server.rooms.remove(spare_id, Seen.of(room)))

  staying_id = director.send(Server.children.enroll(details))
  leaving_id = director.send(Server.children.enroll(details))
  full_time = ChildDetails {
    ..details,
    weekdays: Weekday.all,
    second_email: details.parent_email,
    first_day: march(1),
    last_day: march(31),
    changes: [site.from(29, Weekday.all), site.from(30, [])],
  }

  _ = director.send(Server.children.at_stake(staying_id, full_time))
  _ = director.send(Server.children.enroll(ChildDetails { ..full_time, first_day: march(29) }))
  _ = director.send(Server.children.update(staying_id, Edit.of(details, full_time), [
    march(5), march(12),
  ]))
  director.send(Server.children.remove(leaving_id, Seen.of(details)))
  director.send(Server.roll.set_teachers(site.room_id, march(12), Seen.of(1), 0))
}

fn use_sister(site: Site, family: Family, name: Str, room: RoomDetails) {
  admin = signed_in("admin")
  listed =
    admin.send(Server.centers.list()).first_where(it => it.id == site.id) else panic("not listed")
  annex_id =
    admin.send(Server.centers.add(centers.Details { ..listed.details, name: "Annex of {name}" }))
  annex = Site { ..site, id: annex_id }.add_room(room)
  family.ask_at(annex, 9, note: "A note from {name}")
  for day in [10, 11] { family.ask(day) }
  family.move_to(annex, 10)
}

fn use_requests(site: Site, family: Family, name: Str) {
  family.give_up(8)
  _ = family.give_up_range(15, 26)
  _ = family.take_back_range(19, 26)
  for day in [2, 3, 4, 5, 16] { family.ask(day, note: "A note from {name}") }
  family.withdraw(16)

  // The parent is only made to try a call that works once if they send nothing after it.
  on_desk = Family { ..family, parent: site.director }
  for day in [2, 3] { site.grant(on_desk, day) }
  site.cancel(on_desk, 3, reply: "A reply to {name}")
  site.decline(on_desk, 4, reply: "A reply to {name}")
}

// ## Secrets
// Each of these plays a scene twice, changing only a secret, and fails if any route then sends an
// outsider something different.

test "only an admin can tell what a member's email address is" with scenarios {
  set_time_limit(5m)
  two_worlds.run(play, worlds => {
    (admin, (bo, _)) = (signed_in("admin"), invited("bo"))
    _ = worlds.secretly_either(
      owner: admin,
      outsiders: [bo, anonymous()],
      () => admin.post_call(Server.people.invite("Ann", "ann@example.com", :parent)),
      () => admin.post_call(Server.people.invite("Ann", "amy@example.com", :parent)),
    )
  })
}

test "a parent can't tell who else is in their child's room" with scenarios {
  set_time_limit(5m)
  two_worlds.run(play, worlds => {
    maple = open_site("Maple")
    ben = toddler("Ben", maple.room_id, [:tuesday])
    bea = ChildDetails { ..toddler("Bea", maple.room_id, [:tuesday]), born: march(1) }
    cal = maple.family("Cal")
    enrolled = worlds.secretly_either(
      owner: maple.director,
      outsiders: [cal.parent],
      () => maple.director.post_call(Server.children.enroll(ben)),
      () => maple.director.post_call(Server.children.enroll(bea)),
    )
    pry(cal.parent, enrolled.text_at(""), ben, maple.room_id)
  })
}

test "a parent can't tell which family gave up a day or asked for one, or why" with scenarios {
  set_time_limit(5m)
  two_worlds.run(play, worlds => {
    maple = open_site("Maple")
    (ava_id, ben_id) = (maple.enroll("Ava", [:tuesday]), maple.enroll("Ben", [:tuesday]))
    cal = maple.family("Cal")
    _ = worlds.secretly_either(
      owner: maple.director,
      outsiders: [cal.parent],
      () => swap_days(maple, ava_id, "Surgery"),
      () => swap_days(maple, ben_id, "Funeral"),
    )
    for day in [2, 3] { cal.ask(day) }
    pry(cal.parent, ava_id, toddler("Ava", maple.room_id, [:tuesday]), maple.room_id)
  })
}

fn swap_days(site: Site, child_id: Str, note: Str) -> Reply {
  site.director.send(Server.absences.give_up(child_id, march(2)))
  site.director.post_call(Server.requests.ask(child_id, march(3), note))
}

test "a parent can't tell which family was granted or declined, or what the director replied"
    with scenarios {
  set_time_limit(10m)
  two_worlds.run(play, worlds => {
    (maple, river) = (open_site("Maple"), open_site("River"))
    (ava, ben) = (maple.family("Ava"), maple.family("Ben"))

    // River's director is a parent at Maple.
    neighbors = [
      maple.family("Cal"),
      Family { parent: river.director, id: maple.enroll("river-director") },
    ]
    for family in [ava, ben, neighbors[0], neighbors[1]] { family.ask(2) }
    _ = worlds.secretly_either(
      owner: maple.director,
      outsiders: neighbors.map(family => copy family.parent),
      () => answer_both(
        maple,
        ava,
        ben,
        "Ask again once the fees are paid",
        is_first_granted: true,
      ),
      () => answer_both(maple, ava, ben, "Not while they have a fever", is_first_granted: false),
    )
    for family in neighbors {
      family.ask(3)
      family.move_to(river, 3)
      pry(family.parent, ava.id, toddler("Ava", maple.room_id, []), river.room_id)
    }
  })
}

// One family is granted March 2. The other is declined, and has March 3 granted and then canceled.
fn answer_both(
  site: Site,
  first: Family,
  second: Family,
  reply: Str,
  is_first_granted: Bool,
) -> Reply {
  if is_first_granted { site.grant(first, 2) } else { site.decline(first, 2, reply: reply) }
  if is_first_granted { site.decline(second, 2, reply: reply) } else { site.grant(second, 2) }
  unlucky = if is_first_granted { second } else { first }
  unlucky.ask(3)
  site.grant(unlucky, 3)
  site.director.post_call(Server.answers.cancel(site.seen(unlucky, 3), reply))
}

// Sends the calls whose arguments two_worlds couldn't make up, so that their refusals are
// compared.
fn pry(outsider: TestClient, child_id: Str, guess: ChildDetails, sister_room_id: Str) {
  replies = [
    outsider.post_call(Server.children.enroll(guess)),
    outsider.post_call(Server.children.update(child_id, Edit.of(guess, guess))),
    outsider.post_call(Server.children.at_stake(child_id, ChildDetails { ..guess, weekdays: [] })),
    outsider.post_call(Server.children.at_stake(child_id, ChildDetails {
      ..guess,
      weekdays: Weekday.all,
    })),
    outsider.post_call(Server.warnings.first_overfilled(child_id)),
    outsider.post_call(Server.children.remove(child_id, Seen.of(guess))),
    outsider.post_call(Server.absences.give_up(child_id, march(2))),
    outsider.post_call(Server.absences.give_up_range(child_id, march(1), march(31))),
    outsider.post_call(Server.absences.take_back_range(child_id, march(1), march(31))),
    outsider.post_call(Server.roll.of_room(guess.room_id, march(2))),
    outsider.post_call(Server.requests.move(child_id, march(3), sister_room_id)),
  ]
  expect replies.all(reply => reply.status() == 404)
}

test "a sister center's director can't tell a visitor's calendar, dates, other notes or parents"
    with scenarios {
  set_time_limit(10m)
  two_worlds.run(play, worlds => {
    (maple, river) = (open_site("Maple"), open_site("River"))
    cal = maple.family("Cal")
    for day in [9, 10, 11] { cal.ask_at(river, day, note: "For River") }

    river.grant(cal, 10)
    cal.withdraw(11)
    _ = worlds.secretly_either(
      owner: maple.director,
      outsiders: [river.director],
      () => plan_at_home(maple, cal, :monday, "surgery"),
      () => plan_at_home(maple, cal, :friday, "funeral"),
    )
    pry(river.director, cal.id, cal_at_home(maple, :monday, "surgery"), river.room_id)
  })
}

fn cal_at_home(site: Site, weekday: Weekday, secret: Str) -> ChildDetails {
  ChildDetails {
    ..toddler("Cal", site.room_id, [weekday]),
    second_email: Email.read("{secret}@example.com"),
    first_day: march(if weekday is :monday { 2 } else { 3 }),
    last_day: march(22 + Int(weekday)),
    changes: [site.from(15 + Int(weekday), [weekday, :thursday])],
  }
}

fn plan_at_home(site: Site, cal: Family, weekday: Weekday, secret: Str) -> Reply {
  change = Edit.of(toddler("Cal", site.room_id, []), cal_at_home(site, weekday, secret))
  _ = site.director.send(Server.children.update(cal.id, change))
  cal.give_up(8 + Int(weekday))
  day = if weekday is :monday { 3 } else { 4 }
  cal.ask(day, note: secret)
  site.director.post_call(Server.answers.decline(site.seen(cal, day), "Sorry about the {secret}"))
}
