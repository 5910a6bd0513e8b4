import calls { Edit, Seen }
import time { Date }
import server/access_test { Customer }
import server/scenarios { Reply, anonymous }
import server/two_worlds
import ../share/days { Weekday, march }
import ./account { joined, signed_in }
import ./centers
import ./children { ChildDetails }
import ./fixtures { Family, Site, ducklings, open_site, toddler }
import ./main { play }
import ./people { invited }
import ./records { RoomDetails }
import ./rooms
import ./roll
import ./answers
import ./absences
import ./requests

// This fails if one center's people can see or change what's another's, if a parent can use what's
// for directors, or if either can use what's for admins. It finds each export by itself, including
// any that's added later.
test "each route keeps users apart" with scenarios {
  set_time_limit(10m)
  access_test.run(play, set_up_center, [
    :shared("/_calls/account/join"),
    :shared("/_calls/reset/*"),
  ])
}

// This lists what a parent may use, so that a route that's added later is refused too.
const not_for_parents = """
  /_calls/* except /_calls/account/* /_calls/reset/* /_calls/session /_calls/sign_out
  /_calls/calendar/* /_calls/absences/* /_calls/requests/*
  """

// This is called for each of two directors, on one server.
fn set_up_center(name: Str) -> Customer {
  (signed_out, admin) = (joined("old-{name}"), signed_in("admin"))
  expect signed_out.post("/_calls/sign_out", "").status() == 204
  (leaver, leaver_id) = invited("left-{name}", :admin)

  // The two customers' ages don't overlap, so neither is offered as the other's sister center.
  years = if name == access_test.names[0] { 2 } else { 5 }
  (from_months, until_months) = (years * 12 - 6, years * 12 + 6)
  room = RoomDetails { ..ducklings, name: "Room of {name}", from_months, until_months }
  site = open_site(name, room: room)
  born = Date { year: 2027 - years, month: 3, day: 10 }
  child = ChildDetails { ..toddler("child-{name}", site.room_id, [:monday]), born }
  family = Family {
    parent: joined(child.name),
    id: site.director.send(Server.children.enroll(child)),
  }

  use_records(site, room, ChildDetails { ..toddler("other-{name}", site.room_id, [:friday]), born })
  use_sister(site, family, name, room)
  use_requests(site, family, name)
  Customer {
    people: [site.director, family.parent],
    staff: [copy admin],  // They may see every user's data.
    staff_only: ["/_calls/people/*", "/_calls/centers/*", "/_calls/sample/*"],
    refused: [(signed_out, "/_calls/account/me"), (family.parent, not_for_parents)],
    leavers: [(leaver, admin.new_call(Server.people.set_disabled(leaver_id, true)))],
  }
}

// These three send the calls whose arguments the test couldn't make up.
fn use_records(site: Site, room: RoomDetails, details: ChildDetails) {
  director = site.director
  spare_id = director.send(Server.rooms.add(site.id, room))
  _ = director.send(Server.rooms.update(site.room_id, Edit.of(room, room)))
  director.send(Server.rooms.remove(spare_id, Seen.of(room)))

  staying_id = director.send(Server.children.enroll(details))
  leaving_id = director.send(Server.children.enroll(details))
  full_time = ChildDetails { ..details, weekdays: Weekday.all, second_email: details.parent_email }
  _ = director.send(Server.children.update(staying_id, Edit.of(details, full_time)))
  director.send(Server.children.remove(leaving_id, Seen.of(details)))
  director.send(Server.roll.set_teachers(site.room_id, march(12), Seen.of(1), 0))
}

fn use_sister(site: Site, family: Family, name: Str, room: RoomDetails) {
  admin = signed_in("admin")
  listed =
    admin.send(Server.centers.list()).first_where(it => it.id == site.id) else panic("not listed")
  annex_id =
    admin.send(Server.centers.add(centers.Details { ..listed.details, name: "Annex of {name}" }))
  room_id = site.director.send(Server.rooms.add(annex_id, room))
  family.parent.send(Server.requests.ask(family.id, march(9), "A note from {name}", room_id))
  for day in [10, 11] { family.ask(day) }
  family.parent.send(Server.requests.move(family.id, march(10), room_id))
}

fn use_requests(site: Site, family: Family, name: Str) {
  family.give_up(8)
  for day in [2, 3, 4, 5] { family.ask(day, note: "A note from {name}") }

  // The parent is only made to try a call that works once if they send nothing after it.
  on_desk = Family { ..family, parent: site.director }
  for day in [2, 3] { site.grant(on_desk, day) }
  site.director.send(Server.answers.cancel(site.seen(on_desk, 3), "A reply to {name}"))
  site.decline(on_desk, 4, reply: "A reply to {name}")
}

// ## Secrets
// Each of these plays a scene twice, changing only a secret, and fails if any route then sends an
// outsider something different.

test "only an admin can tell what a member's email address is" with scenarios {
  set_time_limit(5m)
  two_worlds.run(play, worlds => {
    (admin, (bo, _)) = (signed_in("admin"), invited("bo"))
    _ = worlds.secretly_either(
      owner: admin,
      outsiders: [bo, anonymous()],
      () => admin.post_call(Server.people.invite("Ann", "ann@example.com", :parent)),
      () => admin.post_call(Server.people.invite("Ann", "amy@example.com", :parent)),
    )
  })
}

test "a parent can't tell who else is in their child's room" with scenarios {
  set_time_limit(5m)
  two_worlds.run(play, worlds => {
    maple = open_site("Maple")
    ben = toddler("Ben", maple.room_id, [:tuesday])
    bea = ChildDetails { ..toddler("Bea", maple.room_id, [:tuesday]), born: march(1) }
    _ = worlds.secretly_either(
      owner: maple.director,
      outsiders: [maple.family("Cal").parent],
      () => maple.director.post_call(Server.children.enroll(ben)),
      () => maple.director.post_call(Server.children.enroll(bea)),
    )
  })
}

test "a parent can't tell which family gave up a day or asked for one, or why" with scenarios {
  set_time_limit(5m)
  two_worlds.run(play, worlds => {
    maple = open_site("Maple")
    (ava_id, ben_id) = (maple.enroll("Ava", [:tuesday]), maple.enroll("Ben", [:tuesday]))
    cal = maple.family("Cal")
    _ = worlds.secretly_either(
      owner: maple.director,
      outsiders: [cal.parent],
      () => swap_days(maple, ava_id, "Surgery"),
      () => swap_days(maple, ben_id, "Funeral"),
    )
    for day in [2, 3] { cal.ask(day) }
  })
}

fn swap_days(site: Site, child_id: Str, note: Str) -> Reply {
  site.director.send(Server.absences.give_up(child_id, march(2)))
  site.director.post_call(Server.requests.ask(child_id, march(3), note))
}
