// Finding a child a place at another of the chain's centers, or a visitor one back at their own.
import time { Date }
import server/backend { User }
import ./access
import ./line
import ./opening
import ./records { Center, Room }
import ./state { State }

// A room that could take the child, which for a visitor may be their own. This is all that one
// center's people learn about another.
pub data Offer { key room_id: Text, room: Text, center: Text, phone: Text }

fn Offer.new(room_id: Str, room: Room, center: Center) -> Offer {
  Offer { room_id, room: room.details.name, center: center.name, phone: center.phone }
}

// The other centers that could take the child with the teachers that they have, even after
// granting all of their own requests. Each is listed once, and a waiting visitor's own is first.
// The sample is a chain of its own.
pub fn offers(db: State, user: User, now: Moment, child_id: Str, day: Date) -> List<Offer> {
  claim if succeeds {
    every offer in result { is_open(db, offer.room_id, day) }
  }

  // A real family is never sent to a made-up center, nor a made-up child to a real one.
  claim if succeeds {
    every offer in result { is_same_chain(db, child_id, day, offer.room_id) }
  }

  months = access.profile(db, user, child_id).born.months_until(day)
  home_id = db.home_id(db.child(child_id))
  is_sample = db.center(home_id).is_sample
  var found = List<Offer>()
  if offer_at_home(db, now, child_id, day) is some(home) { found.push(home) }
  for (center_id, center) in db.centers.all().to_list() {
    invariant every offer in found { is_open(db, offer.room_id, day) }
    invariant every offer in found { is_same_chain(db, child_id, day, offer.room_id) }

    if center_id == home_id or center.is_sample != is_sample { continue }
    if opening.refusal(db, center_id, day, now) is not none { continue }
    rooms = db.rooms.all_with_key(it => it.center, center_id).to_list()
    (room_id, room) = rooms.first_where(((id, candidate)) => {
      candidate.suits_age(months) and has_place_after_requests(db, id, day)
    }) else continue

    found.push(Offer(room_id, room, center))
  }

  found
}

// The child's own room on that day, whatever its ages, if they're waiting at another center and
// could move back.
fn offer_at_home(db: State, now: Moment, child_id: Str, day: Date) -> Offer? {
  claim if result is some(home) {
    db.children.row(child_id) is some(own)
      and own.room_on(day) == home.room_id
      and is_open(db, home.room_id, day)
  }

  (request, child) = (try db.requests.get((child_id, day)), try db.children.get(child_id))
  room_id = child.room_on(day)
  is_visiting =
    request.status is :waiting and db.room(request.room_id).center_id != db.home_id(child)
  if not is_visiting or not opening.is_room_open(db, room_id, day, now) { return none }
  if not has_place_after_requests(db, room_id, day) { return none }
  Offer(room_id, db.room(room_id), db.home(child))
}

// Whether a place would be left if all of the room's waiting requests were granted.
fn has_place_after_requests(db: State, room_id: Str, day: Date) -> Bool {
  line.fit(db, room_id, day, db.next_ticket) is :fits
}

spec fn is_open(db: State, room_id: Str, day: Date) -> Bool {
  db.rooms.row(room_id) is some(room) and db.closures.row((room.center_id, day)) is none
}

// The child's own room on that day is at their own center, as integrity.stet checks.
spec fn is_same_chain(db: State, child_id: Str, day: Date, room_id: Str) -> Bool {
  db.children.row(child_id) is some(child)
    and (room_id == child.room_on(day)
      or is_in_sample(db, room_id) == is_in_sample(db, child.room_id))
}

spec fn is_in_sample(db: State, room_id: Str) -> Bool {
  db.rooms.row(room_id) is some(room) and db.centers.row(room.center_id)?.is_sample == true
}

// The name of the child's own center, if that isn't this one.
pub fn visiting_from(db: State, child_id: Str, center_id: Str) -> Text? {
  home_id = db.home_id(db.child(child_id))
  if home_id == center_id { none } else { db.center(home_id).name }
}
