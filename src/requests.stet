// Asking for an extra day, and withdrawing the request.
import calls { Seen }
import time { Date }
import server/backend { Tx, User }
import server/private_rows { Private }
import ../share/status { Status }
import ./access
import ./attendance
import ./opening
import ./records { Note, Notes, Request }
import ./sisters
import ./state { State }

// A request as the family that made it sees it.
pub data OwnRequest {
  status: Status,
  asked_at: Moment,
  room: Text,
  center: Text,
  note: Text,
  reply: Text,
}

pub fn own(db: State, user: User, child_id: Str, day: Date) -> OwnRequest? {
  _ = access.child_to_plan_for(db, user, child_id)
  request = try db.requests.get((child_id, day))
  room = db.room(request.room_id)
  notes = access.notes(db, user, child_id, day)
  OwnRequest {
    status: request.status,
    asked_at: request.asked_at,
    room: room.details.name,
    center: db.center(room.center_id).name,
    note: notes.from_parent,
    reply: notes.from_center,
  }
}

// A family may ask their own center for a day that's full, since someone may yet give it up.
export mutation ask(
  user: User,
  edit db: State,
  edit tx: Tx,
  child_id: Text,
  day: Date,
  note: Note,
  sister_room_id: Text? = none,
) {
  child = access.child_to_plan_for(db, user, child_id)
  opening.check_room_open(db, child.room_on(day), day, tx.now)
  opening.check_enrolled(child, day)
  if attendance.is_expected(db, child_id, day) {
    fail calls.invalid("That's already one of their days.")
  }

  if db.has_active_request(child_id, day) {
    fail calls.invalid("That day has already been asked for.")
  }

  if sister_room_id is some(id) { check_offered(db, user, tx.now, child_id, day, id) }
  join_line(edit db, tx.now, child_id, day, sister_room_id else child.room_on(day))
  db.notes.put((child_id, day), Private(child_id, Notes { from_parent: note }))
}

// Takes a waiting request to a room that's on offer, which for a visitor may be their own. The last
// parameter keeps its name, since a page that was left open across an upgrade sends it by that.
export mutation move(
  user: User,
  edit db: State,
  edit tx: Tx,
  child_id: Text,
  day: Date,
  sister_room_id: Text,
) {
  if own(db, user, child_id, day)?.status != :waiting {
    fail calls.invalid("That request isn't waiting any more, so it wasn't moved.")
  }

  opening.check_enrolled(access.child_to_plan_for(db, user, child_id), day)
  check_offered(db, user, tx.now, child_id, day, sister_room_id)
  join_line(edit db, tx.now, child_id, day, sister_room_id)
}

// If the day had been granted, this frees its place.
export mutation withdraw(
  user: User,
  edit db: State,
  edit tx: Tx,
  child_id: Text,
  day: Date,
  seen: Seen<OwnRequest>,
) {
  shown = own(db, user, child_id, day) else fail calls.not_found("That request is gone.")
  seen.check_unchanged(shown)
  request = db.requests.get((child_id, day)) else panic("it has just been found")
  opening.check_room_open(db, request.room_id, day, tx.now)
  if not request.status.is_active() { fail calls.invalid("That request has already ended.") }
  db.requests.put((child_id, day), Request { ..request, status: :withdrawn })
}

fn check_offered(db: State, user: User, now: Moment, child_id: Str, day: Date, room_id: Str) {
  if not sisters.offers(db, user, now, child_id, day).any(it => it.room_id == room_id) {
    fail calls.invalid("That center no longer has space for their age that day.")
  }
}

fn join_line(edit db: State, now: Moment, child_id: Str, day: Date, room_id: Str) {
  request = Request { room_id, status: :waiting, ticket: db.next_ticket, asked_at: now }
  db.requests.put((child_id, day), request)
  db.next_ticket += 1
}
