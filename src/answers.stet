// A director's answers to requests. Changes are saved one at a time, and a grant counts the room
// inside its own change, so two that are made at once can't both take the last place.
import calls { Seen }
import time { Date }
import server/backend { Tx, User }
import server/private_rows { Private }
import ../share/status { Status }
import ./access
import ./answer_mail
import ./attendance
import ./line
import ./opening
import ./records { Note, Notes, Request }
import ./state { State }

// The request that a director was looking at. `asked_at` tells it from a later one for that day.
pub data Asked { child_id: Text, day: Date, room_id: Text, asked_at: Moment }

pub fn Asked.new(child_id: Str, day: Date, request: Request) -> Asked {
  Asked { child_id, day, room_id: request.room_id, asked_at: request.asked_at }
}

// If the director has found one more teacher, `confirmed_teachers` is how many they agreed that the
// room would then have. The teacher is only added if the room still needs one. Returns whether one
// was.
export mutation grant(
  user: User,
  edit db: State,
  edit tx: Tx,
  seen: Seen<Asked>,
  confirmed_teachers: Int?,
) -> Bool {
  Asked { child_id, day, .. } = seen.value
  request = first_in_line(db, user, tx.now, seen)
  needs_teacher = give_place(edit db, child_id, day, request, confirmed_teachers)
  answer_mail.queue(db, edit tx, child_id, day)
  needs_teacher
}

fn give_place(
  edit db: State,
  child_id: Str,
  day: Date,
  request: Request,
  confirmed_teachers: Int?,
) -> Bool {
  claim identical(db, State { ..old db, requests: db.requests, extra_teachers: db.extra_teachers })
  claim db.requests.differs_only_at(old db.requests, (child_id, day))
  claim db.extra_teachers.differs_only_at(old db.extra_teachers, (request.room_id, day))
  claim if succeeds {
    identical(db.requests.row((child_id, day)), some(Request { ..request, status: :granted }))
  }

  claim if succeeds {
    if attendance.is_within_limits(db, request.room_id, day) returns is_within { is_within }
  }

  // No teacher is counted whom the director didn't confirm.
  claim if not identical(db.extra_teachers, old db.extra_teachers) {
    if attendance.of_room(db, request.room_id, db.room(request.room_id), day) returns saved {
      confirmed_teachers == Int(saved.teachers)
    }
  }

  // A child who fits is never refused, and no teacher is added needlessly.
  spec was = attendance.of_room(old db, request.room_id, (old db).room(request.room_id), day)
  claim succeeds
    == (was.fit() is :fits
      or (was.fit() is :needs_teacher and confirmed_teachers == was.teachers + 1))
  claim if was.fit() is :fits { identical(db.extra_teachers, old db.extra_teachers) }

  room = db.room(request.room_id)
  occupancy = attendance.of_room(db, request.room_id, room, day)
  if occupancy.fit() is :no_space {
    fail calls.invalid("That room can't take another child that day, even with one more teacher.")
  }

  needs_teacher = occupancy.fit() is :needs_teacher
  if needs_teacher {
    teachers =
      confirmed_teachers else fail calls.invalid("That child now only fits with one more teacher.")
    if teachers != occupancy.teachers + 1 {
      fail calls.invalid("That day's teachers have changed, and the child still needs one more.")
    }

    db.extra_teachers.put((request.room_id, day), teachers - room.usual_teachers(day))
  }

  db.requests.put((child_id, day), Request { ..request, status: :granted })
  needs_teacher
}

export mutation decline(user: User, edit db: State, edit tx: Tx, seen: Seen<Asked>, reply: Note) {
  Asked { child_id, day, .. } = seen.value
  request = first_in_line(db, user, tx.now, seen)
  save_reply(edit db, user, child_id, day, reply)
  answer(edit db, edit tx, child_id, day, Request { ..request, status: :declined })
}

// Takes back a grant, as when the teacher that it needed falls ill.
export mutation cancel(user: User, edit db: State, edit tx: Tx, seen: Seen<Asked>, reply: Note) {
  Asked { child_id, day, .. } = seen.value
  request = current(db, user, tx.now, seen, :granted)
  save_reply(edit db, user, child_id, day, reply)
  answer(edit db, edit tx, child_id, day, Request { ..request, status: :canceled })
}

// Returns the saved request, if it's the one that was seen and can still be answered.
fn current(db: State, user: User, now: Moment, seen: Seen<Asked>, expected: Status) -> Request {
  Asked { child_id, day, .. } = seen.value
  request = access.request_to_answer(db, user, child_id, day)
  seen.check_unchanged(Asked(child_id, day, request))
  if request.status != expected {
    fail calls.invalid("Nothing was changed, since that request is now {request.status.name}.")
  }

  opening.check_room_open(db, request.room_id, day, now)
  request
}

fn first_in_line(db: State, user: User, now: Moment, seen: Seen<Asked>) -> Request {
  request = current(db, user, now, seen, :waiting)
  if line.count_ahead(db, request.room_id, seen.value.day, request.ticket) > 0 {
    fail calls.invalid("An older request for that room and day has to be answered first.")
  }

  request
}

fn answer(edit db: State, edit tx: Tx, child_id: Str, day: Date, request: Request) {
  db.requests.put((child_id, day), request)
  answer_mail.queue(db, edit tx, child_id, day)
}

fn save_reply(edit db: State, user: User, child_id: Str, day: Date, reply: Note) {
  notes = Notes { ..access.notes(db, user, child_id, day), from_center: reply }
  db.notes.put((child_id, day), Private(child_id, notes))
}
