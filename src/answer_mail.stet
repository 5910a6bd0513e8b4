// Tells a family by email that a request has been answered. The mail leaves out the child's name
// and the director's note, which are only shown after signing in.
import json { Json }
import time { Date }
import server/backend { Tx }
import server/jobs
import ../share/days
import ./family_mail
import ./records { Request }
import ./state { database, State }

// A request is deleted with its room once it's declined or canceled. `if_deleted` is the subject to
// send if that happens before the mail has gone.
data Notice { child_id: Text, day: Date, address: Text, if_deleted: Text? = none }

Notice is Json { is_saved = true }

data Notices {}

Notices is jobs.Queue {
  name = "answers"
  Value = Notice
}

// Call this in the change that saves the answer.
pub fn queue(db: State, edit tx: Tx, child_id: Str, day: Date) {
  (some(child), some(request)) =
    (db.children.get(child_id), db.requests.get((child_id, day))) else return
  if_deleted: Text? = if request.status.is_active() { none } else { describe(db, day, request) }
  for address in family_mail.addresses(db, child) {
    Notices {}.add(edit tx, child_id, Notice { child_id, day, address, if_deleted })
  }
}

// Runs until the server stops.
pub fn send_queued() {
  Notices {}.run_calls(database, :one_peer, job => send(job.value))
}

fn send(notice: Notice) {
  subject = news(database.state(), notice) else return
  text = "{subject}.\n\nYour calendar has any note from the director:"
  family_mail.send(notice.child_id, notice.address, subject, text)
}

// This reads the request at each try, so a mail that was held up never gives an outdated answer.
fn news(db: State, notice: Notice) -> Text? {
  Notice { child_id, day, address, if_deleted } = notice
  if not (try db.children.get(child_id)).emails().has(address) { return none }
  request = db.requests.get((child_id, day)) else return if_deleted
  if request.status is :waiting | :withdrawn { none } else { describe(db, day, request) }
}

fn describe(db: State, day: Date, request: Request) -> Text {
  center = db.center(db.room(request.room_id).center_id)
  "Your extra day at {center.name} on {days.label(day)} has been {request.status.name}"
}
