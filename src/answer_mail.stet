// Tells a family by email that a request has been answered. The mail leaves out the child's name
// and the director's note, which are only shown after signing in.
import error
import json { Json }
import smtp
import time { Date }
import server/backend { Tx }
import server/jobs
import server/mail
import ../share/days
import ./mail_settings
import ./records { Request }
import ./state { database, State }

// A request is deleted with its room once it's declined or canceled. `if_deleted` is the subject to
// send if that happens before the mail has gone.
data Notice { child_id: Text, day: Date, address: Text, if_deleted: Text? = none }

Notice is Json { is_saved = true }

data Notices {}

Notices is jobs.Queue {
  name = "answers"
  Value = Notice
}

// Call this in the change that saves the answer. An address with no account gets no mail, since it
// may have been mistyped.
pub fn queue(db: State, edit tx: Tx, child_id: Str, day: Date) {
  (some(child), some(request)) =
    (db.children.get(child_id), db.requests.get((child_id, day))) else return
  if_deleted: Text? = if request.status.is_active() { none } else { describe(db, day, request) }
  for address in Set.of(child.emails()) {
    if db.has_account(address) {
      Notices {}.add(edit tx, child_id, Notice { child_id, day, address, if_deleted })
    }
  }
}

// Runs until the server stops.
pub fn send_queued() {
  Notices {}.run_calls(database, :one_peer, job => send(job.value))
}

fn send(notice: Notice) {
  subject = news(database.state(), notice) else return
  address = smtp.Address.parse(notice.address) else fail jobs.give_up(error.other("bad address"))
  mailer = mail_settings.mailer()
  link: Href = "{mail_settings.site_url()}/children/{notice.child_id}"
  message = smtp.Mail {
    sender: smtp.Mailbox { name: "", address: mailer.sender },
    to: [smtp.Mailbox { name: "", address }],
    subject,
    text: "{subject}.\n\nYour calendar has any note from the director:\n{link}\n",
  }

  with mail.Transport = mailer.relay { jobs.require_sent(mail.try_send("", message)) }
}

// This reads the request at each try, so a mail that was held up never gives an outdated answer.
fn news(db: State, notice: Notice) -> Text? {
  Notice { child_id, day, address, if_deleted } = notice
  if not (try db.children.get(child_id)).emails().has(address) { return none }
  request = db.requests.get((child_id, day)) else return if_deleted
  if request.status is :waiting | :withdrawn { none } else { describe(db, day, request) }
}

fn describe(db: State, day: Date, request: Request) -> Text {
  center = db.center(db.room(request.room_id).center_id)
  "Your extra day at {center.name} on {days.label(day)} has been {request.status.name}"
}
