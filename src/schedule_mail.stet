// Tells a family by email that their child's regular days have changed.
import json { Json }
import time { Date }
import server/backend { Tx }
import server/jobs
import ../share/days { Weekday }
import ./family_mail
import ./records { Child }
import ./rescheduling { AtStake }
import ./state { database, State }

// `ended` has the dates of the requests that the change ended, and `forgotten` those given up.
data Notice {
  child_id: Text,
  address: Text,
  weekdays: List<Weekday>,
  ended: List<Date>,
  forgotten: List<Date>,
}

Notice is Json { is_saved = true }

data Notices {}

Notices is jobs.Queue {
  name = "schedules"
  Value = Notice
}

// Call this in the change that saves the days.
pub fn queue(db: State, edit tx: Tx, child_id: Str, child: Child, undone: AtStake) {
  claim tx.now == (old tx).now  // The rules read the time after this.

  for address in family_mail.addresses(db, child) {
    Notices {}.add(edit tx, child_id, Notice {
      child_id,
      address,
      weekdays: copy child.weekdays,
      ended: copy undone.requested,
      forgotten: copy undone.given_up,
    })
  }
}

// Runs until the server stops.
pub fn send_queued() {
  Notices {}.run_calls(database, :one_peer, job => send(database.state(), job.value))
}

fn send(db: State, notice: Notice) {
  Notice { child_id, address, weekdays, ended, forgotten } = notice
  child = db.children.get(child_id) else return
  if not child.emails().has(address) { return }

  subject = "Your child's regular days at {db.center(db.room(child.room_id).center_id).name}"
  var parts: List<Text> = ["{subject} were changed to: {names(weekdays)}."]
  if not ended.is_empty() {
    parts.push("That ended your requests for these extra days: {days.labels(ended)}.")
  }

  if not forgotten.is_empty() {
    parts.push("These days no longer count as given up: {days.labels(forgotten)}.")
  }

  // Mails that were held up go in any order, so an older one mustn't be taken for the last word.
  if child.weekdays != weekdays {
    parts.push("The regular days have changed again since, and are now: {names(child.weekdays)}.")
  }

  parts.push("Your calendar has each coming day:")
  family_mail.send(child_id, address, "{subject} have changed", parts.join("\n\n"))
}

fn names(weekdays: [Weekday]) -> Text {
  if weekdays.is_empty() { "none" } else { weekdays.map(day => Text(day.long)).join(", ") }
}
