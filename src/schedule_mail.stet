// Tells a family by email that their child's regular days or dates have been edited.
import json { Json }
import time { Date }
import server/backend { Tx }
import server/jobs
import ../share/days { Weekday }
import ./family_mail
import ./records { Child }
import ./rescheduling { AtStake }
import ./state { database, State }
import ./timeline

// `ended` has the dates of the requests that the change ended, and `forgotten` those given up.
// `planned` is kept in words, since a room that it names may be removed before the mail has gone.
data Notice {
  child_id: Text,
  address: Text,
  weekdays: List<Weekday>,
  ended: List<Date>,
  forgotten: List<Date>,
  planned: List<Text> = [],
  are_days_new: Bool = true,
}

Notice is Json { is_saved = true }

data Notices {}

Notices is jobs.Queue {
  name = "schedules"
  Value = Notice
}

// Call this in the change that replaces `was` with `child`. A new present room alone isn't mailed.
pub fn queue(db: State, edit tx: Tx, child_id: Str, was: Child, child: Child, undone: AtStake) {
  claim tx.now == (old tx).now  // The rules read the time after this.

  today = db.today_for(child, tx.now)
  Child { weekdays, first_day, last_day, changes, .. } = was.as_of(today)
  are_days_new = child.weekdays != weekdays
  are_dates_new =
    child.first_day != first_day or child.last_day != last_day or child.changes != changes
  if not are_days_new and not are_dates_new { return }

  for address in family_mail.addresses(db, child) {
    Notices {}.add(edit tx, child_id, Notice {
      child_id,
      address,
      weekdays: copy child.weekdays,
      ended: copy undone.requested,
      forgotten: copy undone.given_up,
      planned: timeline.lines(db, child, today),
      are_days_new,
    })
  }
}

// Runs until the server stops.
pub fn send_queued() {
  Notices {}.run_calls(database, :one_peer, job => send(database.state(), job.value))
}

fn send(db: State, notice: Notice) {
  Notice { child_id, address, weekdays, ended, forgotten, planned, are_days_new } = notice
  child = db.children.get(child_id) else return
  if not child.emails().has(address) { return }

  center = db.home(child)
  subject = "Your child's {if are_days_new { "regular days" } else { "dates" }} at {center.name}"
  var parts: List<Text> = if are_days_new {
    ["{subject} were changed to: {names(weekdays)}."]
  } else {
    ["{subject} were changed. Their regular days were left as: {names(weekdays)}."]
  }

  parts.push(describe(planned))
  if not ended.is_empty() {
    parts.push("That ended your requests for these extra days: {days.labels(ended)}.")
  }

  if not forgotten.is_empty() {
    parts.push("These days no longer count as given up: {days.labels(forgotten)}.")
  }

  // Mails that were held up go in any order, so an older one mustn't be taken for the last word.
  today = center.today(Clock.now())
  (latest_days, latest_planned) = (child.as_of(today).weekdays, timeline.lines(db, child, today))
  if latest_days != weekdays {
    parts.push("The regular days have changed again since, and are now: {names(latest_days)}.")
  }

  if latest_planned != planned {
    parts.push("The dates have changed since. {describe(latest_planned)}")
  }

  parts.push("Your calendar has each coming day:")
  family_mail.send(child_id, address, "{subject} have changed", parts.join("\n\n"))
}

fn describe(planned: [Text]) -> Text {
  if planned.is_empty() { return "There's no first day, last day or planned change." }
  "This is all that's planned:\n{planned.join("\n")}"
}

fn names(weekdays: [Weekday]) -> Text {
  if weekdays.is_empty() { "none" } else { weekdays.map(day => Text(day.long)).join(", ") }
}
