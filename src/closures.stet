// Holidays, and other weekdays on which a center doesn't open.
import calls
import time { Date }
import server/backend { Tx, User }
import ./access
import ./line
import ./opening
import ./records { ClosureReason }
import ./state { State }

// A family that's counting on the day has to be answered first, so that they hear of it.
export mutation close(
  user: User,
  edit db: State,
  edit tx: Tx,
  center_id: Text,
  day: Date,
  reason: ClosureReason,
) {
  _ = access.center(db, user, center_id)
  opening.check_open(db, center_id, day, tx.now)
  if line.is_asked_for(db, center_id, day) {
    fail calls.invalid("Decline or cancel that day's requests first.")
  }

  db.closures.put((center_id, day), reason)
}

export mutation reopen(user: User, edit db: State, center_id: Text, day: Date) {
  _ = access.center(db, user, center_id)
  db.closures.remove((center_id, day))
}
