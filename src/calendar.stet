// One child's coming weeks, as their parents see them. Nothing here names or counts another child.
import time { Date }
import server/backend { Now, User }
import ../share/days { Weekday }
import ./access
import ./attendance
import ./opening
import ./records { Child }
import ./state { State }

const weeks_shown = 4

// A day that's `given_up` can still be taken back, and one that's `given_away` can't.
pub type Plan = unavailable | at_home | regular | given_up | given_away

pub data Day { key date: Date, plan: Plan }

// `earlier` and `later` are what to pass as `from` for the weeks on either side.
pub data Calendar {
  name: Text,
  room: Text,
  center: Text,
  phone: Text,
  weekdays: List<Weekday>,
  today: Date,
  shown: List<Day>,
  earlier: Date?,
  later: Date?,
}

export query of_child(user: User, db: State, now: Now, child_id: Text, from: Date?) -> Calendar {
  child = access.child_to_plan_for(db, user, child_id)
  room = db.room(child.room_id)
  center = db.center(room.center_id)
  span = days.Span(center.today(now), from, weeks_shown)
  Calendar {
    name: access.profile(db, user, child_id).name,
    room: room.details.name,
    center: center.name,
    phone: center.phone,
    weekdays: child.weekdays,
    today: center.today(now),
    shown: span.dates.map(date => Day { date, plan: plan_for(db, now, child_id, child, date) }),
    earlier: span.earlier,
    later: span.later,
  }
}

fn plan_for(db: State, now: Moment, child_id: Str, child: Child, day: Date) -> Plan {
  room = db.room(child.room_id)
  if opening.refusal(db, room.center_id, day, now) is not none { return :unavailable }
  if not child.attends(day) { return :at_home }
  if attendance.is_expected(db, child_id, day) { return :regular }
  if attendance.of_room(db, child.room_id, room, day).fit() is :fits {
    :given_up
  } else {
    :given_away
  }
}
