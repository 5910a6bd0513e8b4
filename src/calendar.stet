// One child's coming weeks, as their parents see them. Nothing here names or counts another child.
import json { Json }
import time { Date }
import server/backend { Now, User }
import ../share/days { Weekday }
import ../share/occupancy { Fit }
import ./absences
import ./access
import ./attendance
import ./line
import ./opening
import ./records { Child }
import ./requests { OwnRequest }
import ./rights
import ./sisters { Offer }
import ./state { State }
import ./timeline { Timeline }

const weeks_shown = 4

// How one day stands. One that's `given_up` can still be taken back. One with `no_free_place` was
// given up too, and can't be, whether another child has the place or a teacher is out.
pub type DayKind =
  | not_enrolled
  | unavailable
  | at_home
  | regular
  | given_up
  | no_free_place
  | waiting
  | granted

// `fit` is there for a day at home, or one whose request is waiting. A day with `no_free_place` has
// none, since that would say why its room has no place. `offers` are named for any of these that
// doesn't fit now.
pub data Day {
  key date: Date,
  kind: DayKind,
  closed_for: Text?,
  request: OwnRequest?,
  fit: Fit?,
  offers: List<Offer>,
}

// `requested` has every coming day that has been asked for, even beyond the weeks that are shown.
// `earlier` and `later` are what to pass as `from` for the weeks on either side.
pub data Calendar {
  name: Text,
  room: Text,
  center: Text,
  phone: Text,
  weekdays: List<Weekday>,
  timeline: Timeline,
  today: Date,
  shown: List<Day>,
  requested: List<Day>,
  earlier: Date?,
  later: Date?,
}

// A page that was left open across an upgrade reads the earlier names.
pub DayKind is Json { no_free_place as "given_away" }

pub Day is Json {
  kind as "plan"
  offers as "sisters"
}

pub Calendar is Json { timeline as "plans" }

export query of_child(user: User, db: State, now: Now, child_id: Text, from: Date?) -> Calendar {
  claim if succeeds { rights.may_plan_for(db, user, child_id) }

  saved = access.child_to_plan_for(db, user, child_id)
  center = db.home(saved)
  child = saved.as_of(center.today(now))
  span = days.Span(center.today(now), from, weeks_shown)
  Calendar {
    name: access.profile(db, user, child_id).name,
    room: db.room(child.room_id).details.name,
    center: center.name,
    phone: center.phone,
    weekdays: child.weekdays,
    timeline: Timeline(db, child, center.today(now)),
    today: center.today(now),
    shown: span.dates.map(date => describe(db, user, now, child_id, date)),
    requested: requested_dates(db, child_id, center.today(now))
      .map(date => describe(db, user, now, child_id, date)),
    earlier: span.earlier,
    later: span.later,
  }
}

fn requested_dates(db: State, child_id: Str, today: Date) -> List<Date> {
  coming = db.requests.all().under(child_id).from((child_id, today)).to_list()
  coming.filter(((_, request)) => request.status is not :withdrawn).map((((_, date), _)) => date)
}

fn describe(db: State, user: User, now: Moment, child_id: Str, date: Date) -> Day {
  child = access.child_to_plan_for(db, user, child_id)
  kind = kind_of(db, now, child_id, child, date)
  fit: Fit? = match (kind, db.requests.get((child_id, date))) {
    (:waiting, some(request)) => line.fit(db, request.room_id, date, request.ticket)
    (:at_home, _) => line.fit(db, child.room_on(date), date, db.next_ticket)
    else => none
  }

  needs_offers = kind is :no_free_place or fit is some(:needs_teacher | :no_space)
  closed_for = db.closures.get((db.home_id(child), date))
  Day {
    date,
    kind,
    closed_for,
    request: requests.own(db, user, child_id, date),
    fit,
    offers: if needs_offers { sisters.offers(db, user, now, child_id, date) } else { [] },
  }
}

fn kind_of(db: State, now: Moment, child_id: Str, child: Child, day: Date) -> DayKind {
  if not child.is_enrolled_on(day) { return :not_enrolled }

  // A request may be at a sister center, whose holidays are its own.
  if db.requests.get((child_id, day)) is some(request)
      and request.status.is_active()
      and opening.is_room_open(db, request.room_id, day, now) {
    return if request.status is :granted { :granted } else { :waiting }
  }

  if opening.refusal(db, db.home_id(child), day, now) is not none { return :unavailable }
  if not child.attends(day) { return :at_home }
  if attendance.is_expected(db, child_id, day) { return :regular }

  // Any request that's still open is for a day that's over at a sister center, so this goes by the
  // room alone.
  if absences.has_free_place(db, child.room_on(day), day) { :given_up } else { :no_free_place }
}
