// A plain model of two centers on three days, which model.tests compares with the server. It's
// written from NOTES.md, and mustn't share any of the server's code.
import ../share/days { Weekday }
import ../share/occupancy { Fit }
import ./calendar { DayKind }

// Two Tuesdays in March, and the Wednesday on which every child turns two.
pub const dates = [2, 9, 10]

pub table Kid | title: Str {
  ava         | "Ava"
  ben         | "Ben"
  cal         | "Cal"
  dot         | "Dot"
  eli         | "Eli"
}

// Center 0 is Maple, and 1 is River. Each room starts with one teacher on Tuesdays.
pub table Place | center: Int | from_months: Int | per_teacher: Int | on_wednesdays: Int {
  ducklings     | 0           | 12               | 2                | 1
  owls          | 0           | 24               | 1                | 2
  otters        | 1           | 12               | 3                | 0
}

pub type FewTeachers = Int where 0 <= it <= 2
pub type SmallSize = Int where 1 <= it <= 3

// Each step is about one child on one day, or else about their room or center.
pub type Move =
  | ask
  | withdraw
  | give_up
  | take_back
  | grant(may_add_teacher: Bool)
  | ask_and_grant
  | decline
  | cancel
  | set_teachers(FewTeachers)

// These reach beyond one room's day.
pub type Change =
  | ask_sister
  | visit_and_grant
  | ask_and_move
  | move_request
  | visit_and_lose_teachers
  | move_home
  | visit_and_move_home
  | change_room
  | toggle_weekday
  | toggle_weekday_unconfirmed
  | enroll_at_sister
  | resize(SmallSize)
  | set_usual(FewTeachers)
  | add_teacher_and_set_usual(FewTeachers)
  | toggle_closure

// Edits of a child's dates. `lead` is how many days before the step's day the date is.
pub type Dating =
  | start(lead: Lead)
  | leave(lead: Lead)
  | clear_first_and_last
  | plan(lead: Lead, is_moving: Bool, is_toggling: Bool)
  | drop_next_plan

pub type Lead = Int where -1 <= it <= 1

// A room and regular days.
pub data Slot { place: Place, weekdays: List<Weekday> }

// `planned` has the day of March from which each slot holds, in any order.
pub data Enrollment {
  present: Slot,
  first: Int? = none,
  last: Int? = none,
  planned: List<(Int, Slot)> = [],
}

fn enrolled_in(place: Place, weekdays: List<Weekday>) -> Enrollment {
  Enrollment { present: Slot { place, weekdays } }
}

// Walks through March, a day at a time.
fn Enrollment.slot(self, day: Int) -> Slot {
  var current = copy @present
  for date in 1..=day {
    for (from, slot) in @planned {
      if from == date { current = slot }
    }
  }

  current
}

fn Enrollment.covers(self, day: Int) -> Bool { day >= (@first else 0) and day <= (@last else 99) }

fn Enrollment.is_regular(self, day: Int) -> Bool {
  @covers(day) and @slot(day).weekdays.has(weekday_of(day))
}

pub fn Enrollment.makes_sense(self, today: Int) -> Bool {
  (@first else 0) <= (@last else 99) and @planned.all(((from, _)) => {
    from > today and @covers(from) and @planned.count(other => other.0 == from) == 1
  })
}

// A request that's waiting or granted.
pub data Asking { kid: Kid, day: Int, place: Place, is_granted: Bool = false }

// `enrollments` go by Kid, and `sizes` by Place. The oldest request is first.
pub data Chain {
  today: Int = 1,
  enrollments: List<Enrollment> = [
    enrolled_in(:ducklings, [:tuesday]),
    enrolled_in(:ducklings, [:tuesday, :wednesday]),
    enrolled_in(:ducklings, []),
    enrolled_in(:ducklings, []),
    enrolled_in(:otters, [:tuesday]),
  ],
  sizes: List<Int> = [3, 2, 2],
  usual: Map<(Place, Weekday), Int> = Map(),
  staffed: Map<(Place, Int), Int> = Map(),
  closed: List<(Int, Int)> = [],
  away: List<(Kid, Int)> = [],
  requests: List<Asking> = [],
}

pub fn weekday_of(day: Int) -> Weekday {
  if day == 10 { :wednesday } else { :tuesday }
}

// ## What people are shown

pub fn Chain.enrollment(self, kid: Kid) -> Enrollment { @enrollments[Int(kid)] }

pub fn Chain.home(self, kid: Kid) -> Place { @enrollment(kid).present.place }

pub fn Chain.room(self, kid: Kid, day: Int) -> Place { @enrollment(kid).slot(day).place }

fn Chain.is_regular(self, kid: Kid, day: Int) -> Bool { @enrollment(kid).is_regular(day) }

fn Chain.is_coming(self, kid: Kid, day: Int) -> Bool {
  @is_regular(kid, day) and not @away.has((kid, day))
}

fn Chain.is_open(self, place: Place, day: Int) -> Bool {
  day >= @today and not @closed.has((place.center, day))
}

fn Chain.request(self, kid: Kid, day: Int) -> Asking? {
  @requests.first_where(it => it.kid == kid and it.day == day)
}

pub fn Chain.regulars(self, place: Place, day: Int) -> List<Kid> {
  Kid.all.filter(kid => @room(kid, day) == place and @is_coming(kid, day))
}

pub fn Chain.extras(self, place: Place, day: Int) -> List<Kid> {
  Kid.all.filter(kid => @requests.has(Asking { kid, day, place, is_granted: true }))
}

// Those who would be in the room in a usual week, and won't be on this day.
pub fn Chain.missing(self, place: Place, day: Int) -> List<Kid> {
  present = @regulars(place, day) + @extras(place, day)
  Kid.all.filter(kid => @room(kid, day) == place and @is_regular(kid, day) and not present.has(kid))
}

fn Chain.line(self, place: Place, day: Int) -> List<Kid> {
  @requests
    .filter(it => it.place == place and it.day == day and not it.is_granted)
    .map(it => it.kid)
}

pub fn Chain.children(self, place: Place, day: Int) -> Int {
  @regulars(place, day).size + @extras(place, day).size
}

pub fn Chain.usual_teachers(self, place: Place, weekday: Weekday) -> Int {
  @usual.get((place, weekday)) else (if weekday is :wednesday { place.on_wednesdays } else { 1 })
}

// A day can be more teachers short than a lowered usual number has.
pub fn Chain.teachers(self, place: Place, day: Int) -> Int {
  max(0, @staffed.get((place, day)) else @usual_teachers(place, weekday_of(day)))
}

// What it would take to hold so many more children.
fn Chain.fit(self, place: Place, day: Int, more: Int) -> Fit {
  wanted = @children(place, day) + more
  short_by = wanted.ceil_div(place.per_teacher) - @teachers(place, day)
  if wanted > @sizes[Int(place)] or short_by > 1 { return :no_space }
  if short_by == 1 { :needs_teacher } else { :fits }
}

pub fn Chain.kind(self, kid: Kid, day: Int) -> DayKind {
  if @request(kid, day) is some(asking) {
    return if asking.is_granted { :granted } else { :waiting }
  }

  if not @enrollment(kid).covers(day) { return :not_enrolled }
  if not @is_open(@home(kid), day) { return :unavailable }
  if not @is_regular(kid, day) { return :at_home }
  if @is_coming(kid, day) { return :regular }
  if @fit(@room(kid, day), day, 1) is :fits { :given_up } else { :no_free_place }
}

// How a waiting request stands, or how a new one for a day at home would.
pub fn Chain.outlook(self, kid: Kid, day: Int) -> Fit? {
  if @kind(kid, day) is not :waiting | :at_home { return none }
  place = @request(kid, day)?.place else @room(kid, day)
  line = @line(place, day)
  @fit(place, day, (line.find(kid) else line.size) + 1)
}

pub fn Chain.sister(self, kid: Kid, day: Int) -> Place? {
  months = if day == 10 { 24 } else { 23 }
  Place.all.first_where(place => {
    place.center != @home(kid).center
      and months >= place.from_months
      and @is_open(place, day)
      and @fit(place, day, @line(place, day).size + 1) is :fits
  })
}

// Whether a visitor who is waiting could have the day in their own room, whatever its ages.
pub fn Chain.may_move_home(self, kid: Kid, day: Int) -> Bool {
  home = @room(kid, day)
  @request(kid, day) is some(asking)
    and not asking.is_granted
    and asking.place.center != home.center
    and @is_open(home, day)
    and @fit(home, day, @line(home, day).size + 1) is :fits
}

// ## What a step asks for

// A room at the center where the child isn't enrolled.
pub fn Chain.abroad(self, kid: Kid) -> Place {
  if @home(kid) is :otters { :ducklings } else { :otters }
}

// River has only one room, so there this is the same one.
table next_door(place: Place) -> Place {
  :ducklings => :owls
  :owls      => :ducklings
  :otters    => :otters
}

fn toggle(weekdays: [Weekday], day: Int) -> List<Weekday> {
  Weekday.all.filter(weekday => weekdays.has(weekday) != (weekday == weekday_of(day)))
}

pub fn Chain.moved(self, kid: Kid) -> Enrollment {
  var next = @enrollment(kid)
  next.present.place = next_door(next.present.place)
  next
}

pub fn Chain.toggled(self, kid: Kid, day: Int) -> Enrollment {
  var next = @enrollment(kid)
  next.present.weekdays = toggle(next.present.weekdays, day)
  next
}

pub fn Chain.dated(self, dating: Dating, kid: Kid, day: Int) -> Enrollment {
  var next = @enrollment(kid)
  match dating {
    :start(lead) => next.first = day - lead
    :leave(lead) => next.last = day - lead
    :clear_first_and_last => (next.first, next.last) = (none, none)
    :plan(lead, is_moving, is_toggling) => {
      var slot = next.slot(day - lead)
      if is_moving { slot.place = next_door(slot.place) }
      if is_toggling { slot.weekdays = toggle(slot.weekdays, day) }
      next.planned.push((day - lead, slot))
    }
    :drop_next_plan => {
      soonest = next.planned.map(it => it.0).min()
      next.planned.retain(it => soonest != it.0)
    }
  }

  next
}

// The coming dates on which saving this would end a request or forget a day given up.
pub fn Chain.at_stake(self, kid: Kid, proposed: Enrollment) -> List<Int> {
  next = @with_enrollment(kid, proposed)
  dates.filter(date => {
    (@request(kid, date) is not none and next.request(kid, date) is none)
      or (@away.has((kid, date)) and not next.away.has((kid, date)))
  })
}

fn Chain.with_enrollment(self, kid: Kid, proposed: Enrollment) -> Chain {
  var next = copy self
  next.enrollments[Int(kid)] = proposed
  for date in dates.filter(it => it >= @today) {
    if not next.is_regular(kid, date) { next.away.retain(it => it != (kid, date)) }
    if not proposed.covers(date) { next.end_request(kid, date) }
    if next.is_coming(kid, date) and next.request(kid, date) is not none {
      if @is_open(@home(kid), date) {
        next.end_request(kid, date)
      } else {
        next.away.push((kid, date))
      }
    }
  }

  for edit asking in next.requests {
    if asking.kid == kid and asking.place.center == @home(kid).center {
      asking.place = proposed.slot(asking.day).place
    }
  }

  next
}

// ## Steps
// Each returns whether it's allowed.

pub fn Chain.apply(edit self, move: Move, kid: Kid, day: Int) -> Bool {
  (home, kind) = (@room(kid, day), @kind(kid, day))
  place = @request(kid, day)?.place else home
  match move {
    :ask => {
      if kind is not :at_home | :given_up | :no_free_place { return false }
      @requests.push(Asking { kid, day, place })
    }
    :withdraw => {
      if kind is not :waiting | :granted { return false }
      @end_request(kid, day)
    }
    :give_up => {
      if not @is_open(home, day) or not @is_regular(kid, day) { return false }
      @away.push((kid, day))
    }
    :take_back => {
      if not @away.has((kid, day)) { return @is_open(home, day) }
      if kind is not :given_up { return false }
      @away.retain(it => it != (kid, day))
    }
    :grant(may_add_teacher) => {
      if @line(place, day).first() != kid { return false }
      if may_add_teacher and @fit(place, day, 1) is :needs_teacher {
        @staffed[(place, day)] = @teachers(place, day) + 1
      }

      if @fit(place, day, 1) is not :fits { return false }
      @end_request(kid, day)
      @requests.push(Asking { kid, day, place, is_granted: true })
    }
    :ask_and_grant => return @apply(:ask, kid, day) and @apply(:grant(true), kid, day)
    :decline => {
      if @line(place, day).first() != kid { return false }
      @end_request(kid, day)
    }
    :cancel => {
      if kind is not :granted { return false }
      @end_request(kid, day)
    }
    :set_teachers(count) => {
      var next = copy self
      next.staffed[(home, day)] = count
      return @is_open(home, day) and @adopt(next)
    }
  }

  true
}

pub fn Chain.change(edit self, change: Change, kid: Kid, day: Int) -> Bool {
  home = @room(kid, day)
  var next = copy self
  match change {
    :ask_sister => if not (next.apply(:ask, kid, day) and next.change(:move_request, kid, day)) {
      return false
    }
    :visit_and_grant => return @change(:ask_sister, kid, day) and @apply(:grant(true), kid, day)
    :ask_and_move => return @apply(:ask, kid, day) and @change(:move_request, kid, day)
    :move_request => {
      if @kind(kid, day) is not :waiting { return false }
      place = @sister(kid, day) else return false
      next.end_request(kid, day)
      next.requests.push(Asking { kid, day, place })
    }
    :visit_and_lose_teachers => {
      place = @sister(kid, day) else return false
      if not @change(:ask_sister, kid, day) { return false }
      next = copy self
      next.staffed[(place, day)] = 0
    }
    :move_home => {
      if not @may_move_home(kid, day) { return false }
      next.end_request(kid, day)
      next.requests.push(Asking { kid, day, place: home })
    }
    :visit_and_move_home => return @change(:ask_sister, kid, day) and @change(:move_home, kid, day)
    :change_room => return @save(kid, @moved(kid), [])
    :toggle_weekday => return @save(kid, @toggled(kid, day), dates)
    // The director has confirmed every date but this one.
    :toggle_weekday_unconfirmed =>
      return @save(kid, @toggled(kid, day), dates.filter(it => it != day))
    :enroll_at_sister => {
      next.enrollments[Int(kid)] = enrolled_in(@abroad(kid), [])
      next.away.retain(it => it.0 != kid)
      next.requests.retain(it => it.kid != kid)
    }
    :resize(size) => next.sizes[Int(home)] = size
    :set_usual(count) => {
      was = @usual_teachers(home, weekday_of(day))
      next.usual[(home, weekday_of(day))] = count
      for date in dates.filter(it => weekday_of(it) == weekday_of(day)) {
        had = @staffed.get((home, date)) else continue
        next.staffed[(home, date)] = if count > was and had > was {
          max(had, count)
        } else {
          had + count - was
        }
      }
    }
    :add_teacher_and_set_usual(count) =>
      return @apply(:set_teachers(2), kid, day) and @change(:set_usual(count), kid, day)
    :toggle_closure => if @closed.has((home.center, day)) {
      next.closed.retain(it => it != (home.center, day))
    } else {
      if day < @today { return false }
      next.closed.push((home.center, day))
    }
  }

  @adopt(next)
}

// The days that a range changed, and those that it couldn't take back, by their reason.
pub data Listed { changed: List<Int>, no_place: List<Int> = [], requested: List<Int> = [] }

// Gives up or takes back a range, as if each of its days were tried alone. To take one back, that's
// as if the center were open. Returns none if it's refused.
pub fn Chain.range(edit self, move: Move, kid: Kid, first: Int, last: Int) -> Listed? {
  if last < first or first < @today { return none }
  within = dates.filter(it => first <= it <= last)
  var next = copy self
  if move is :take_back { next.closed.clear() }
  for day in within { _ = next.apply(move, kid, day) }
  changed = within.filter(day => @away.has((kid, day)) != next.away.has((kid, day)))
  @away = next.away
  kept = within.filter(day => move is :take_back and @away.has((kid, day)))
  Listed {
    changed,
    no_place: kept.filter(day => @request(kid, day) is none),
    requested: kept.filter(day => @request(kid, day) is not none),
  }
}

pub fn Chain.save(edit self, kid: Kid, proposed: Enrollment, confirmed: [Int]) -> Bool {
  proposed.makes_sense(@today)
    and @at_stake(kid, proposed).all(date => confirmed.has(date))
    and @adopt(@with_enrollment(kid, proposed))
}

// Nothing more can be done about a day that's over.
pub fn Chain.end_first_day(edit self) {
  @today = dates[0] + 1
  @requests.retain(it => it.day != dates[0])
  for edit enrollment in @enrollments {
    enrollment.present = enrollment.slot(dates[0] + 1)
    enrollment.planned.retain(((from, _)) => from > dates[0] + 1)
  }
}

// A change is refused if any family, in any room, would lose what they're counting on.
fn Chain.adopt(edit self, take next: Chain) -> Bool {
  is_harmless = next.requests.all(it => {
    next.is_open(it.place, it.day) and (not it.is_granted or next.fit(it.place, it.day, 0) is :fits)
  })

  if is_harmless { self = next }
  is_harmless
}

fn Chain.end_request(edit self, kid: Kid, day: Int) {
  @requests.retain(it => it.kid != kid or it.day != day)
}
