// Plays generated steps against the server and against the model in plain_chain.tests. The rules
// would hold if every call were refused, and can't see a reply. This checks both of those.
import calls { Edit, Seen }
import time { Date }
import server/scenarios { wait }
import ../share/days { march }
import ../share/teachers { Teachers }
import ./children { ChildDetails }
import ./fixtures { Family, Site, open_site, toddler }
import ./main { play }
import ./plain_chain {
  Chain, Change, Dating, Enrollment, FewTeachers, Kid, Listed, Move, Place, dates, weekday_of,
}
import ./records { RoomDetails }
import ./roll
import ./rooms

const center_names: List<Text> = ["Maple", "River"]

type Duckling = Int where 0 <= it < 4
type Tuesday = Int where 0 <= it < 2
type AnyDay = Int where 0 <= it < 3

test "in one busy room, the server allows, counts and predicts as a plain model does" (
  steps: [(Move, Duckling, Tuesday); 24],
) with scenarios {
  set_time_limit(5m)
  play(() => {
    var game = Game()
    for (move, kid, day) in steps { game.move(move, Kid.all[kid], dates[day]) }
  })
}

// A round stays on one day, so that its change meets what its moves have left.
data Round { day: AnyDay, moves: [(Move, Kid); 2], change: Change, kid: Kid }

test "across two centers, the server allows, counts and predicts as a plain model does" (
  rounds: [Round; 16],
) with scenarios {
  set_time_limit(10m)
  play(() => {
    var game = Game()
    for number, round in rounds {
      if number == 12 { game.end_first_day() }
      for (move, kid) in round.moves { game.move(move, kid, dates[round.day]) }
      game.change(round.change, round.kid, dates[round.day])
    }
  })
}

// Each edit is of the child who has just moved, so that it meets their requests. If it isn't
// confirmed, the director has said yes to every date but the round's.
data DatedRound {
  day: AnyDay,
  kid: Kid,
  move: Move,
  dating: Dating,
  is_confirmed: Bool,
  change: Change?,
  other: (Move, Kid),
}

test "with starters, leavers and planned changes, the server does as a plain model does" (
  rounds: [DatedRound; 16],
) with scenarios {
  set_time_limit(10m)
  play(() => {
    var game = Game()
    for number, round in rounds {
      if number == 10 { game.end_first_day() }
      day = dates[round.day]
      game.move(round.other.0, round.other.1, day)
      game.move(round.move, round.kid, day)
      if round.change is some(change) { game.change(change, round.kid, day) }
      game.date(round.dating, round.kid, day, dates.filter(it => round.is_confirmed or it != day))
    }
  })
}

// A range begins and ends on, beside or between the model's days, and may end before it begins.
data Range { first: FirstDay, days_more: DaysMore }
type FirstDay = Int where 2 <= it <= 10
type DaysMore = Int where -1 <= it <= 10

data RangeRound {
  day: AnyDay,
  moves: [(Move, Kid); 2],
  change: Change?,
  dating: Dating?,
  toggles_closure: Bool,
  kid: Kid,
  given_up: Range,
  taken_back: Range,
}

test "ranges are given up and taken back as a plain model does" (rounds: [RangeRound; 12])
    with scenarios {
  set_time_limit(10m)
  play(() => {
    var game = Game()

    // These are the other Tuesdays and Wednesdays that a range can reach, which the model lacks.
    for site in [game.home(:ava), game.home(:eli)] {
      for day in [3, 16, 17] { site.close(day) }
    }

    for number, round in rounds {
      if number == 8 { game.end_first_day() }
      day = dates[round.day]
      game.range(:give_up, round.kid, round.given_up)
      for (move, kid) in round.moves { game.move(move, kid, day) }
      if round.change is some(change) { game.change(change, round.kid, day) }
      if round.dating is some(dating) { game.date(dating, round.kid, day, dates) }
      if round.toggles_closure { game.change(:toggle_closure, round.kid, day) }
      game.range(:take_back, round.kid, round.taken_back)
    }
  })
}

// The model, and the server's ids for its Places and Kids.
type Game { model: Chain, sites: List<Site>, child_ids: List<Text> }

fn Game.new() -> Game {
  model = Chain {}
  details = Place.all.map(place => room_details(model, place))
  maple = open_site("Maple", room: details[0])
  owls = maple.add_room(details[1])
  sites: List<Site> = [maple, owls, open_site("River", room: details[2])]
  child_ids = Kid.all.map(
    kid => sites[Int(model.home(kid))].enroll(kid.title, model.enrollment(kid).present.weekdays)
  )
  Game { model, sites, child_ids }
}

fn room_details(model: Chain, place: Place) -> RoomDetails {
  tuesday = model.usual_teachers(place, :tuesday)
  wednesday = model.usual_teachers(place, :wednesday)
  RoomDetails {
    name: place.name,
    from_months: place.from_months,
    until_months: 36,
    per_teacher: place.per_teacher,
    max_size: model.sizes[Int(place)],
    teachers: Teachers { ..Teachers.every_day(1), tuesday, wednesday },
  }
}

fn Game.move(edit self, move: Move, kid: Kid, day: Int) {
  is_accepted = accepts(() => @send_move(move, kid, day))
  expect is_accepted == @model.apply(move, kid, day)
  @compare(kid, [day])
}

fn Game.change(edit self, change: Change, kid: Kid, day: Int) {
  is_accepted = accepts(() => @send_change(change, kid, day))
  expect is_accepted == @model.change(change, kid, day)
  @compare(kid, dates)
  @compare_question(kid, @model.toggled(kid, day))
}

fn Game.date(edit self, dating: Dating, kid: Kid, day: Int, confirmed: [Int]) {
  proposed = @model.dated(dating, kid, day)
  if proposed.makes_sense(@model.today) { @compare_question(kid, proposed) }
  is_accepted = accepts(() => @send_enrollment(kid, proposed, confirmed))
  expect is_accepted == @model.save(kid, proposed, confirmed)
  @compare(kid, dates)
}

fn Game.range(edit self, move: Move, kid: Kid, range: Range) {
  (first, last) = (range.first, range.first + range.days_more)
  var listed: Listed? = none
  _ = accepts(() => { listed = @send_range(move, kid, first, last) })
  expect listed == @model.range(move, kid, first, last)
  @compare(kid, dates)
}

fn Game.end_first_day(edit self) {
  wait(48h)
  @model.end_first_day()
  for kid in Kid.all { @compare(kid, dates) }
}

// ## Sending steps

fn accepts(send: fn() fails calls.CallError) -> Bool {
  send() catch refusal {
    expect refusal.kind is :invalid
    return false
  }

  true
}

fn Game.home(self, kid: Kid) -> Site { @sites[Int(@model.home(kid))] }

// The director acts for each family, which saves creating their accounts.
fn Game.family(self, kid: Kid) -> Family {
  Family { parent: @home(kid).director, id: @child_ids[Int(kid)] }
}

// Where the server has their request, even if it has ended.
fn Game.asked_site(self, family: Family, day: Int) -> Site {
  request = family.day(day).request else fail calls.invalid("They have never asked.")
  @sites[Int(Place.from_name(request.room) else panic("each room is named after its Place"))]
}

fn Game.send_move(self, move: Move, kid: Kid, day: Int) fails calls.CallError {
  (home, family) = (@sites[Int(@model.room(kid, day))], @family(kid))
  site = if move is :withdraw | :grant(_) | :decline | :cancel {
    @asked_site(family, day)
  } else {
    home
  }

  match move {
    :ask => family.ask(day)
    :withdraw => family.withdraw(day)
    :give_up => family.give_up(day)
    :take_back => family.take_back(day)
    :grant(may_add_teacher) => site.grant(family, day, may_add_teacher: may_add_teacher)
    :ask_and_grant => {
      family.ask(day)
      site.grant(family, day, may_add_teacher: true)
    }
    :decline => site.decline(family, day)
    :cancel => site.cancel(family, day)
    :set_teachers(count) => @send_teachers(@model.room(kid, day), day, count)
  }
}

fn Game.send_range(self, move: Move, kid: Kid, first: Int, last: Int) -> Listed {
  family = @family(kid)
  if move is :give_up {
    return Listed { changed: in_march(family.give_up_range(first, last)) }
  }

  outcome = family.take_back_range(first, last)
  Listed {
    changed: in_march(outcome.changed),
    no_place: in_march(outcome.no_free_place),
    requested: in_march(outcome.requested),
  }
}

fn in_march(listed: [Date]) -> List<Int> {
  expect listed.all(date => date == march(date.day))
  listed.map(date => Int(date.day))
}

// This is refused unless the server has just the teachers that the model has.
fn Game.send_teachers(self, place: Place, day: Int, count: FewTeachers) {
  (site, seen) = (@sites[Int(place)], Seen.of(@model.teachers(place, day)))
  site.director.send(Server.roll.set_teachers(site.room_id, march(day), seen, count))
}

fn Game.send_change(edit self, change: Change, kid: Kid, day: Int) fails calls.CallError {
  (place, family) = (@model.room(kid, day), @family(kid))
  home = @sites[Int(place)]
  abroad = @sites[Int(@model.abroad(kid))]

  // If no sister center has space, this tries one that should refuse.
  sister = @model.sister(kid, day) else @model.abroad(kid)
  sister_site = @sites[Int(sister)]
  match change {
    :ask_sister | :visit_and_grant => {
      family.ask_at(sister_site, day)
      if change is :visit_and_grant { @send_move(:grant(true), kid, day) }
    }
    :ask_and_move | :move_request => {
      if change is :ask_and_move { family.ask(day) }
      family.move_to(sister_site, day)
    }
    :visit_and_lose_teachers => {
      @send_change(:ask_sister, kid, day)
      @send_teachers(sister, day, 0)
    }
    :move_home | :visit_and_move_home => {
      if change is :visit_and_move_home { @send_change(:ask_sister, kid, day) }
      family.move_to(home, day)
    }
    :change_room => @send_enrollment(kid, @model.moved(kid), [])
    :toggle_weekday => {
      toggled = @model.toggled(kid, day)
      @send_enrollment(kid, toggled, @model.at_stake(kid, toggled))
    }
    :toggle_weekday_unconfirmed =>
      @send_enrollment(kid, @model.toggled(kid, day), dates.filter(it => it != day))
    :enroll_at_sister => {
      saved = @details(kid, @model.enrollment(kid))
      home.director.send(Server.children.remove(family.id, Seen.of(saved)))
      @child_ids[Int(kid)] = abroad.enroll(kid.title)
    }
    :resize(size) => @send_room(place, room => { room.max_size = size })
    :set_usual(count) | :add_teacher_and_set_usual(count) => {
      if change is not :set_usual(_) { @send_move(:set_teachers(2), kid, day) }
      @send_room(place, room => match weekday_of(day) {
        :tuesday => room.teachers.tuesday = count
        else => room.teachers.wednesday = count
      })
    }
    :toggle_closure => if @model.closed.has((place.center, day)) {
      home.reopen(day)
    } else {
      home.close(day)
    }
  }
}

// This is refused unless the server has just the room that the model has.
fn Game.send_room(self, place: Place, make_edit: fn(edit RoomDetails)) {
  (site, saved) = (@sites[Int(place)], room_details(@model, place))
  var changed = copy saved
  make_edit(edit changed)
  _ = site.director.send(Server.rooms.update(site.room_id, Edit.of(saved, changed)))
}

fn Game.details(self, kid: Kid, enrollment: Enrollment) -> ChildDetails {
  Enrollment { present, first, last, planned } = enrollment
  ChildDetails {
    ..toddler(kid.title, @sites[Int(present.place)].room_id, present.weekdays),
    first_day: first.map(march),
    last_day: last.map(march),
    changes: planned
      .sorted_by(it => it.0)
      .map(((from, slot)) => @sites[Int(slot.place)].from(from, slot.weekdays)),
  }
}

// This is refused unless the server has just the enrollment that the model has.
fn Game.send_enrollment(self, kid: Kid, proposed: Enrollment, confirmed: [Int]) {
  change = Edit.of(@details(kid, @model.enrollment(kid)), @details(kid, proposed))
  _ = @home(kid).director
    .send(Server.children.update(@child_ids[Int(kid)], change, confirmed.map(march)))
}

// ## Comparing what's shown

fn Game.compare(self, kid: Kid, wanted: [Int]) {
  for place in [Place.ducklings, :otters] { @compare_desk(place) }
  for day in wanted {
    @compare_calendar(kid, day)
    if day < @model.today { continue }
    for place in Place.all { @compare_roll(place, day) }
  }
}

fn Game.compare_desk(self, place: Place) {
  shown = @sites[Int(place)].waiting()
  waiting = @model.requests.filter(it => it.place.center == place.center and not it.is_granted)
  expect shown.map(it => "{it.name} {it.asked.day.day} {it.room}")
    == waiting.map(it => "{it.kid.title} {it.day} {it.place.name}")
  for i, asking in waiting {
    expect shown[i].away.sorted() == titles(@model.missing(asking.place, asking.day))
    expect shown[i].fit == @model.outlook(asking.kid, asking.day)
    expect shown[i].offers.map(it => "{it.center} {it.room}") == @offered(asking.kid, asking.day)
    expect (shown[i].visiting_from is none) == (@model.home(asking.kid).center == place.center)
  }
}

fn Game.compare_calendar(self, kid: Kid, day: Int) {
  shown = @family(kid).day(day)
  expect (shown.kind, shown.fit) == (@model.kind(kid, day), @model.outlook(kid, day))
  expect shown.offers.map(it => "{it.center} {it.room}") == @offered(kid, day)
}

fn Game.compare_question(self, kid: Kid, proposed: Enrollment) {
  asking = Server.children.at_stake(@child_ids[Int(kid)], @details(kid, proposed))
  expect @home(kid).director.send(asking).dates().sorted()
    == @model.at_stake(kid, proposed).map(march)
}

fn Game.offered(self, kid: Kid, day: Int) -> List<Text> {
  has_no_place = @model.kind(kid, day) is :no_free_place
  if not has_no_place and @model.outlook(kid, day) is none | some(:fits) { return [] }
  home: Place? = if @model.may_move_home(kid, day) { @model.room(kid, day) } else { none }
  [home, @model.sister(kid, day)].filter_map(
    found => found.map(place => "{center_names[place.center]} {place.name}")
  )
}

fn Game.compare_roll(self, place: Place, day: Int) {
  shown = @sites[Int(place)].roll(day)
  expect shown.cell.occupancy.children == @model.children(place, day)
  expect shown.cell.occupancy.teachers == @model.teachers(place, day)
  expect shown.regulars.map(it => it.name) == titles(@model.regulars(place, day))
  expect shown.extras.map(it => it.name).sorted() == titles(@model.extras(place, day))
  expect shown.away.map(it => it.name) == titles(@model.missing(place, day))
  expect shown.cell.away == shown.away.size
}

fn titles(kids: [Kid]) -> List<Text> { kids.map(kid => Text(kid.title)) }
