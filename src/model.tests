// Plays generated steps against the server and against a plain model of one room on two Tuesdays.
// The proofs trust attendance.stet to count a room, and would hold if every call were refused.
// This checks both of those, so it mustn't share any of the server's arithmetic.
import calls { Seen }
import server/scenarios
import ../share/days { Weekday, march }
import ../share/occupancy { Fit }
import ./answers
import ./desk
import ./fixtures { Family, Site, open_site }
import ./main { play }
import ./roll

const tuesdays = [2, 9]

// The first two children are regulars. The room takes two for each teacher, and three in all.
const names: List<Text> = ["Ava", "Ben", "Cal", "Dot"]

type Kid = Int where 0 <= it < 4
type FewTeachers = Int where 0 <= it <= 2

type Move =
  | ask
  | withdraw
  | give_up
  | take_back
  | grant(may_add_teacher: Bool)
  | ask_and_grant
  | decline
  | cancel
  | set_teachers(FewTeachers)

data Step { move: Move, kid: Kid, is_second_day: Bool }

data Model {
  regulars: List<Int> = [0, 1],
  extras: List<Int> = [],
  line: List<Int> = [],
  teachers: Int = 1,
}

fn holds(children: Int, teachers: Int) -> Bool { children <= 3 and children <= 2 * teachers }

fn Model.children(self) -> Int { @regulars.size + @extras.size }

fn Model.fit(self, ahead: Int) -> Fit {
  wanted = @children() + ahead + 1
  if holds(wanted, @teachers) { return :fits }
  if holds(wanted, @teachers + 1) { :needs_teacher } else { :no_space }
}

// Returns whether the move is allowed.
fn Model.apply(edit self, move: Move, kid: Int) -> Bool {
  has_request = @line.has(kid) or @extras.has(kid)
  match move {
    :ask => {
      if has_request or @regulars.has(kid) { return false }
      @line.push(kid)
    }
    :withdraw => {
      if not has_request { return false }
      @line.retain(other => other != kid)
      @extras.retain(other => other != kid)
    }
    :give_up => {
      if kid >= 2 { return false }
      @regulars.retain(other => other != kid)
    }
    :take_back => {
      if kid >= 2 or @regulars.has(kid) { return true }
      if has_request or @fit(0) is not :fits { return false }
      @regulars.push(kid)
    }
    :grant(may_add_teacher) => {
      if @line.first() != kid { return false }
      if may_add_teacher and @fit(0) is :needs_teacher { @teachers += 1 }
      if @fit(0) is not :fits { return false }
      @extras.push(@line.remove(0))
    }
    :ask_and_grant => return @apply(:ask, kid) and @apply(:grant(true), kid)
    :decline => {
      if @line.first() != kid { return false }
      _ = @line.remove(0)
    }
    :cancel => {
      if not @extras.has(kid) { return false }
      @extras.retain(other => other != kid)
    }
    :set_teachers(count) => {
      if not @extras.is_empty() and not holds(@children(), count) { return false }
      @teachers = count
    }
  }

  true
}

// Returns whether the server accepts the move.
fn send(site: Site, family: Family, day: Int, move: Move, teachers: Int) -> Bool {
  if move is :withdraw | :grant(_) | :decline | :cancel and family.day(day).request is none {
    return false
  }

  match move {
    :ask => family.ask(day)
    :withdraw => family.withdraw(day)
    :give_up => family.give_up(day)
    :take_back => family.take_back(day)
    :grant(may_add_teacher) => site.grant(family, day, may_add_teacher: may_add_teacher)
    :ask_and_grant => {
      family.ask(day)
      site.grant(family, day, may_add_teacher: true)
    }
    :decline => site.decline(family, day)
    :cancel => site.director.send(Server.answers.cancel(site.seen(family, day), ""))
    :set_teachers(count) => site.director.send(
      Server.roll.set_teachers(site.room_id, march(day), Seen.of(teachers), count)
    )
  } catch refusal {
    expect refusal.kind is :invalid
    return false
  }

  true
}

test "the server allows, counts and predicts as a plain model does" (steps: [Step; 24])
    with scenarios {
  set_time_limit(5m)
  play(() => {
    maple = open_site("Maple")

    // The director acts for each family, which saves creating their accounts.
    families = List.filled_by(names.size, kid => {
      weekdays: List<Weekday> = if kid < 2 { [:tuesday] } else { [] }
      Family { parent: maple.director, id: maple.enroll(names[kid], weekdays) }
    })

    var models = [Model {}, Model {}]
    for Step { move, kid, is_second_day } in steps {
      which = if is_second_day { 1 } else { 0 }
      edit model = models[which]
      expect send(maple, families[kid], tuesdays[which], move, model.teachers)
        == model.apply(move, kid)
      compare(maple, tuesdays[which], model)
    }
  })
}

fn compare(site: Site, day: Int, model: Model) {
  room = site.director.send(Server.roll.of_room(site.room_id, march(day))).cell.occupancy
  expect room.children == model.children() and room.teachers == model.teachers

  waiting =
    site.director.send(Server.desk.waiting(site.id)).filter(it => it.asked.day == march(day))
  expect waiting.map(it => it.name) == model.line.map(kid => names[kid])
  for ahead, request in waiting { expect request.fit == model.fit(ahead) }
}
