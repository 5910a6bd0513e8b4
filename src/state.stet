// What the server saves, and the list of rules that every change has to follow. Rows are held in
// memory, and each change is synced to a log on disk before the reply is sent.
import time { Date }
import server/members
import server/private_rows { Private }
import server/saved_state
import server/store { InMemory, Table }
import ./integrity
import ./permissions
import ./records {
  Absence, Account, AccountIndexes, Center, CenterDay, Child, ChildDay, ChildIndexes, ClosureReason,
  ExtraTeachers, Notes, Profile, Request, RequestIndexes, Room, RoomDay, RoomIndexes,
}
import ./roles { Role }
import ./safeguards

// A table is keyed by id unless it says otherwise. A private row's owner is the child's id.
pub type State {
  pub accounts: Table<Text, Account, InMemory, AccountIndexes> = Table(),
  pub centers: Table<Text, Center> = Table(),
  pub closures: Table<CenterDay, ClosureReason> = Table(),
  pub rooms: Table<Text, Room, InMemory, RoomIndexes> = Table(),
  pub children: Table<Text, Child, InMemory, ChildIndexes> = Table(),
  pub profiles: Table<Text, Private<Profile>> = Table(),
  pub absences: Table<ChildDay, Absence> = Table(),
  pub extra_teachers: Table<RoomDay, ExtraTeachers> = Table(),

  // A child has one request for a day, so they can never be granted it twice.
  pub requests: Table<ChildDay, Request, InMemory, RequestIndexes> = Table(),
  pub notes: Table<ChildDay, Private<Notes>> = Table(),
  pub next_ticket: Int = 1,
}

pub State is store.Tables

// These three are for an id that's in a saved row. An id from a caller goes through access.stet.
pub fn State.center(self, id: Str) -> Center {
  @centers.get(id) else panic("a center outlasts the rows that name it")
}

pub fn State.room(self, id: Str) -> Room {
  @rooms.get(id) else panic("a room outlasts the rows that name it")
}

pub fn State.child(self, id: Str) -> Child {
  @children.get(id) else panic("a child outlasts the rows that name them")
}

// A child's own center. All of their rooms are there, so it's the same on every date.
pub fn State.home_id(self, child: Child) -> Text { @room(child.room_id).center_id }
pub fn State.home(self, child: Child) -> Center { @center(@home_id(child)) }

// The date at a room's center, or none if there's no such room.
pub fn State.today_in(self, room_id: Str, now: Moment) -> Date? {
  claim if @rooms.row(room_id) is some(found) and @centers.row(found.center_id) is some(center) {
    result == center.today(now)
  }

  room = try @rooms.get(room_id)
  @centers.get(room.center_id)?.today(now)
}

// The date at the child's own center.
pub fn State.today_for(self, child: Child, now: Moment) -> Date { @home(child).today(now) }

pub fn State.has_account(self, email: Str) -> Bool { @accounts.count_by(it => it.email, email) > 0 }

pub fn State.has_active_request(self, child_id: Str, day: Date) -> Bool {
  claim result == (@requests.row((child_id, day))?.status is some(:waiting | :granted))

  @requests.get((child_id, day)) is some(request) and request.status.is_active()
}

pub const database = saved_state.Database<State>.new()

// Users sign in with an email address that they've shown is theirs. Their session is in a cookie.
pub const store_options: saved_state.Options = saved_state.Options {
  members: members.Options {
    token_transport: :cookie,
    names: :confirmed_emails,
    top_role: Role.admin.rank(),  // This lets one admin remove another who has left.
  },
}

pub State is saved_state.Stored {
  keeps_members = true
  keeps_jobs = true
  staff_role = Role.admin.rank()  // The lowest rank for an export that takes `Staff`.

  // This runs after every change, whichever mutation, job or sign-up made it. If a rule is broken,
  // nothing is saved. Each `proved require` shows that no mutation even tries to break its rule.
  fn rules(before: State, after: State, edit tx: saved_state.Tx) {
    // A new table won't compile until it's listed here, as a reminder to give it a rule.
    State {
      accounts: _,
      centers: _,
      closures: _,
      rooms: _,
      children: _,
      profiles: _,
      absences: _,
      extra_teachers: _,
      requests: _,
      notes: _,
      next_ticket: _,
    } = after

    author = permissions.Author { id: tx.user_id, rank: tx.role }

    tx.guard_rule(
      "only an admin changes someone else's account",
      author.may_change_accounts(before, after),
    )

    kept_centers =
      tx.keeps_rule("only an admin changes a center", author.may_change_centers(before, after))
    proved require kept_centers

    kept_closures =
      tx.keeps_rule("only its director closes a center", author.may_change_closures(before, after))
    proved require kept_closures

    kept_rooms =
      tx.keeps_rule("only its director changes a room", author.may_change_rooms(before, after))
    proved require kept_rooms

    kept_children = tx.keeps_rule(
      "only a room's director changes who is enrolled in it",
      author.may_change_children(before, after),
    )
    proved require kept_children

    kept_absences = tx.keeps_rule(
      "only a child's parents and director give up their days",
      author.may_change_absences(before, after),
    )
    proved require kept_absences

    kept_requests = tx.keeps_rule(
      "a family asks, and only the room's director answers",
      author.may_change_requests(before, after),
    )
    proved require kept_requests

    kept_limits = tx.keeps_rule(
      "a grant never takes a room over its size or its limit per teacher",
      safeguards.grants_fit(before, after),
    )
    proved require kept_limits

    kept_order = tx.keeps_rule(
      "the oldest request is answered first",
      safeguards.oldest_go_first(before, after),
    )
    proved require kept_order

    kept_line = tx.keeps_rule(
      "a request that's new, asked again or moved goes to the back of the line",
      safeguards.nobody_jumps_the_line(before, after),
    )
    proved require kept_line

    kept_taking_back = tx.keeps_rule(
      "a day isn't taken back into a room that has no free place",
      safeguards.days_taken_back_fit(before, after),
    )
    proved require kept_taking_back

    kept_one_place = tx.keeps_rule(
      "a child has only one place on a day",
      safeguards.children_have_one_place(before, after, tx.now),
    )
    proved require kept_one_place

    kept_enrollment = tx.keeps_rule(
      "a child has no open request outside their first and last days",
      safeguards.requests_are_within_enrollment(before, after, tx.now),
    )
    proved require kept_enrollment

    kept_days = tx.keeps_rule(
      "a change of enrollment only ends a request if the child is then at home or not enrolled",
      safeguards.enrollment_takes_no_day(before, after, tx.now),
    )
    proved require kept_days

    kept_coming = tx.keeps_rule(
      "a coming request that's waiting or granted is only deleted with its child",
      safeguards.coming_requests_stay(before, after, tx.now),
    )
    proved require kept_coming

    kept_grants = tx.keeps_rule(
      "no later change leaves a granted day over the limits",
      safeguards.earlier_grants_fit(before, after, tx.now),
    )
    proved require kept_grants

    kept_teachers = tx.keeps_rule(
      "a rise in the usual teachers never counts an added teacher on top of a new one",
      safeguards.teachers_count_once(before, after, tx.now),
    )
    proved require kept_teachers

    kept_past = tx.keeps_rule(
      "a new time zone doesn't reopen a past request",
      safeguards.past_requests_stay_past(before, after, tx.now),
    )
    proved require kept_past

    kept_closed_days = tx.keeps_rule(
      "a closed day has no request that's waiting or granted",
      safeguards.closed_days_have_no_requests(before, after),
    )
    proved require kept_closed_days
  }

  fn invariants(before: State, after: State, edit checks: saved_state.Checks) {
    checks.guard_rule("a row only names rows that exist", integrity.named_rows_exist(before, after))
    checks.guard_rule(
      "a planned change names a room at the child's own center",
      integrity.children_have_one_center(before, after),
    )
    checks.guard_rule(
      "a row isn't removed while it's in use",
      integrity.removed_rows_are_unused(before, after),
    )
  }
}
