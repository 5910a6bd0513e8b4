// A child's calendar. Their parents plan from it, and so does their director when a parent phones.
import icons { Icon }
import time { Date }
import ../../share/days { Weekday }
import ../../share/occupancy { Fit }
import ../../src/calendar { Day, DayKind }
import ./badges { FitBadge, StatusBadge }
import ./day_dialog { DayDialog }
import ./layout { Shell }
import ./pager { Pager }
import ./several_days { Outcome, OutcomeCard, SeveralDaysDialog }
import ./timeline_list { LeftBadge, TimelineList }

view CalendarScreen(child_id: Text, edit from: Date? = none) at "/children/{child_id}" in Shell {
  live child = await Server.calendar.of_child(child_id, @from)
  var chosen: Date? = none
  var is_choosing_range = false
  var outcome: Outcome? = none

  // What the last range did is put away, since the next change may make it untrue.
  fn choose(date: Date) { (@chosen, @outcome) = (date, none) }
  fn choose_range() { (@is_choosing_range, @outcome) = (true, none) }

  <title>{@child.name}</title>
  <hgroup>
    <h1>{@child.name}<LeftBadge timeline={@child.timeline}/></h1>
    <p>"{@child.room} at {@child.center} · {days.schedule(@child.weekdays)}"</p>
    <TimelineList timeline={@child.timeline}/>
  </hgroup>
  <div class="planner">
    <div class="stack">
      <div class="row">
        <p class="muted">"Choose a day to ask for it, or to give it up."</p>
        <button on.click={choose_range()}><Icon name={icons.calendar_range}/>"Several days"</button>
        <Pager
          dates={@child.shown.map(day => day.date)}
          earlier={@child.earlier}
          later={@child.later}
          on.go={@from = value}
        />
      </div>
      <div class="announced" role="status">
        if @outcome is some(outcome) {
          <OutcomeCard outcome={outcome} on.dismiss={@outcome = none}/>
        }
      </div>
      <div class="calendar">
        for weekday in Weekday.all key weekday { <span class="weekday">{weekday.short}</span> }
        for day in @child.shown {
          <DayTile
            day={day}
            home={@child.center}
            is_today={day.date == @child.today}
            on.click={choose(day.date)}
          />
        }
      </div>
      if not @child.phone.is_blank() {
        <p class="muted">"Questions? Call {@child.center} at {@child.phone}."</p>
      }
    </div>
    <Requested requested={@child.requested} on.choose={choose(value)}/>
  </div>
  if (@child.shown + @child.requested).first_where(day => @chosen == day.date) is some(day) {
    <DayDialog key={day.date} child_id={child_id} day={day} on.close={@chosen = none}/>
  }
  if @is_choosing_range {
    <SeveralDaysDialog
      child_id={child_id}
      on.done={(@is_choosing_range, @outcome) = (false, value)}
      on.close={@is_choosing_range = false}
    />
  }
}

view DayTile(day: Day, home: Text, is_today: Bool, ...button) {
  live words = words_for(day, home)

  <button
    class="plain day kind-{day.kind.name}"
    aria-label={days.label(day.date)}
    aria-description={@words}
    aria-current={if is_today { "date" }}
    disabled={day.kind is :not_enrolled | :unavailable}
    ...
  >
    <span class="date">{days.month_and_day(day.date)}</span>
    <span class="caption" class.success={day.fit == :fits}>{@words}</span>
  </button>
}

// A day at a sister center says so, or a family might go to the wrong one.
fn words_for(day: Day, home: Str) -> Text {
  if day.kind is :unavailable and day.closed_for is some(reason) { return "Closed: {reason}" }
  words = caption(day.kind, day.fit)
  if day.kind is :waiting | :granted and day.request is some(request) and request.center != home {
    return "{words} at {request.center}"
  }

  words
}

table caption(kind: DayKind, fit: Fit?) -> Str {
  :not_enrolled  | _                    => "Not enrolled"
  :unavailable   | _                    => ""
  :regular       | _                    => "Regular day"
  :given_up      | _                    => "Given up"
  :no_free_place | _                    => "Room has no free place"
  :waiting       | _                    => "Asked"
  :granted       | _                    => "Extra day"
  :at_home       | some(:fits)          => "Has space"
  :at_home       | some(:needs_teacher) => "Needs a teacher"
  :at_home       | _                    => "Full"
}

view Requested(requested: List<Day>, on.choose: Date) {
  <aside class="stack">
    <h2>"Extra days"</h2>
    if requested.is_empty() {
      <p class="muted">
        "The days that you ask for will be listed here, with the director's answers."
      </p>
    }
    <ul>
      for day in requested {
        request = day.request else continue
        <li class="card stack">
          <div class="row">
            <button
              class="link"
              aria-label="Request for {days.label(day.date)}"
              on.click={on.choose(day.date)}
            >
              {days.label(day.date)}
            </button>
            <span class="end"><StatusBadge status={request.status}/></span>
          </div>
          <small class="muted">"{request.room} at {request.center}"</small>
          if day.kind is :waiting and day.fit is some(fit) { <p><FitBadge fit={fit}/></p> }
          if day.offers.first() is some(offer) {
            <small>"{offer.center} has space that day."</small>
          }
          if not request.reply.is_blank() {
            <p class="note">"“{request.reply}”"</p>
          }
        </li>
      }
    </ul>
  </aside>
}
