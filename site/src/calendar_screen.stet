// A child's calendar. Their parents plan from it, and so does their director when a parent phones.
import time { Date }
import ../../share/days { Weekday }
import ../../src/calendar { Day }
import ./day_dialog { DayDialog }
import ./layout { Shell }
import ./pager { Pager }

view CalendarScreen(child_id: Text, edit from: Date? = none) at "/children/{child_id}" in Shell {
  live child = await Server.calendar.of_child(child_id, @from)
  var chosen: Date? = none

  <title>{@child.name}</title>
  <hgroup>
    <h1>{@child.name}</h1>
    <p>"{@child.room} at {@child.center} · {days.schedule(@child.weekdays)}"</p>
  </hgroup>
  <div class="planner">
    <div class="stack">
      <div class="row">
        <p class="muted">"Choose a day to ask for it, or to give it up."</p>
        <Pager
          dates={@child.shown.map(day => day.date)}
          earlier={@child.earlier}
          later={@child.later}
          on.go={@from = value}
        />
      </div>
      <div class="calendar">
        for weekday in Weekday.all key weekday { <span class="weekday">{weekday.short}</span> }
        for day in @child.shown {
          <DayTile day={day} is_today={day.date == @child.today} on.click={@chosen = day.date}/>
        }
      </div>
      if not @child.phone.is_blank() {
        <p class="muted">"Questions? Call {@child.center} at {@child.phone}."</p>
      }
    </div>
  </div>
  if @child.shown.first_where(day => @chosen == day.date) is some(day) {
    <DayDialog
      key={day.date}
      child_id={child_id}
      name={@child.name}
      day={day}
      on.close={@chosen = none}
    />
  }
}

view DayTile(day: Day, is_today: Bool, ...button) {
  <button
    class="plain day plan-{day.plan.name}"
    aria-label={days.label(day.date)}
    aria-description={caption(day)}
    aria-current={if is_today { "date" }}
    disabled={day.plan is :unavailable}
    ...
  >
    <span class="date">{days.month_and_day(day.date)}</span>
    <span class="caption">{caption(day)}</span>
  </button>
}

fn caption(day: Day) -> Text {
  match day.plan {
    :unavailable => ""
    :at_home => "At home"
    :regular => "Regular day"
    :given_up => "Given up"
    :given_away => "Passed on"
  }
}
