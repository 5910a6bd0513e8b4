// The dates that a screen is showing, between the buttons that move to other weeks.
import icons { Icon }
import time { Date }
import ../../share/days

pub view Pager(dates: List<Date>, earlier: Date?, later: Date?, on.go: Date?) {
  <div class="row end">
    <button class="icon" aria-label="Earlier" disabled={earlier is none} on.click={on.go(earlier)}>
      <Icon name={icons.chevron_left}/>
    </button>
    if dates.first() is some(first) and dates.last() is some(last) {
      <strong>"{days.month_and_day(first)} – {days.month_and_day(last)}"</strong>
    }
    <button class="icon" aria-label="Later" disabled={later is none} on.click={on.go(later)}>
      <Icon name={icons.chevron_right}/>
    </button>
  </div>
}
