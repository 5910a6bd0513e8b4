// A line above the desk that links to the days on which a room has too few teachers or too many.
import ../../share/days
import ../../src/warnings { Warning }

const dates_shown = 4

pub view WarningAlert(center_id: Text, warning: Warning) {
  <div class="alert" class.danger={warning.problem is :overfilled}>
    <span>
      match warning.problem {
        :overfilled => "{warning.room} is over its limits on "
        :spare_teacher => "{warning.room} has an added teacher whom it doesn't need on "
      }
      for i, day in warning.dates if i < dates_shown key day {
        if i > 0 { ", " }
        <a href="/centers/{center_id}/week?from={day}">{days.month_and_day(day)}</a>
      }
      if warning.dates.size > dates_shown { " and {warning.dates.size - dates_shown} more" }
      "."
    </span>
  </div>
}
