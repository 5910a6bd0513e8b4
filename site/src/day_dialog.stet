// What a parent can do about one day of their child's calendar.
import icons { Icon }
import widgets/dialog
import widgets/toasts
import ../../share/days
import ../../src/absences
import ../../src/calendar { Day }

pub view DayDialog(child_id: Text, name: Text, day: Day, on.close) {
  fn finish(message: Str) {
    toasts.show(message, kind: :success)
    on.close()
  }

  <dialog.Dialog aria-label="Plan this day" on.close={on.close()}>
    <div class="stack">
      <div class="row">
        <h2>{days.label(day.date)}</h2>
        <button class="ghost icon end" aria-label="Close" on.click={on.close()}>
          <Icon name={icons.x}/>
        </button>
      </div>
      match day.plan {
        :unavailable => <p>"This day can't be planned any more."</p>
        :at_home => <p>"This isn't one of {name}'s regular days."</p>
        :regular => {
          <p>
            "If {name} won't be coming, another family can use the place. You can take the day back until it's needed for another child."
          </p>
          <button
            class="primary"
            on.click={
              await Server.absences.give_up(child_id, day.date)
              finish("Thank you. Another family can now use that day.")
            }
          >
            "Give up this day"
          </button>
        }
        :given_up => {
          <p>"You've given up this day, and there's still a place for {name}."</p>
          <button
            class="primary"
            on.click={
              await Server.absences.take_back(child_id, day.date)
              finish("{name} is expected that day again.")
            }
          >
            "Take it back"
          </button>
        }
        :given_away => <p>"You gave up this day, and it's now needed for another child."</p>
      }
    </div>
  </dialog.Dialog>
}
