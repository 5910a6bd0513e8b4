// Giving up a range of days or taking it back, and the list of what that changed.
import icons { Icon }
import time { Date }
import ../../share/days
import ../../src/absences { TakenBack }
import ./forms { Field, FormDialog }

type Wish = give_up | take_back
pub type Outcome = given_up(List<Date>) | taken_back(TakenBack)

pub view SeveralDaysDialog(child_id: Text, on.done: Outcome, on.close) {
  fn send(wish: Wish, first: Date, last: Date) {
    outcome: Outcome = match wish {
      :give_up => :given_up(await Server.absences.give_up_range(child_id, first, last))
      :take_back => :taken_back(await Server.absences.take_back_range(child_id, first, last))
    }

    await on.done(outcome)
  }

  <FormDialog title="Several days" on.close={on.close()}>
    // Enter in a date mustn't choose for the user, so there's no submit button for it to press.
    <form class="range" on.submit={}>
      <p class="muted">
        "Both dates are included. You can take a day back unless the room has no free place that day."
      </p>
      <Field label="First date" name="first" type="date" required/>
      <Field label="Last date" name="last" type="date" required/>
      <button type="button" class="primary" on.click={await send(:give_up, form)}>
        "Give up these days"
      </button>
      <button type="button" on.click={await send(:take_back, form)}>"Take these days back"</button>
      <button type="button" class="ghost" on.click={on.close()}>"Cancel"</button>
    </form>
  </FormDialog>
}

pub view OutcomeCard(outcome: Outcome, on.dismiss) {
  <div class="card outcome">
    <div class="stack">
      match outcome {
        :given_up(changed) => <Changed verb="Gave up" dates={changed}/>
        :taken_back(TakenBack { changed, no_free_place, requested }) => {
          // These come first, or a family might bring their child on a day that isn't theirs.
          <Kept reason="the room has no free place" dates={no_free_place}/>
          <Kept reason="already asked for as an extra day" dates={requested}/>
          <Changed verb="Took back" dates={changed}/>
        }
      }
    </div>
    <button class="ghost icon" aria-label="Dismiss these dates" on.click={on.dismiss()}>
      <Icon name={icons.x}/>
    </button>
  </div>
}

view Changed(verb: Str, dates: List<Date>) {
  if dates.is_empty() {
    <strong>"Nothing changed."</strong>
  } else {
    <strong>"{verb} {dates.size.with_noun("day", "days")}:"</strong>
    <ul class="changed">
      for date in dates key date { <li>{days.label(date)}</li> }
    </ul>
  }
}

view Kept(reason: Str, dates: List<Date>) {
  if not dates.is_empty() {
    <p class="alert warning">"Not taken back ({reason}): {days.labels(dates)}."</p>
  }
}
