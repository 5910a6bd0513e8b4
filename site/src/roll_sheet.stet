// A drawer with the children and teachers in one room on one day.
import calls
import icons { Icon }
import time { Date }
import widgets/dialog
import ../../share/days
import ../../share/occupancy { UsualTeachers }
import ../../src/account { Link }
import ../../src/answers
import ../../src/roll { Extra }
import ../../src/week { Cell }
import ./forms { ReplyDialog }
import ./seats { Headcount, Seats }

pub view RollSheet(room_id: Text, day: Date, on.close) {
  live found = Server.roll.of_room(room_id, day)

  <dialog.Sheet side={:right} aria-label="Who's coming" on.close={on.close()}>
    <div class="stack roll">
      <div class="row">
        <hgroup><h2>{@found?.room else ""}</h2><p>{days.label(day)}</p></hgroup>
        <button class="ghost icon end" aria-label="Close" on.click={on.close()}>
          <Icon name={icons.x}/>
        </button>
      </div>
      if @found is some(shown) {
        <p><Headcount room={shown.cell.occupancy}/>" places taken"</p>
        <Seats room={shown.cell.occupancy} extras={shown.cell.extras}/>
        <TeacherStepper room_id={room_id} cell={shown.cell}/>
        if not shown.extras.is_empty() {
          <h3>"Extra days"</h3>
          <ul class="list">
            for extra in shown.extras key extra.asked.child_id { <ExtraRow extra={extra}/> }
          </ul>
        }
        <Names title="Regulars" listed={shown.regulars}/>
        <Names title="Away" listed={shown.away}/>
      }
    </div>
  </dialog.Sheet>
}

view TeacherStepper(room_id: Text, cell: Cell) {
  live teachers = Int(cell.occupancy.teachers)
  live decision = calls.deciding_on(@teachers)

  fn change(step: Int) {
    count = UsualTeachers.of(@teachers + step) else return
    await Server.roll.set_teachers(room_id, cell.day, @decision.seen, count)
  }

  <div class="row stepper">
    <div>
      <strong>{@teachers.with_noun("teacher", "teachers")}</strong>
      <small class="muted">{difference(cell.extra_teachers)}</small>
    </div>
    <button
      class="icon"
      aria-label="One teacher fewer"
      disabled={@teachers == 0}
      on.click={await change(-1)}
    >
      <Icon name={icons.minus}/>
    </button>
    <button class="icon" aria-label="One teacher more" on.click={await change(1)}>
      <Icon name={icons.plus}/>
    </button>
  </div>
}

fn difference(extra_teachers: Int) -> Text {
  if extra_teachers == 0 { return "As usual" }
  if extra_teachers > 0 {
    "{extra_teachers} more than usual"
  } else {
    "{-extra_teachers} fewer than usual"
  }
}

view ExtraRow(extra: Extra) {
  live decision = calls.deciding_on(extra.asked)
  var is_canceling = false

  <li>
    <div>
      {extra.name}
      if extra.visiting_from is some(center) { <small class="visitor">"From {center}"</small> }
    </div>
    <button
      class="ghost small"
      aria-label="Cancel {extra.name}'s day"
      on.click={@is_canceling = true}
    >
      "Cancel the day"
    </button>
    if @is_canceling {
      <ReplyDialog
        title="Cancel {extra.name}'s extra day?"
        submit="Yes, cancel it"
        on.send={await Server.answers.cancel(@decision.seen, value)}
        on.close={@is_canceling = false}
      />
    }
  </li>
}

view Names(title: Str, listed: List<Link>) {
  if not listed.is_empty() {
    <h3>"{title} ({listed.size})"</h3>
    <ul class="names">
      for child in listed { <li><a href="/children/{child.id}">{child.name}</a></li> }
    </ul>
  }
}
