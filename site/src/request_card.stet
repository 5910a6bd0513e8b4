// One request on the director's desk, with all that they need to answer it.
import calls
import icons { Icon }
import locale
import widgets/dialog
import widgets/relative_time { RelativeTime }
import widgets/toasts
import ../../share/days
import ../../src/answers
import ../../src/desk { Waiting }
import ./badges { FitBadge }
import ./forms { ReplyDialog }
import ./seats { Seats }

pub view RequestCard(request: Waiting) {
  live day = request.asked.day

  <article class="card request" aria-label="{request.name}, {days.label(@day)}">
    <div class="leaf">
      <span>{days.weekday(@day)?.short else ""}</span><strong>{days.month_and_day(@day)}</strong>
    </div>
    <div class="who">
      <h2>{request.name}</h2>
      <p class="muted">
        "{days.age(request.months)} · {request.room} · asked "
        <RelativeTime at={request.asked.asked_at} is_past={true}/>
      </p>
      if request.visiting_from is some(center) {
        <p><span class="badge visitor">"From {center}"</span></p>
      }
      if not request.note.is_blank() { <p class="note">"“{request.note}”"</p> }
    </div>
    <Verdict request={request}/>
    <Answers request={request}/>
  </article>
}

view Verdict(request: Waiting) {
  live room = request.occupancy
  live fit_if_all_came = @room.plus(request.ahead + request.away.size).fit()

  <div class="verdict">
    <FitBadge fit={request.fit}/>
    <Seats room={@room} extras={request.extras} ahead={request.ahead} is_asking={true}/>
    <p class="muted count">
      "{@room.children.with_noun("child", "children")}, {@room.teachers.with_noun("teacher", "teachers")}"
      " · {@room.per_teacher} per teacher, {@room.max_size} at most"
    </p>
    if @fit_if_all_came != request.fit {
      <p class="hint away">
        <Icon name={icons.house}/>"{locale.list(request.away)} gave up this day."
      </p>
    }
    if request.fit is not :fits and request.offers.is_empty() {
      <p class="muted">"No sister center has space for that age."</p>
    }
    for offer in request.offers {
      <p class="hint sister">
        <Icon name={icons.map_pin}/>
        <span>
          "{offer.center} has space in {offer.room}. "
          <span class="muted phone">{offer.phone}</span>
        </span>
      </p>
    }
  </div>
}

view Answers(request: Waiting) {
  live decision = calls.deciding_on(request.asked)
  live subject = "{request.name} on {days.label(request.asked.day)}"
  var is_declining = false

  action grant(teachers: Int?) {
    skip if running

    if teachers is some(count)
        and not await dialog.confirm(
          "Have you found one more teacher?",
          detail: "{request.room} will be counted as having {count} that day.",
          accept: "Yes, grant the day",
        ) {
      return
    }

    message = "Granted: {@subject}"
    was_added = await Server.answers.grant(@decision.seen, teachers)
    toasts.show(
      if was_added { "{message}, with one more teacher" } else { message },
      kind: :success,
    )
  }

  <div class="answers">
    if request.ahead > 0 {
      <p class="muted">
        "First answer {request.ahead.with_noun("older request", "older requests")} for this room and day."
      </p>
    } else {
      match request.fit {
        :fits => <button class="primary" aria-label="Grant {@subject}" on.click={grant(none)}>
          "Grant"
        </button>
        :needs_teacher => <button
          aria-label="Add a teacher and grant {@subject}"
          on.click={grant(request.occupancy.teachers + 1)}
        >
          "Add a teacher and grant"
        </button>
        :no_space => {}
      }
      <button
        class.ghost={request.fit is not :no_space}
        aria-label="Decline {@subject}"
        on.click={@is_declining = true}
      >
        "Decline"
      </button>
    }
  </div>
  if @is_declining {
    <ReplyDialog
      title="Decline {@subject}?"
      submit="Decline the request"
      on.send={await Server.answers.decline(@decision.seen, value)}
      on.close={@is_declining = false}
    />
  }
}
