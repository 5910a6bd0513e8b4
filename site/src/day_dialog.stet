// What a parent can do about one day of their child's calendar. Each part sends `on.done` with a
// sentence that says what has happened.
import calls
import icons { Icon }
import time { Date }
import widgets/dialog
import widgets/toasts
import ../../share/days
import ../../share/occupancy { Fit }
import ../../src/absences
import ../../src/calendar { Day }
import ../../src/requests { OwnRequest }
import ../../src/sisters { Offer }
import ./badges { FitBadge, StatusBadge }
import ./forms { Field }

pub view DayDialog(child_id: Text, day: Day, on.close) {
  fn finish(message: Str) {
    toasts.show(message, kind: :success)
    on.close()
  }

  <dialog.Dialog aria-label="Plan this day" on.close={on.close()}>
    <div class="stack">
      <div class="row">
        <h2>{days.label(day.date)}</h2>
        <button class="ghost icon end" aria-label="Close" on.click={on.close()}>
          <Icon name={icons.x}/>
        </button>
      </div>
      if day.request is some(request) {
        <RequestPart child_id={child_id} date={day.date} request={request} on.done={finish(value)}/>
      }
      match day.kind {
        :not_enrolled => <p>"Your child isn't enrolled on this day."</p>
        :unavailable => <p>"This day can't be planned any more."</p>
        :regular => <GiveUp child_id={child_id} date={day.date} on.done={finish(value)}/>
        :given_up => <TakeBack child_id={child_id} date={day.date} on.done={finish(value)}/>
        :no_free_place => <p>
          "You gave up this day. The room has no free place that day, so it can't be taken back. You can still ask for it as an extra day."
        </p>
        :at_home | :waiting | :granted => {}
      }
      if day.fit is some(fit) { <p><FitBadge fit={fit}/>" {outlook(fit)}"</p> }
      if day.kind is :at_home | :no_free_place {
        <Ask child_id={child_id} date={day.date} offers={day.offers} on.done={finish(value)}/>
      }
      if day.kind is :waiting {
        <Move child_id={child_id} day={day} on.done={finish(value)}/>
      }
    </div>
  </dialog.Dialog>
}

table outlook(fit: Fit) -> Str {
  :fits          => "The day is yours once the director grants it."
  :needs_teacher => "The director would have to find one."
  :no_space      => "A place may open if another family gives up the day."
}

view GiveUp(child_id: Text, date: Date, on.done: Text) {
  <p>
    "If your child won't be coming, another family can use the place. You can take the day back unless the room has no free place that day."
  </p>
  <button
    class="primary"
    on.click={
      await Server.absences.give_up(child_id, date)
      await on.done("Thank you. Another family can now use that day.")
    }
  >
    "Give up this day"
  </button>
}

view TakeBack(child_id: Text, date: Date, on.done: Text) {
  <p>"You've given up this day, and there's still a place for your child."</p>
  <button
    class="primary"
    on.click={
      await Server.absences.take_back(child_id, date)
      await on.done("That day is yours again.")
    }
  >
    "Take it back"
  </button>
}

view Ask(child_id: Text, date: Date, offers: List<Offer>, on.done: Text) {
  <form
    on.submit={
      // allow(unchecked-edit): a sister's room is the value of a button, and replaces nothing.
      await Server.requests.ask(child_id, date, form)
      await on.done("Your request is with the director.")
    }
  >
    <Field label="Note for the director (optional)" name="note" autocomplete="off"/>
    <button class="primary">"Ask for this day"</button>
    for offer in offers {
      <OfferRow offer={offer}>
        <button name="sister_room_id" value={offer.room_id} aria-label="Ask {offer.center} instead">
          "Ask there"
        </button>
      </OfferRow>
    }
  </form>
}

view Move(child_id: Text, day: Day, on.done: Text) {
  live has_note = day.request is some(request) and not request.note.is_blank()

  for offer in day.offers {
    <OfferRow offer={offer} takes_note={@has_note}>
      <button
        aria-label="Move the request to {offer.center}"
        on.click={
          await Server.requests.move(child_id, day.date, offer.room_id)
          await on.done("Your request has been moved.")
        }
      >
        "Move request"
      </button>
    </OfferRow>
  }
}

view OfferRow(offer: Offer, takes_note: Bool = false, children: view()) {
  <div class="row offer">
    <Icon name={icons.map_pin}/>
    <div>
      <strong>"{offer.center} has space"</strong>
      <small class="muted">"In {offer.room}. {offer.phone}"</small>
      if takes_note { <small>"Your note goes with the request."</small> }
    </div>
    children()
  </div>
}

view RequestPart(child_id: Text, date: Date, request: OwnRequest, on.done: Text) {
  live decision = calls.deciding_on(request)

  <div class="row">
    <StatusBadge status={request.status}/>
    <span>"{request.room} at {request.center}"</span>
    if request.status.is_active() {
      <button
        class="small end"
        on.click={
          await Server.requests.withdraw(child_id, date, @decision.seen)
          await on.done("Your request has been withdrawn.")
        }
      >
        if request.status is :granted { "Give the day back" } else { "Withdraw" }
      </button>
    }
  </div>
  if not request.note.is_blank() { <p class="note">"Your note: “{request.note}”"</p> }
  if not request.reply.is_blank() {
    <p class="note">"From the center: “{request.reply}”"</p>
  }
}
