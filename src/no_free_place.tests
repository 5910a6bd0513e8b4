// What a family is told of a day that they gave up, once its room has no free place.
import test_tabs { css }
import server/scenarios
import ../share/days { Weekday, march }
import ./calendar { Day }
import ./fixtures { Maple, with_full_twos }
import ./main { play }
import ./page_steps { captions, send_range, take_back_button }

const refusal = "The room has no free place that day, so it can't be taken back."

test "a child who is alone in their room isn't told that another child needs the day"
    with scenarios, test_tabs {
  play(() => {
    ones = Maple().ones
    dot = ones.family("Dot", Weekday.all)
    dot.give_up(9)
    ones.set_teachers(9, 0)
    expect dot.take_back(9) fails e and e.message == refusal
    tab = dot.parent.open_tab("/")
    send_range(tab, take_back_button, "03-08", "03-12")
    expect tab.is_visible("Nothing changed.")
    expect tab.texts(css(".alert")) == ["Not taken back (the room has no free place): Tue, Mar 9."]
    expect captions(tab, [9]) == ["Room has no free place"]
    tab.click("Tue, Mar 9")
    expect tab.has_text(css("dialog"), refusal) and not tab.screen().contains("another child")

    ones.set_teachers(9, 1)
    tab.click("Take it back")
    expect captions(tab, [9]) == ["Regular day"]
  })
}

type Cause = grant | enrollment | planned_move | teacher_out | higher_ratio | smaller_room

// Takes the place that Ava has left in Twos on March 9.
fn take_the_place(maple: Maple, cause: Cause) {
  Maple { ones, twos, cal, .. } = maple
  match cause {
    :grant => {
      cal.ask(9)
      twos.grant(cal, 9)
    }
    :enrollment => _ = twos.enroll("Eli", [:tuesday])
    :planned_move => ones.plan(ones.family("Dot"), [twos.from(9, [:tuesday])])
    :teacher_out => twos.set_teachers(9, 0)
    :higher_ratio => twos.change_room(room => { room.per_teacher = 1 })
    :smaller_room => twos.change_room(room => { room.max_size = 1 })
  }
}

// Each text is compared whole, so that nothing beside the reason can give the cause away.
test "whatever has taken the place, the family is told just that there's none"
    with scenarios, test_tabs {
  play(() => {
    (maple, _) = with_full_twos()
    ava = maple.ava
    ava.give_up(9)
    take_the_place(maple, each(Cause.all))
    sent = ava.day(9)
    expect sent == Day {
      date: march(9),
      kind: :no_free_place,
      closed_for: none,
      request: none,
      fit: none,
      offers: sent.offers,
    }

    expect ava.take_back(9) fails e and e.message == refusal

    tab = ava.parent.open_tab("/")
    send_range(tab, take_back_button, "03-08", "03-12")
    expect tab.texts(css(".outcome"))
      == ["Not taken back (the room has no free place): Tue, Mar 9. Nothing changed."]
    expect captions(tab, [9]) == ["Room has no free place"]
    tab.click("Tue, Mar 9")
    lines: List<Text> = [
      "Tue, Mar 9",
      "You gave up this day. {refusal} You can still ask for it as an extra day.",
      "Note for the director (optional) Ask for this day",
      "River has space In Otters. 555-0100 Ask there",
    ]

    expect tab.texts(css("dialog")) == [lines.join(" ")]
  })
}

test "the advice before giving up gives the same reason" with scenarios, test_tabs {
  play(() => {
    tab = Maple().ava.parent.open_tab("/")
    tab.click(each("Tue, Mar 9", "Several days"))
    expect tab.has_text(css("dialog"), "back unless the room has no free place that day.")
    expect not tab.screen().contains("another child")
  })
}

test "a request for a day that can't be taken back says how it fits, and the day itself doesn't"
    with scenarios, test_tabs {
  play(() => {
    ones = Maple().ones
    dot = ones.family("Dot", Weekday.all)
    dot.give_up(9)
    ones.set_teachers(9, 0)
    tab = dot.parent.open_tab("/")
    tab.click("Tue, Mar 9")
    expect tab.has_text(css("dialog"), refusal) and tab.count(css("dialog .fit")) == 0
    tab.click("Ask for this day")
    expect tab.texts(css("aside .badge")) == ["Waiting", "Fits with one more teacher"]

    tab.click("Tue, Mar 9")
    expect tab.texts(css("dialog .badge")) == ["Waiting", "Fits with one more teacher"]
    tab.click("Withdraw")
    expect captions(tab, [9]) == ["Room has no free place"]
  })
}
