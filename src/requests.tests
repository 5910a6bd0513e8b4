import test_tabs { css }
import server/scenarios { wait }
import ../share/days { march }
import ./fixtures { full_on_tuesdays, open_site }
import ./main { play }
import ./page_steps { captions }

test "a parent asks for an extra day, and withdraws the request" with scenarios, test_tabs {
  play(() => {
    tab = open_site("Maple").family("Cal").parent.open_tab("/")
    tab.click("Tue, Mar 2")
    expect tab.texts(css("dialog .fit")) == ["Fits now"]
    tab.type("Note for the director (optional)", "A work trip")
    tab.click("Ask for this day")
    expect captions(tab, [2]) == ["Asked"]
    expect tab.texts(css("aside .badge")) == ["Waiting", "Fits now"]

    tab.click("Tue, Mar 2")
    expect tab.is_visible("Your note: “A work trip”")
    tab.click("Withdraw")
    expect captions(tab, [2]) == ["Has space"] and tab.count(css("aside li")) == 0
  })
}

test "the calendar counts regulars, absences and those who asked earlier"
    with scenarios, test_tabs {
  play(() => {
    maple = open_site("Maple")
    ava = maple.family("Ava", [:tuesday])
    _ = maple.enroll("Ben", [:tuesday])
    (cal, dot) = (maple.family("Cal"), maple.family("Dot"))
    for day in [9, 23] { ava.give_up(day) }
    for day in [16, 23] { cal.ask(day) }
    expect captions(dot.parent.open_tab("/"), [2, 9, 16, 23])
      == ["Needs a teacher", "Has space", "Full", "Needs a teacher"]
  })
}

test "a day can't be asked for twice, or if it's regular or has passed" with scenarios {
  play(() => {
    cal = open_site("Maple").family("Cal", [:friday])
    for day in [1, 3] { cal.ask(day) }
    expect cal.ask(3) fails e and e.message == "That day has already been asked for."
    expect cal.ask(5) fails e and e.message == "That's already one of their days."
    wait(48h)
    expect cal.ask(2) fails e and e.message == "That day has already passed."
    expect cal.withdraw(1) fails e and e.message == "That day has already passed."
  })
}

test "a request is made once, whatever the network does" with scenarios, test_tabs {
  play(() => {
    tab = open_site("Maple").family("Cal").parent.open_tab("/")
    tab.click("Tue, Mar 2")
    tab.set_network(each(:lost_request(1), :lost_reply(1), :repeat(5s)))
    tab.click("Ask for this day")
    wait(45s)
    expect tab.count(css("aside li")) == 1 and tab.count(css("dialog")) == 0
    expect not tab.screen().contains("already been asked for")
  })
}

test "nobody asks or withdraws for another family" with scenarios {
  play(() => {
    maple = open_site("Maple")
    (cal, stranger) = (maple.family("Cal"), maple.family("Dot").parent)
    cal.ask(2)
    withdrawing = Server.requests.withdraw(cal.id, march(2), Seen.of(cal.request(2)))
    expect stranger.send(withdrawing) fails e and e.kind is :not_found
    expect stranger.send(Server.requests.ask(cal.id, march(3), "")) fails e and e.kind is :not_found
  })
}

test "a family's list has each coming request, judged by its own place in line"
    with scenarios, test_tabs {
  play(() => {
    (maple, _) = full_on_tuesdays()
    (cal, dot) = (maple.family("Cal"), maple.family("Dot"))
    dot.ask(9)
    for day in [30, 9, 2, 1] { cal.ask(day) }
    dot.ask(2)
    wait(24h)

    tab = cal.parent.open_tab("/")
    expect tab.texts(css("aside button")) == ["Tue, Mar 2", "Tue, Mar 9", "Tue, Mar 30"]
    expect tab.texts(css("aside .fit"))
      == ["Fits with one more teacher", "Can't fit", "Fits with one more teacher"]

    // This day is beyond the weeks that are shown.
    tab.click("Request for Tue, Mar 30")
    tab.click("Withdraw")
    expect tab.count(css("aside li")) == 2
  })
}
