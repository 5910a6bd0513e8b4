import calls { Seen }
import test_tabs { css }
import server/scenarios { becomes_true, wait }
import ../share/days { march }
import ./account { signed_in }
import ./fixtures { Maple, ducklings, full_on_tuesdays, open_site }
import ./main { play }
import ./page_steps { captions }
import ./records { RoomDetails }
import ./roll

test "the desk lists the oldest first, and says what each request would take"
    with scenarios, test_tabs {
  play(() => {
    (maple, ava) = full_on_tuesdays()
    (cal, dot) = (maple.family("Cal"), maple.family("Dot"))
    ava.give_up(16)
    dot.ask(16, note: "A dentist's visit")
    dot.ask(2)
    cal.ask(2)

    tab = maple.director.open_tab("/")
    expect tab.texts(css(".request h2")) == ["Dot", "Dot", "Cal"]
    expect tab.texts(css(".leaf strong")) == ["Mar 16", "Mar 2", "Mar 2"]
    expect tab.texts(css(".fit")) == ["Fits now", "Fits with one more teacher", "Can't fit"]
    expect tab.texts(css(".count"))[0] == "1 child, 1 teacher · 2 per teacher, 3 at most"
    expect tab.texts(css(".away")) == ["Ava gave up this day."]
    expect tab.count(css("p", text: "No sister center has space for that age.")) == 2
    expect tab.texts(css(".note")) == ["“A dentist's visit”"]
    expect tab.texts(css(".who .muted")).map(line => Text(line.cut_text(" ·").0))
      == ["2 yr", "23 mo", "23 mo"]
    expect tab.is_visible("First answer 1 older request for this room and day.")

    // The three children are drawn with a teacher, without one, and outside the room.
    expect tab.count(css(".seats .seat-asking")) == 3 and tab.count(css(".seats .seat-ahead")) == 1
    expect tab.count(css(".staffed .seat-asking")) == 1
      and tab.count(css(".outside .seat-asking")) == 1

    for day in [3, 4, 9] { cal.ask(day) }
    expect becomes_true(15s, () => tab.texts(css(".stats dd")) == ["3", "2", "1"])
  })
}

test "a director's answers reach the family's calendar and the history" with scenarios, test_tabs {
  play(() => {
    (maple, _) = full_on_tuesdays()
    cal = maple.family("Cal")
    for day in [1, 2, 3, 4] { cal.ask(day) }
    (tab, home) = (maple.open("requests"), cal.parent.open_tab("/"))
    tab.click("Add a teacher and grant Cal on Tue, Mar 2")
    tab.click("Yes, grant the day")
    expect tab.is_visible("Granted: Cal on Tue, Mar 2, with one more teacher")
    tab.click("Grant Cal on Wed, Mar 3")
    tab.click("Decline Cal on Thu, Mar 4")
    tab.type("Note for the family (optional)", "We're at the zoo")
    tab.click("Decline the request")
    expect becomes_true(15s, () => home.is_visible("“We're at the zoo”"))
    expect captions(home, [1, 2, 3, 4]) == ["Asked", "Extra day", "Extra day", "Has space"]

    for open in [tab, home] { open.close() }
    wait(24h)
    later = maple.open("requests")
    expect later.is_visible("Nobody is waiting for an answer.")
    later.click("History")
    expect later.texts(css("tbody tr > *")).chunks(5).map(row => "{row[1]} {row[3]}") == [
      "Thu, Mar 4 Declined",
      "Wed, Mar 3 Granted",
      "Tue, Mar 2 Granted",
      "Mon, Mar 1 Never answered",
    ]
  })
}

test "a grant that's overtaken by a parent taking the day back is refused, and says why"
    with scenarios, test_tabs {
  play(() => {
    (maple, ava) = full_on_tuesdays()
    ava.give_up(2)
    maple.family("Cal").ask(2)
    tab = maple.open("requests")
    tab.set_network(:late_request(2s))
    tab.click("Grant Cal on Tue, Mar 2")
    ava.take_back(2)
    wait(10s)
    expect tab.screen().contains("That child now only fits with one more teacher.")
    expect tab.texts(css(".fit")) == ["Fits with one more teacher"]
  })
}

test "a parent whose day is granted away as they take it back is told so"
    with scenarios, test_tabs {
  play(() => {
    (maple, ava) = full_on_tuesdays()
    cal = maple.family("Cal")
    ava.give_up(2)
    cal.ask(2)
    tab = ava.parent.open_tab("/")
    tab.click("Tue, Mar 2")
    tab.set_network(:late_request(2s))
    tab.click("Take it back")
    maple.grant(cal, 2)
    wait(10s)
    expect tab.screen().contains("so it can't be taken back")
      and captions(tab, [2]) == ["Room has no free place"]
  })
}

test "a grant doesn't count a teacher whom the director never confirmed" with scenarios, test_tabs {
  play(() => {
    maple = open_site("Maple", room: RoomDetails { ..ducklings, max_size: 8 })
    for name in ["Dot", "Eli"] { _ = maple.enroll(name, [:tuesday]) }
    away = [maple.family("Ava", [:tuesday]), maple.family("Ben", [:tuesday])]
    for family in away { family.give_up(2) }
    cal = maple.family("Cal")
    cal.ask(2)
    tab = maple.open("requests")
    tab.click("Add a teacher and grant Cal on Tue, Mar 2")
    expect tab.is_visible("Ducklings will be counted as having 2 that day.")

    // The office records that substitute first, and both families take their day back.
    signed_in("admin").send(Server.roll.set_teachers(maple.room_id, march(2), Seen.of(1), 2))
    for family in away { family.take_back(2) }
    wait(10s)
    tab.click("Yes, grant the day")
    expect maple.teachers(2) == 2
    expect cal.day(2).kind is :waiting and tab.screen().contains("teachers have changed")

    tab.click("Add a teacher and grant Cal on Tue, Mar 2")
    expect tab.is_visible("Ducklings will be counted as having 3 that day.")
    tab.click("Yes, grant the day")
    expect cal.day(2).kind is :granted
  })
}

test "the history keeps a request for 90 days after its date" with scenarios {
  play(() => {
    Maple { twos, cal, .. } = Maple()
    cal.ask(2)
    twos.grant(cal, 2)
    wait(91 * 24h)  // It's May 31.
    history = Server.desk.history(twos.id)
    expect signed_in("maple-director").send(history).map(it => (it.name, it.day, it.status))
      == [("Cal", march(2), :granted)]
    wait(24h)
    expect signed_in("maple-director").send(history).is_empty()
  })
}
