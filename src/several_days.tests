// The calendar's "Several days", and what it lists afterward.
import test_tabs { BrowserTab, css }
import server/scenarios { wait }
import ./fixtures { Maple, with_full_twos }
import ./main { play }
import ./page_steps {
  captions, fill_in_range, give_up_button, in_chromium, send_range, take_back_button,
}

fn listed(tab: BrowserTab) -> List<Text> { tab.texts(css(".changed li")) }

test "a parent or their director gives up several days and takes some back"
    with scenarios, test_tabs {
  play(() => {
    Maple { twos, ava, .. } = Maple()
    tab = (if each(true, false) { ava.parent } else { twos.director }).open_tab(
      "/children/{ava.id}"
    )
    ava.give_up(10)
    send_range(tab, give_up_button, "03-06", "03-11")
    expect tab.is_visible("Gave up 3 days:") and tab.count(css("dialog")) == 0
    expect listed(tab) == ["Mon, Mar 8", "Tue, Mar 9", "Thu, Mar 11"]
    expect captions(tab, [5, 8, 11, 12]) == ["Regular day", "Given up", "Given up", "Regular day"]

    send_range(tab, give_up_button, "03-06", "03-11")
    expect tab.is_visible("Nothing changed.") and listed(tab).is_empty()

    send_range(tab, take_back_button, "03-11", "03-11")
    expect tab.is_visible("Took back 1 day:") and listed(tab) == ["Thu, Mar 11"]
    expect captions(tab, [10, 11]) == ["Given up", "Regular day"] and tab.count(css(".alert")) == 0

    tab.click("Wed, Mar 10")
    tab.click("Take it back")
    expect captions(tab, [10]) == ["Regular day"] and tab.count(css(".outcome")) == 0
  })
}

test "the days that couldn't be taken back are named apart, with the reason"
    with scenarios, test_tabs {
  play(() => {
    (Maple { twos, ava, cal, .. }, _) = with_full_twos()
    _ = ava.give_up_range(8, 11)
    cal.ask(9)
    twos.grant(cal, 9)
    ava.ask(10)
    tab = ava.parent.open_tab("/")
    reasons: List<Text> = [
      "Not taken back (the room has no free place): Tue, Mar 9.",
      "Not taken back (already asked for as an extra day): Wed, Mar 10.",
    ]

    send_range(tab, take_back_button, "03-08", "03-12")
    expect listed(tab) == ["Mon, Mar 8", "Thu, Mar 11"] and tab.texts(css(".alert")) == reasons
    send_range(tab, take_back_button, "03-08", "03-12")
    expect tab.is_visible("Nothing changed.") and tab.texts(css(".alert")) == reasons
    tab.click("Dismiss these dates")
    expect tab.count(css(".outcome")) == 0
  })
}

test "a day that's both asked for and full is named once, and as asked for until that's withdrawn"
    with scenarios, test_tabs {
  play(() => {
    (Maple { twos, ava, cal, .. }, _) = with_full_twos()
    for day in [8, 9] { ava.give_up(day) }
    cal.ask(9)
    twos.grant(cal, 9)
    ava.ask(9)
    expect ava.take_back(9) fails e
      and e.message == "You've asked for that day as an extra one. Withdraw the request first."
    tab = ava.parent.open_tab("/")
    send_range(tab, take_back_button, "03-08", "03-09")
    expect listed(tab) == ["Mon, Mar 8"]
    expect tab.texts(css(".alert"))
      == ["Not taken back (already asked for as an extra day): Tue, Mar 9."]

    ava.withdraw(9)
    send_range(tab, take_back_button, "03-08", "03-09")
    expect tab.texts(css(".alert")) == ["Not taken back (the room has no free place): Tue, Mar 9."]
  })
}

test "neither button sends a range that has no last date" with scenarios, test_tabs {
  play(() => {
    ava = Maple().ava
    ava.give_up(9)
    tab = in_chromium(ava.parent.open_tab("/"))
    tab.click("Several days")
    tab.type("First date", "2027-03-08")
    tab.click(each(give_up_button, take_back_button))
    expect tab.is_visible("This is required.") and tab.value("First date") == "2027-03-08"
    expect (ava.day(8).kind, ava.day(9).kind) == (:regular, :given_up)
  })
}

test "a range that's refused stays in its form, with the reason and no earlier list"
    with scenarios, test_tabs {
  play(() => {
    tab = Maple().ava.parent.open_tab("/")
    send_range(tab, give_up_button, "03-02", "03-02")
    (first, last, reason) = each(
      ("03-12", "03-08", "The last date can't be before the first."),
      ("02-26", "03-05", "The first date has already passed."),
      ("08-23", "08-31", "The last date can't be more than 26 weeks ahead."),
    )

    send_range(tab, each(give_up_button, take_back_button), first, last)
    expect tab.is_visible(reason) and tab.value("Last date") == "2027-{last}"
    expect tab.count(css(".outcome")) == 0
  })
}

test "Enter in a date saves nothing in Chromium, and Enter on a button presses it"
    with scenarios, test_tabs {
  play(() => {
    ava = Maple().ava
    for day in [8, 9, 11, 12] { ava.give_up(day) }
    tab = in_chromium(ava.parent.open_tab("/"))
    fill_in_range(tab, "03-08", "03-12")
    for field in ["Last date", "First date"] {
      tab.press_in(field, "enter")
      expect ava.day(10).kind is :regular
      expect (tab.value("First date"), tab.value("Last date")) == ("2027-03-08", "2027-03-12")
    }

    tab.press_in(take_back_button, "enter")
    expect tab.is_visible("Took back 4 days:")
    expect listed(tab) == ["Mon, Mar 8", "Tue, Mar 9", "Thu, Mar 11", "Fri, Mar 12"]
  })
}

type Press = click | enter | space

// Either button would change a day here, so a choice that's made for the user always shows.
test "nothing changes until a button is pressed, and then just what it says"
    with scenarios, test_tabs {
  set_time_limit(3m)
  play(() => {
    ava = Maple().ava
    ava.give_up(8)
    tab = in_chromium(ava.parent.open_tab("/"))
    fill_in_range(tab, "03-08", "03-09")
    for field in ["First date", "Last date"] {
      for held in ["", "shift+", "ctrl+", "alt+", "meta+"] {
        tab.press_in(field, "{held}enter")
        expect (ava.day(8).kind, ava.day(9).kind) == (:given_up, :regular)
        expect (tab.value("First date"), tab.value("Last date")) == ("2027-03-08", "2027-03-09")
        expect tab.count(css(".field-error, .form-error")) == 0
      }
    }

    button = each(give_up_button, take_back_button)
    match each(Press.all) {
      :click => tab.click(button)
      :enter => tab.press_in(button, "enter")
      :space => tab.press_in(button, "space")
    }

    expect [8, 9].all(
      day => ava.day(day).kind == if button == give_up_button { :given_up } else { :regular }
    )
  })
}

test "the longest range is listed in full, even if its reply is lost" with scenarios, test_tabs {
  play(() => {
    tab = Maple().ava.parent.open_tab("/")
    for button in [give_up_button, take_back_button] {
      fill_in_range(tab, "03-01", "08-30")
      tab.set_network(:lost_reply(1))
      tab.click(button)
      wait(1m)
      tab.set_network(:ok)
      dates = listed(tab)
      expect dates.size == 131 and (dates[0], dates[130]) == ("Mon, Mar 1", "Mon, Aug 30")
    }
  })
}

test "Escape during a slow save doesn't lose the list of dates" with scenarios, test_tabs {
  play(() => {
    tab = Maple().ava.parent.open_tab("/")
    fill_in_range(tab, "03-08", "03-09")
    tab.set_network(:late_request(5s))
    tab.click(give_up_button)
    tab.press("escape")
    expect tab.count(css("dialog")) == 1 and listed(tab).is_empty()
    wait(1m)
    expect listed(tab) == ["Mon, Mar 8", "Tue, Mar 9"]
  })
}

test "on a phone, the form fits the screen and its buttons fit a thumb" with scenarios, test_tabs {
  play(() => {
    tab = Maple().ava.parent.open_tab("/")
    tab.resize(360, 640)
    fill_in_range(tab, "03-01", "08-30")
    for button in [give_up_button, take_back_button] {
      box = tab.bounding_box(button)
      expect box.height >= 44.0 and box.x + box.width <= 360.0 and box.y + box.height <= 640.0
    }

    tab.click(give_up_button)
    expect tab.bounding_box(css("strong", text: "Gave up 131 days:")).y < 320.0
    expect not tab.overflows_horizontally(css("html, .outcome, .changed li"))
  })
}
