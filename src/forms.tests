// Each form in a dialog closes once it's saved, and leaves no notice that it may not have been.
import test_tabs { BrowserTab, css }
import server/scenarios { wait }
import ./account { signed_in }
import ./fixtures { Maple }
import ./main { play }
import ./page_steps { add_change, in_chromium, open_editor }

type Form =
  | ask
  | several_days
  | decline
  | cancel
  | close_day
  | new_room
  | room
  | new_child
  | child
  | new_center
  | center
  | invitation

// Opens the form and types in it. Returns the button that saves it.
fn fill_in(tab: BrowserTab, maple: Maple, form: Form) -> Text {
  Maple { twos, ava, cal, .. } = maple
  match form {
    :ask => {
      tab.visit("/children/{cal.id}")
      tab.click("Tue, Mar 2")
      tab.type("Note for the director (optional)", "A late shift")
      return "Ask for this day"
    }
    :several_days => {
      tab.visit("/children/{ava.id}")
      tab.click("Several days")
      for label in ["First date", "Last date"] { tab.type(label, "2027-03-08") }
      return "Give up these days"
    }
    :decline => {
      cal.ask(2)
      tab.visit("/centers/{twos.id}/requests")
      tab.click("Decline Cal on Tue, Mar 2")
      tab.type("Note for the family (optional)", "Sorry")
      return "Decline the request"
    }
    :cancel => {
      cal.ask(2)
      twos.grant(cal, 2)
      tab.visit("/centers/{twos.id}/week")
      tab.click("Twos on Tue, Mar 2")
      tab.click("Cancel Cal's day")
      tab.type("Note for the family (optional)", "Sorry")
      return "Yes, cancel it"
    }
    :close_day => {
      tab.visit("/centers/{twos.id}/week")
      tab.click("Options for Tue, Mar 2")
      tab.click("Close for the day")
      tab.type("Reason, which parents will see", "Snow")
    }
    :new_room => {
      tab.visit("/centers/{twos.id}/rooms")
      tab.click("Add a room")
      tab.type("Name", "Threes")
      tab.type("From age, in months", "36")
      tab.type("Until age, in months", "48")
      for label in ["Children per teacher", "Maximum size", "Mon", "Tue", "Wed", "Thu", "Fri"] {
        tab.type(label, "2")
      }
    }
    :room => {
      tab.visit("/centers/{twos.id}/rooms")
      tab.click("Edit Twos")
      tab.type("Name", "Threes")
    }
    :new_child => {
      tab.visit("/centers/{twos.id}/children")
      tab.click("Enroll a child")
      tab.type("Name", "Dot")
      tab.type("Date of birth", "2025-03-02")
    }
    :child => {
      tab.visit("/centers/{twos.id}/children")
      open_editor(tab, "Ava")
      tab.type("Name", "Avah")
    }
    :new_center | :center => {
      tab.visit("/centers")
      tab.click(if form is :center { "Edit Maple" } else { "Add a center" })
      tab.type("Name", "Oak")
    }
    :invitation => {
      tab.visit("/people")
      tab.click("Invite someone")
      tab.type("Their name", "Flo")
      tab.type("Their email", "flo@example.com")
      return "Invite"
    }
  }

  "Save"
}

fn expect_closed_quietly(tab: BrowserTab) {
  wait(1m)
  expect tab.texts(css("dialog form, #notices")) == []
  tab.reload()
  expect tab.texts(css("#notices")) == [] and tab.browser_messages().is_empty()
}

test "each form closes with no notice once it's saved" with scenarios, test_tabs {
  set_time_limit(3m)
  play(() => {
    (maple, tab) = (Maple(), signed_in("admin").open_tab("/"))
    tab.click(fill_in(tab, maple, each(Form.all)))
    expect_closed_quietly(tab)
  })
}

// Each of these types something, and takes March 12 and 19 out of Ava's regular days.
type Ending = last_day | first_day | planned_change | name_and_weekday

type Answering = at_once | after_going_back | twice | with_a_lost_reply

test "an edit that has to be confirmed closes with no notice, however that goes"
    with scenarios, test_tabs {
  set_time_limit(3m)
  play(() => {
    Maple { twos, ava, .. } = Maple()
    ava.give_up(12)
    tab = twos.open("children")
    open_editor(tab, "Ava")
    match each(Ending.all) {
      :last_day => tab.type("Last day (optional)", "2027-03-11")
      :first_day => tab.type("First day (optional)", "2027-03-22")
      :planned_change => add_change(tab, "2027-03-08", "Ones", [:friday])
      :name_and_weekday => {
        tab.type("Name", "Avah")
        tab.click("Fri")
      }
    }

    tab.click("Save")
    match each(Answering.all) {
      :at_once => {}
      :after_going_back => {
        tab.click("Go back")
        tab.click("Save")
      }
      :twice => {
        ava.give_up(19)
        tab.click("Yes, change their days")
      }
      :with_a_lost_reply => tab.set_network(:lost_reply(1))
    }

    expect ava.day(12).kind is :given_up
    tab.click("Yes, change their days")
    expect_closed_quietly(tab)
    expect ava.day(12).kind is :not_enrolled | :at_home
  })
}

test "a director is told to try again if the question goes away before it's asked"
    with scenarios, test_tabs {
  play(() => {
    Maple { twos, ava, .. } = Maple()
    ava.give_up(12)
    tab = twos.open("children")
    open_editor(tab, "Ava")
    tab.type("Last day (optional)", "2027-03-11")
    tab.set_network(:late_request(1s), only: "at_stake")
    tab.click("Save")
    ava.take_back(12)
    wait(1m)
    expect tab.is_visible("That wasn't saved, because their days changed just then. Try again.")
    expect twos.listed(ava).details.last_day is none

    tab.click("Save")
    expect_closed_quietly(tab)
    expect ava.day(12).kind is :not_enrolled
  })
}

test "Enter, pressed again during a slow save, doesn't answer the question"
    with scenarios, test_tabs {
  play(() => {
    Maple { twos, ava, .. } = Maple()
    ava.give_up(12)
    tab = in_chromium(twos.open("children"))
    open_editor(tab, "Ava")
    tab.type("Last day (optional)", "2027-03-11")
    tab.set_network(:late_request(5s))
    for _ in 0..3 {
      tab.press_in("Last day (optional)", "enter")
      wait(600ms)
    }

    wait(1m)
    expect tab.is_focused("Go back") and ava.day(12).kind is :given_up
  })
}
