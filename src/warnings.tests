import test_tabs { css }
import server/scenarios
import ./fixtures { full_on_tuesdays }
import ./main { play }

test "the desk warns of each day on which the regulars are too many" with scenarios, test_tabs {
  play(() => {
    (maple, ava) = full_on_tuesdays()
    _ = maple.enroll("Cal", [:tuesday])
    ava.give_up(9)
    expect maple.open("requests").texts(css(".alert"))
      == ["Ducklings is over its limits on Mar 2, Mar 16, Mar 23."]
  })
}

test "the desk says when an added teacher is no longer needed" with scenarios, test_tabs {
  play(() => {
    (maple, _) = full_on_tuesdays()
    cal = maple.family("Cal")
    for day in [2, 9, 16] {
      cal.ask(day)
      maple.grant(cal, day, may_add_teacher: true)
    }

    for day in [9, 16] { cal.withdraw(day) }
    maple.family("Dot").ask(16)
    expect maple.open("requests").texts(css(".alert"))
      == ["Ducklings has an added teacher whom it doesn't need on Mar 9."]
  })
}
