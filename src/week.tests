import test_tabs { css }
import server/scenarios { wait }
import ./fixtures { full_on_tuesdays }
import ./main { play }

test "the board adds up each day's regulars, absences and extra days" with scenarios, test_tabs {
  play(() => {
    (maple, _) = full_on_tuesdays()
    (cal, dot) = (maple.family("Cal"), maple.family("Dot", [:wednesday, :thursday, :friday]))
    dot.give_up(3)
    for day in [2, 4, 5] { cal.ask(day) }
    maple.grant(cal, 2, may_add_teacher: true)
    maple.grant(cal, 4)
    wait(24h)

    // Monday is over, so its cell is blank.
    tab = maple.open("week")
    expect tab.texts(css(".headcount")) == ["3 of 3", "0 of 2", "2 of 2", "1 of 2"]
    expect tab.texts(css(".outlook")) == ["Full", "2 free", "At the ratio", "1 free"]
    expect tab.texts(css(".summary")) == [
      "2 teachers · 1 extra",
      "1 teacher · 1 away",
      "1 teacher · 1 extra",
      "1 teacher · 1 waiting",
    ]
    expect tab.count(css(".seats .seat-regular")) == 4 and tab.count(css(".seats .seat-extra")) == 2
    expect tab.count(css(".staffed")) == 5

    tab.click("Later")
    expect tab.texts(css(".headcount")) == ["0 of 2", "2 of 2", "1 of 2", "1 of 2", "1 of 2"]
  })
}
