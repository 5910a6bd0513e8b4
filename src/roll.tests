import test_tabs { css }
import server/scenarios
import ../share/days { march }
import ./fixtures { full_on_tuesdays }
import ./main { play }

test "a teacher can't be taken off a day until the grant that needs them is canceled"
    with scenarios, test_tabs {
  play(() => {
    (maple, ava) = full_on_tuesdays()
    cal = maple.family("Cal")
    ava.give_up(2)
    cal.ask(2)
    maple.grant(cal, 2)
    tab = maple.open("week")
    tab.click("Ducklings on Tue, Mar 2")
    expect tab.texts(css(".roll h3")) == ["Extra days", "Regulars (1)", "Away (1)"]
    expect tab.texts(css(".names li")) == ["Ben", "Ava"]

    tab.click("One teacher fewer")
    expect tab.screen().contains("That would put Ducklings over its limits on Tue, Mar 2")
    tab.click("Cancel Cal's day")
    tab.type("Note for the family (optional)", "Our teacher is ill")
    tab.click("Yes, cancel it")
    expect cal.request(2).status is :canceled and cal.request(2).reply == "Our teacher is ill"

    tab.click("One teacher fewer")
    expect tab.is_visible("1 fewer than usual") and tab.texts(css(".outlook"))[1] == "1 too many"
    for _ in 0..2 { tab.click("One teacher more") }
    expect tab.is_visible("1 more than usual") and tab.texts(css(".roll .headcount")) == ["1 of 3"]
  })
}

test "teachers aren't set from a screen that's behind, or by a parent" with scenarios {
  play(() => {
    (maple, ava) = full_on_tuesdays()
    adding = Server.roll.set_teachers(maple.room_id, march(2), Seen.of(1), 2)
    expect ava.parent.send(adding) fails e and e.kind is :not_found
    maple.director.send(adding)
    expect maple.director.send(adding) fails e and e.code == "changed_elsewhere"
  })
}

test "a child who is granted a day that they gave up is no longer listed as away"
    with scenarios, test_tabs {
  play(() => {
    (maple, ava) = full_on_tuesdays()
    cal = maple.family("Cal")
    ava.give_up(2)
    for family in [cal, ava] {
      family.ask(2)
      maple.grant(family, 2, may_add_teacher: true)
    }

    tab = maple.open("week")
    expect tab.texts(css(".summary"))[1] == "2 teachers · 2 extra"
    tab.click("Ducklings on Tue, Mar 2")
    expect tab.is_visible("Cancel Ava's day") and tab.texts(css(".names li")) == ["Ben"]
  })
}
