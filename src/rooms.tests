import test_tabs { css }
import server/scenarios
import ./account { joined }
import ./fixtures { ducklings, open_site }
import ./main { play }

test "a director adds a room, corrects it and removes it" with scenarios, test_tabs {
  play(() => {
    tab = open_site("Maple").open("rooms")
    tab.click("Add a room")
    tab.type("Name", "Chicks")
    tab.type("From age, in months", "3")
    tab.type("Until age, in months", "3")
    tab.type("Children per teacher", "0")
    tab.type("Maximum size", "8")
    for i, day in ["Mon", "Tue", "Wed", "Thu", "Fri"] { tab.type(day, "{i}") }
    tab.click("Save")
    expect tab.is_visible("Enter a number from 1 to 30.")
    tab.type("Children per teacher", "4")
    tab.click("Save")
    expect tab.is_visible("Enter an age above the youngest.")
    tab.type("Until age, in months", "12")
    tab.click("Save")
    expect tab.texts(css(".usual-day small"))[..5]
      == ["0 teachers", "1 teacher", "2 teachers", "3 teachers", "4 teachers"]

    tab.click("Edit Chicks")
    tab.type("Maximum size", "9")
    tab.click("Save")
    expect tab.texts(css(".limits"))
      == ["3 mo to 12 mo · 4 per teacher · 9 at most", "12 mo to 3 yr · 2 per teacher · 3 at most"]

    tab.click("Remove Chicks")
    tab.click("Remove it")
    expect tab.texts(css("article h2")) == ["Ducklings"]
  })
}

test "a parent or another center's director can't see or change a room" with scenarios {
  play(() => {
    maple = open_site("Maple")
    larger = Edit.of(ducklings, RoomDetails { ..ducklings, max_size: 9 })
    for stranger in [joined("ann"), open_site("River").director] {
      expect stranger.send(Server.rooms.list(maple.id)) fails e and e.kind is :not_found
      expect stranger.send(Server.rooms.add(maple.id, ducklings)) fails e and e.kind is :not_found
      expect stranger.send(Server.rooms.update(maple.room_id, larger)) fails e
        and e.kind is :not_found
      expect stranger.send(Server.rooms.remove(maple.room_id, Seen.of(ducklings))) fails e
        and e.kind is :not_found
    }
  })
}
