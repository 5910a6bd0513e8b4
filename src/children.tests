import test_tabs { css }
import server/scenarios
import ./account { signed_in }
import ./fixtures { open_site, toddler }
import ./main { play }
import ./page_steps { open_editor }

test "a director enrolls a child, changes their days and unenrolls them" with scenarios, test_tabs {
  play(() => {
    tab = open_site("Maple").open("children")
    expect tab.is_visible("Nobody is enrolled yet.")
    tab.click("Enroll a child")
    tab.type("Name", "Mia")
    tab.type("Date of birth", "2027-03-02")
    for day in ["Fri", "Mon"] { tab.click(day) }
    tab.type("Parent's email", "Ann@Example.com")
    tab.click("Save")
    expect tab.is_visible("That date hasn't come yet.")
    tab.type("Date of birth", "2025-03-02")
    tab.click("Save")
    expect tab.texts(css("tbody tr > *"))[..5]
      == ["Mia", "23 mo", "Ducklings", "Mon, Fri", "ann@example.com Not joined"]

    open_editor(tab, "Mia")
    for day in ["Fri", "Wed"] { tab.click(day) }
    tab.click("Save")
    expect tab.is_visible("Mon, Wed")

    tab.click("Change Mia")
    tab.click("Unenroll")
    tab.click("Yes, unenroll")
    expect tab.is_visible("Nobody is enrolled yet.")
  })
}

test "a room shows each weekday's regular attendance, and flags too many"
    with scenarios, test_tabs {
  play(() => {
    maple = open_site("Maple")
    _ = maple.enroll("Ava", [:monday, :tuesday, :thursday])
    _ = maple.enroll("Ben", [:monday, :tuesday])
    _ = maple.enroll("Cal", [:monday])
    tab = maple.open("rooms")
    expect tab.texts(css(".headcount")) == ["3 of 2", "2 of 2", "0 of 2", "1 of 2", "0 of 2"]
    expect tab.texts(css(".headcount.danger")) == ["3 of 2"]
    expect tab.count(css(".seat-regular")) == 5 and tab.count(css(".seat-over")) == 1
    expect tab.count(css(".seat-free")) == 5 and tab.count(css(".seat-unstaffed")) == 4

    tab.click("Remove Ducklings")
    tab.click("Remove it")
    expect tab.screen().contains("Move this room's children to another room first.")
  })
}

test "only a center's director sees or changes who is enrolled there" with scenarios {
  play(() => {
    (maple, river) = (open_site("Maple"), open_site("River"))
    ava = maple.family("Ava", [:monday])
    details = toddler("Ava", maple.room_id, [:monday])
    moving = Server.children.update(ava.id, Edit.of(details, ChildDetails {
      ..details,
      room_id: river.room_id,
    }))

    for stranger in [copy ava.parent, copy river.director] {
      expect stranger.send(Server.children.list(maple.id)) fails e and e.kind is :not_found
      expect stranger.send(Server.children.enroll(details)) fails e and e.kind is :not_found
      expect stranger.send(moving) fails e and e.kind is :not_found
      expect stranger.send(Server.children.remove(ava.id, Seen.of(details))) fails e
        and e.kind is :not_found
    }

    expect maple.director.send(moving) fails e and e.kind is :not_found
    expect signed_in("admin").send(moving) fails e and e.message.contains("To change centers")
  })
}
