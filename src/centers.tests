import test_tabs { css }
import server/scenarios
import ./account { signed_in }
import ./fixtures { open_site }
import ./main { play }
import ./people { invited }

test "an admin adds a center, and later appoints its director" with scenarios, test_tabs {
  play(() => {
    (dee, _) = invited("dee", :director)
    tab = signed_in("admin").open_tab("/")
    tab.click("Add a center")
    tab.type("Name", "Maple")
    tab.type("Phone for parents", "555-0100")
    tab.type("Time zone", "America/Chicago")
    tab.click("Save")
    expect tab.texts(css("dd")) == ["Not appointed", "555-0100", "America/Chicago"]
    expect dee.send(Server.account.me()).centers.is_empty()

    tab.click("Edit Maple")
    tab.type("Director", "dee")
    tab.click("Save")
    expect tab.texts(css("dd"))[0] == "dee"
    expect dee.send(Server.account.me()).centers.map(center => center.name) == ["Maple"]
  })
}

test "a center needs a real time zone, and can't be given to a parent" with scenarios {
  play(() => {
    (admin, (_, ann_id)) = (signed_in("admin"), invited("ann"))
    maple = Details { name: "Maple", phone: "", zone: "UTC", director_id: none }
    expect admin.send(Server.centers.add(Details { ..maple, zone: "Mars/Gale" })) fails e
      and e.message == "Choose a time zone from the list."
    expect admin.send(Server.centers.add(Details { ..maple, director_id: ann_id })) fails e
      and e.message == "Make them a director on the People screen first."
  })
}

test "a director who loses the role loses the center" with scenarios {
  play(() => {
    (admin, (dee, director_id)) = (signed_in("admin"), invited("dee", :director))
    _ = admin.send(Server.centers.add(Details {
      name: "Maple",
      phone: "",
      zone: "UTC",
      director_id,
    }))

    admin.send(Server.people.set_role(director_id, :parent))
    expect dee.send(Server.account.me()).centers.is_empty()
  })
}

test "a center can only be removed once it has no rooms" with scenarios, test_tabs {
  play(() => {
    (admin, maple) = (signed_in("admin"), open_site("Maple"))
    expect admin.send(Server.centers.remove(maple.id)) fails e
      and e.message == "Remove its rooms first."
    maple.remove_room()
    admin.open_tab("/centers").click("Remove Maple")
    expect admin.send(Server.centers.list()).is_empty()
  })
}
