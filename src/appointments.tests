import calls { Edit }
import test_tabs { css }
import server/members
import server/rules
import server/saved_state
import server/scenarios { kill, main_host, start }
import ./account { signed_in }
import ./centers { Details }
import ./children
import ./main { play }
import ./people { invited }
import ./roles { Role }
import ./state { database }

fn add_elm(director_id: Text?) -> Text {
  details = Details { name: "Elm", phone: "", zone: "UTC", director_id }
  signed_in("admin").send(Server.centers.add(details))
}

// Demotes or disables someone as earlier releases did, which left their name on their centers.
fn dismiss_the_old_way(id: Text, is_disabled: Bool) {
  kill()
  main_host().run_function(() => {
    with saved_state.Store = database.open_in("data", state.store_options) {
      database.change(rules.no_caller(), (_, tx) => if is_disabled {
        members.disable(edit tx, id, members.allowed_by_app(), database)
      } else {
        members.set_role(edit tx, id, Role.parent.rank(), members.allowed_by_app(), database)
      })
    }
  })

  start([])
}

test "a director who was demoted or disabled only gets a center back by being appointed"
    with scenarios, test_tabs {
  play(() => {
    (_, dee_id) = invited("dee", :director)
    (elm_id, office) = (add_elm(dee_id), signed_in("admin").open_tab("/people"))
    for item in each(["Make parent", "Make director"], ["Disable", "Enable"]) {
      office.click("Change dee@example.com")
      office.click(item)
    }

    office.visit("/centers")
    expect office.texts(css("dd"))[0] == "Not appointed"
    dee = signed_in("dee")
    expect dee.send(Server.children.list(elm_id)) fails e and e.kind is :not_found

    office.click("Edit Elm")
    office.type("Director", "dee")
    office.click("Save")
    expect office.texts(css("dd"))[0] == "dee" and dee.send(Server.children.list(elm_id)).is_empty()
  })
}

test "nor does one whom an earlier release demoted or disabled" with scenarios {
  play(() => {
    ((_, dee_id), admin) = (invited("dee", :director), signed_in("admin"))
    (elm_id, is_disabled) = (add_elm(dee_id), each(true, false))
    dismiss_the_old_way(dee_id, is_disabled)
    expect admin.send(Server.centers.list())[0].details.director_id == dee_id
    if is_disabled {
      admin.send(Server.people.set_disabled(dee_id, false))
    } else {
      admin.send(Server.people.set_role(dee_id, :director))
    }

    expect signed_in("dee").send(Server.children.list(elm_id)) fails e and e.kind is :not_found
  })
}
