import calls { Edit }
import test_tabs { css }
import server/members
import server/rules
import server/saved_state
import server/scenarios { TestClient, kill, main_host, start, stored_rows }
import ./account { signed_in }
import ./centers { Details }
import ./children
import ./main { play }
import ./people { Person, invited }
import ./roles { Role }
import ./state { database }

fn add_center(name: Str, director_id: Text?) -> Text {
  details = Details { name, phone: "", zone: "UTC", director_id }
  signed_in("admin").send(Server.centers.add(details))
}

// Demotes or disables someone as earlier releases did, which left their name on their centers.
fn dismiss_the_old_way(id: Text, is_disabled: Bool) {
  kill()
  main_host().run_function(() => {
    with saved_state.Store = database.open_in("data", state.store_options) {
      database.change(rules.no_caller(), (_, tx) => if is_disabled {
        members.disable(edit tx, id, members.allowed_by_app(), database)
      } else {
        members.set_role(edit tx, id, Role.parent.rank(), members.allowed_by_app(), database)
      })
    }
  })

  start([])
}

test "a director who was demoted or disabled only gets a center back by being appointed"
    with scenarios, test_tabs {
  play(() => {
    (_, dee_id) = invited("dee", :director)
    (elm_id, office) = (add_center("Elm", dee_id), signed_in("admin").open_tab("/people"))
    for item in each(["Make parent", "Make director"], ["Disable", "Enable"]) {
      office.click("Change dee@example.com")
      office.click(item)
    }

    office.visit("/centers")
    expect office.texts(css("dd"))[0] == "Not appointed"
    dee = signed_in("dee")
    expect dee.send(Server.children.list(elm_id)) fails e and e.kind is :not_found

    office.click("Edit Elm")
    office.type("Director", "dee")
    office.click("Save")
    expect office.texts(css("dd"))[0] == "dee" and dee.send(Server.children.list(elm_id)).is_empty()
  })
}

test "nor does one whom an earlier release demoted or disabled" with scenarios {
  play(() => {
    ((_, dee_id), admin) = (invited("dee", :director), signed_in("admin"))
    (elm_id, is_disabled) = (add_center("Elm", dee_id), each(true, false))
    dismiss_the_old_way(dee_id, is_disabled)
    expect stored_rows("centers")[0].value.contains(dee_id)
    if is_disabled {
      admin.send(Server.people.set_disabled(dee_id, false))
    } else {
      admin.send(Server.people.set_role(dee_id, :director))
    }

    expect signed_in("dee").send(Server.children.list(elm_id)) fails e and e.kind is :not_found
  })
}

test "a center that still has such a director's name can be edited" with scenarios, test_tabs {
  play(() => {
    (_, dee_id) = invited("dee", :director)
    _ = add_center("Elm", dee_id)
    dismiss_the_old_way(dee_id, each(true, false))
    tab = signed_in("admin").open_tab("/centers")
    tab.click("Edit Elm")
    tab.type("Phone for parents", "555-0100")
    tab.click("Save")
    expect tab.texts(css("dd")) == ["Not appointed", "555-0100", "UTC"]
  })
}

// ## Whatever an admin does

// Dee has accepted her invitation, and Ivy hasn't.
type Who = dee | ivy
type CenterNumber = Int where 0 <= it < 3

type Step =
  | appoint(CenterNumber)
  | make(Role)
  | set_disabled(Bool)
  | invite(Role)
  | withdraw
  | dismissed_earlier(is_disabled: Bool)

test "a center has a director from their appointment until they can't direct, and never otherwise" (
  steps: [(Step, Who); 20],
) with scenarios {
  set_time_limit(5m)
  play(() => {
    (admin, _) = (signed_in("admin"), invited("dee", :director))
    admin.send(Server.people.invite("ivy", "ivy@example.com", :director))
    var appointed: List<Who?> = [:dee, :dee, :ivy]
    for number, who in [Who.dee, :dee, :ivy] { _ = add_center("{number}", find(admin, who)?.id) }

    for (step, who) in steps {
      is_accepted = take_step(admin, step, who)
      if step is :appoint(number) {
        expect is_accepted == is_eligible(find(admin, who))
        if is_accepted { appointed[number] = who }
      }

      if not is_eligible(find(admin, who)) {
        for edit director in appointed {
          if director == who { director = none }
        }
      }

      expect directors_shown(admin) == appointed
    }
  })
}

fn find(admin: TestClient, who: Who) -> Person? {
  admin.send(Server.people.list()).first_where(person => person.name == who.name)
}

fn is_eligible(person: Person?) -> Bool {
  person is some(found) and found.role is not :parent and not found.is_disabled
}

// None is a center that reads "Not appointed".
fn directors_shown(admin: TestClient) -> List<Who?> {
  choices = admin.send(Server.people.list()).filter(person => is_eligible(person))
  admin.send(Server.centers.list()).map(center => {
    Who.from_name((try choices.first_where(it => center.details.director_id == it.id)).name)
  })
}

fn take_step(admin: TestClient, step: Step, who: Who) -> Bool {
  id = find(admin, who)?.id else "withdrawn"
  reply = match step {
    :appoint(number) => {
      center = admin.send(Server.centers.list())[number]
      change = Edit.of(center.details, Details { ..center.details, director_id: id })
      admin.post_call(Server.centers.update(center.id, change))
    }
    :make(role) => admin.post_call(Server.people.set_role(id, role))
    :set_disabled(is_disabled) => admin.post_call(Server.people.set_disabled(id, is_disabled))
    :invite(role) => admin.post_call(Server.people.invite(who.name, "{who.name}@example.com", role))
    :withdraw => admin.post_call(Server.people.withdraw(id))
    :dismissed_earlier(is_disabled) => {
      if id != "withdrawn" { dismiss_the_old_way(id, is_disabled) }
      return true
    }
  }

  expect reply.status() < 500
  reply.status() == 200
}
