// The admin's list of the chain's centers.
import editing { Draft }
import icons { Icon }
import locale
import ../../src/centers { Details, ListedCenter }
import ../../src/people { Person }
import ./forms { Field, FormButtons, FormDialog }
import ./layout { Shell }
import ./sample_panel { SamplePanel }

// What the form's two selects offer.
data Choices { directors: List<Person>, zones: List<Text> }

view CentersScreen() at "/centers" in Shell {
  live listed = await Server.centers.list()
  live everyone = await Server.people.list()
  live zones = await Server.centers.zones()
  live choices = Choices {
    directors: @everyone.filter(person => person.role is not :parent and not person.is_disabled),
    zones: @zones,
  }

  var is_adding = false

  <title>"Centers"</title>
  <header>
    <hgroup>
      <h1>"Centers"</h1><p>"When one is full, the others are offered as its sister centers."</p>
    </hgroup>
    <button class="primary" on.click={@is_adding = true}>
      <Icon name={icons.plus}/>"Add a center"
    </button>
  </header>
  <SamplePanel listed={@listed}/>
  <ul class="cards">
    for center in @listed { <CenterCard center={center} choices={@choices}/> }
  </ul>
  if @is_adding {
    <NewCenter choices={@choices} on.close={@is_adding = false}/>
  }
}

view CenterCard(center: ListedCenter, choices: Choices) {
  live details = center.details
  live director = choices.directors.first_where(person => @details.director_id == person.id)?.name
  var is_editing = false

  <li class="card stack">
    <div class="row">
      <h2><a href="/centers/{center.id}/requests">{@details.name}</a></h2>
      <button
        class="ghost small end"
        aria-label="Edit {@details.name}"
        on.click={@is_editing = true}
      >
        "Edit"
      </button>
      if center.room_count == 0 {
        <button
          class="ghost small"
          aria-label="Remove {@details.name}"
          on.click={await Server.centers.remove(center.id)}
        >
          "Remove"
        </button>
      }
    </div>
    <dl class="facts">
      <dt>"Director"</dt>
      <dd class.warning={@director is none}>{@director else "Not appointed"}</dd>
      <dt>"Phone"</dt>
      <dd>{@details.phone}</dd>
      <dt>"Time zone"</dt>
      <dd>{@details.zone}</dd>
    </dl>
    if @is_editing {
      <CenterEditor center={center} choices={choices} on.close={@is_editing = false}/>
    }
  </li>
}

view NewCenter(choices: Choices, on.close) {
  var draft =
    Draft<Details>.blank().preset((edit new) => new.zone.set(locale.zone_name() else "UTC"))

  <FormDialog title="Add a center" on.close={on.close()}>
    <form
      edits={edit @draft}
      key="new"
      on.submit={
        _ = await Server.centers.add(form)
        on.close()
      }
    >
      <CenterFields center={edit @draft} choices={choices}/>
      <FormButtons on.cancel={on.close()}/>
    </form>
  </FormDialog>
}

view CenterEditor(center: ListedCenter, choices: Choices, on.close) {
  var draft = Draft.of(center.details)

  <FormDialog title="Edit center" on.close={on.close()}>
    <form
      edits={edit @draft}
      key={center.id}
      on.submit={
        await Server.centers.update(center.id, form)
        on.close()
      }
    >
      <CenterFields center={edit @draft} choices={choices}/>
      <FormButtons on.cancel={on.close()}/>
    </form>
  </FormDialog>
}

view CenterFields(edit center: Draft<Details>, choices: Choices) {
  <Field label="Name" value={edit @center.name} required autofocus/>
  <Field label="Phone for parents" type="tel" value={edit @center.phone}/>
  <label>
    "Time zone"
    <select value={edit @center.zone}>
      for zone in choices.zones { <option value={zone}>{zone}</option> }
    </select>
  </label>
  <label>
    "Director"
    <select value={edit @center.director_id}>
      <option value="">"Nobody yet"</option>
      for person in choices.directors { <option value={person.id}>{person.name}</option> }
    </select>
  </label>
}
