// The forms that add a room and edit one.
import editing { Draft }
import ../../src/records { RoomDetails }
import ../../src/rooms
import ./forms { Field, FormButtons, FormDialog }

pub view NewRoom(center_id: Text, on.close) {
  var draft = Draft<RoomDetails>.blank()

  <FormDialog title="Add a room" on.close={on.close()}>
    <form
      edits={edit @draft}
      key="new"
      on.submit={
        _ = await Server.rooms.add(center_id, form)
        on.close()
      }
    >
      <RoomFields room={edit @draft}/>
      <FormButtons on.cancel={on.close()}/>
    </form>
  </FormDialog>
}

pub view RoomEditor(id: Text, details: RoomDetails, on.close) {
  var draft = Draft.of(details)

  <FormDialog title="Edit room" on.close={on.close()}>
    <form
      edits={edit @draft}
      key={id}
      on.submit={
        await Server.rooms.update(id, form)
        on.close()
      }
    >
      <RoomFields room={edit @draft}/>
      <FormButtons on.cancel={on.close()}/>
    </form>
  </FormDialog>
}

view RoomFields(edit room: Draft<RoomDetails>) {
  <Field label="Name" value={edit @room.name} required autofocus/>
  <div class="side-by-side">
    <Field label="From age, in months" inputmode="numeric" value={edit @room.from_months} required/>
    <Field
      label="Until age, in months"
      inputmode="numeric"
      value={edit @room.until_months}
      required
    />
  </div>
  <div class="side-by-side">
    <Field
      label="Children per teacher"
      inputmode="numeric"
      value={edit @room.per_teacher}
      required
    />
    <Field label="Maximum size" inputmode="numeric" value={edit @room.max_size} required/>
  </div>
  <fieldset>
    <legend>"Teachers in a usual week"</legend>
    <div class="side-by-side">
      <Field label="Mon" inputmode="numeric" value={edit @room.teachers.monday} required/>
      <Field label="Tue" inputmode="numeric" value={edit @room.teachers.tuesday} required/>
      <Field label="Wed" inputmode="numeric" value={edit @room.teachers.wednesday} required/>
      <Field label="Thu" inputmode="numeric" value={edit @room.teachers.thursday} required/>
      <Field label="Fri" inputmode="numeric" value={edit @room.teachers.friday} required/>
    </div>
  </fieldset>
}
