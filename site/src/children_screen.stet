// The director's list of the children who are enrolled at a center.
import calls
import fields
import icons { Icon }
import extra/data_table { DataTable }
import widgets/dialog
import widgets/menus { Menu, MenuItem }
import ../../share/days
import ../../src/children { ListedChild }
import ../../src/rooms { ListedRoom }
import ./child_forms { ChildEditor, NewChild }
import ./layout { Shell }
import ./timeline_list { LeftBadge, TimelineList }

data ChildRow {
  id: Text,
  name: Text,
  months: Int,
  room: Text,
  schedule: Text,
  parents: Text,
  dates: Text,
}

ChildRow is fields.Fields

fn ChildRow.new(child: ListedChild, all_rooms: [ListedRoom]) -> ChildRow {
  details = child.details
  emails = [details.parent_email, details.second_email].filter_map(it => it.map(email => "{email}"))
  ChildRow {
    id: child.id,
    name: details.name,
    months: child.months,
    room: all_rooms.first_where(room => room.id == details.room_id)?.details.name else "",
    schedule: days.schedule(details.weekdays),
    parents: emails.join(", "),
    dates: child.timeline.lines.join("; "),
  }
}

view ChildrenScreen(center_id: Text) at "/centers/{center_id}/children" in Shell {
  live enrolled = await Server.children.list(center_id)
  live all_rooms = await Server.rooms.list(center_id)
  live rows = @enrolled.map(child => ChildRow(child, @all_rooms))
  live columns = [
    data_table.column("name", "Child", cell_class: "wraps"),
    data_table.column("months", "Age", searchable: false),
    data_table.column("room", "Room", filter: true, cell_class: "wraps"),
    data_table.column("schedule", "Regular days", cell_class: "wraps"),
    data_table.column("parents", "Parents", cell_class: "addresses"),
    data_table.column("dates", "Dates"),
    data_table.actions_column("Changes"),
  ]
  live table = data_table.table(@rows, row => row.id, @columns, default_sort: "name")
  var is_adding = false
  var editing_id: Text? = none

  <title>"Children"</title>
  <header>
    <hgroup>
      <h1>"Children"</h1>
      <p>"Parents see their child once they create an account with an address listed here."</p>
    </hgroup>
    <button class="primary" disabled={@all_rooms.is_empty()} on.click={@is_adding = true}>
      <Icon name={icons.plus}/>"Enroll a child"
    </button>
  </header>
  if @all_rooms.is_empty() {
    <p class="empty"><a href="/centers/{center_id}/rooms">"Add a room first."</a></p>
  } else {
    <DataTable table={@table} label="Children" empty="Nobody is enrolled yet.">
      view cell(row, field) {
        child = @enrolled.first_where(it => it.id == row.id) else return
        match field {
          "name" => {
            <a href="/children/{row.id}">{row.name}</a>
            <LeftBadge timeline={child.timeline}/>
          }
          "months" => "{days.age(row.months)}"
          "parents" => {
            "{row.parents} "
            if not child.has_account { <span class="badge">"Not joined"</span> }
          }
          "dates" => <TimelineList timeline={child.timeline}/>
          "actions" => <ChildMenu child={child} on.open={@editing_id = row.id}/>
          else => "{@table.cell_text(row, field)}"
        }
      }
    </DataTable>
  }
  if @is_adding {
    <NewChild all_rooms={@all_rooms} on.close={@is_adding = false}/>
  }
  if @enrolled.first_where(it => @editing_id == it.id) is some(child) {
    <ChildEditor child={child} all_rooms={@all_rooms} on.close={@editing_id = none}/>
  }
}

view ChildMenu(child: ListedChild, on.open) {
  live decision = calls.deciding_on(child.details)

  action remove() {
    skip if running

    detail = "Their requests and the days that they've given up are deleted too."
    if await dialog.confirm(
      "Unenroll {child.details.name}?",
      detail: detail,
      accept: "Yes, unenroll",
      is_destructive: true,
    ) {
      await Server.children.remove(child.id, @decision.seen)
    }
  }

  <Menu class="ghost icon small" aria-label="Change {child.details.name}">
    view label() { <Icon name={icons.ellipsis}/> }
    <MenuItem on.click={on.open()}>"Edit"</MenuItem>
    <MenuItem on.click={remove()}>"Unenroll"</MenuItem>
  </Menu>
}
