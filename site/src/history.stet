// The requests that have left a director's desk.
import fields
import time { Date }
import extra/data_table { DataTable }
import ../../share/days
import ../../src/desk { Finished }

data HistoryRow { id: Text, day: Date, name: Text, room: Text, outcome: Text, reply: Text }

HistoryRow is fields.Fields

fn HistoryRow.new(request: Finished) -> HistoryRow {
  Finished { child_id, day, name, room, status, reply } = request
  outcome = if status is :waiting { "Never answered" } else { status.title }
  HistoryRow { id: "{child_id} {day}", day, name, room, outcome, reply }
}

pub view History(center_id: Text) {
  live finished = Server.desk.history(center_id)
  live rows = @finished.map(all => all.map(request => HistoryRow(request)))
  live columns = [
    data_table.column("name", "Child"),
    data_table.column("day", "Day"),
    data_table.column("room", "Room", filter: true),
    data_table.column("outcome", "Outcome", filter: true),
    data_table.column("reply", "Reply", sortable: false),
  ]
  live table = data_table.table(@rows, row => row.id, @columns, default_sort: "-day")

  <DataTable table={@table} label="Past requests" empty="No request has been answered yet.">
    view cell(row, field) {
      if field == "day" { "{days.label(row.day)}" } else { "{@table.cell_text(row, field)}" }
    }
  </DataTable>
  <small class="muted">"This goes back {days.history_days} days."</small>
}
