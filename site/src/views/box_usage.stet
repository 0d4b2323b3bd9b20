// How many messages each row of the boxes takes, and any pattern that matches none.
import extra/data_table
import ../rules/coverage { box_usage, idle_patterns }
import ../workspace

pub view BoxUsage() {
  live columns = [
    data_table.column("line", "Line", numeric: true),
    data_table.column("name", "Name"),
    data_table.column("messages", "Messages", numeric: true),
  ]
  live usage = box_usage(workspace.report, workspace.box_table)
  live idle = idle_patterns(workspace.report, workspace.box_table)
  live table = data_table.table(@usage, row => "{row.line}", @columns)

  if not @idle.is_empty() {
    <ul class="idle alert warning" aria-label="Patterns that match nothing">
      for at, warning in @idle key at {
        <li><b>"Line {warning.line}: "</b>{warning.message}</li>
      }
    </ul>
  }
  <data_table.Table
    table={@table}
    label="Messages in each box"
    empty="There are no rows yet, so every message gets the main box."
    cards={false}
  >
    view cell(row, field) {
      match field {
        "line" => "{row.line}"
        "name" => <div class="name">{row.name}</div>
        else => "{row.messages.with_commas()}"
      }
    }
  </data_table.Table>
  if @table.page_count > 1 { <data_table.Footer table={@table}/> }
}
