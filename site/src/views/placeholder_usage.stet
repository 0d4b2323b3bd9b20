// The value that each placeholder is measured by, and any that the script uses without one.
import extra/data_table
import ../rules/coverage { placeholder_usage }
import ../workspace

pub view PlaceholderUsage() {
  live columns = [
    data_table.column("name", "Name"),
    data_table.column("widest", "Widest value"),
    data_table.column("width", "px", numeric: true),
    data_table.column("uses", "Uses", numeric: true),
  ]
  live usage = placeholder_usage(workspace.report, workspace.ruler)
  live table = data_table.table(@usage, row => row.name, @columns)

  <data_table.Table
    table={@table}
    label="Widest values"
    empty="There are no placeholders yet."
    cards={false}
  >
    view cell(row, field) {
      match field {
        "name" => <code>"\{{row.name}}"</code>
        "widest" => if row.widest is some(value) {
          {value}
        } else {
          <span class="badge danger">"No values"</span>
        }
        "width" => if row.width is some(width) { "{width}" } else { "?" }
        else => "{row.uses}"
      }
    }
  </data_table.Table>
  if @table.page_count > 1 { <data_table.Footer table={@table}/> }
}
