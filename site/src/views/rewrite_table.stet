import browser
import icons { Icon }
import viewport
import extra/data_table
import ../rules/rewrites { to_csv }
import ../workspace
import ./problem_list { SeverityBadge }
import ./rewriter { RewriteButton }

// In a narrower window than this, the advice has no room as a column, so rows may become cards.
const roomy_from = 1200

pub view RewriteTable() {
  live columns = [
    data_table.column("message", "Message", also_shows: ["speaker"]),
    data_table.column("line", "Line", numeric: true),
    data_table.column("problem", "Problem"),
    data_table.column("advice", "What to do", sortable: false),
    data_table.column("box", "Box"),
    data_table.actions_column("Actions", width: 110),
  ]
  live table =
    data_table.table(workspace.rewrites, row => "{row.line}", @columns, default_sort: "line")

  if workspace.rewrites.is_empty() {
    <div class="empty">
      <Icon name={icons.party_popper}/><p>"Every box fits, and nothing needs a rewrite."</p>
    </div>
  } else {
    <div class="row tools">
      <data_table.Search table={@table} label="Search the list"/>
      <button
        class="end"
        on.click={Files.download(File([to_csv(workspace.rewrites)], "rewrites.csv"))}
      >
        <Icon name={icons.download}/>"Download the list"
      </button>
    </div>
    <data_table.Table
      table={@table}
      label="Messages that need a rewrite"
      class.in-pane={viewport.width < roomy_from}
    >
      view cell(row, field) {
        match field {
          "message" => <div>{row.message}" "<small class="muted">{row.speaker}</small></div>
          "problem" => <SeverityBadge severity={row.severity}/>
          "advice" => <div class="advice">{row.advice}</div>
          "box" => <div class="box">{row.box}</div>
          "line" => "{row.line}"
          else => <RewriteButton line={row.line} title={row.message}/>
        }
      }
    </data_table.Table>
    <data_table.Footer table={@table}/>
  }
}
