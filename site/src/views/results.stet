// The side of the page that shows what came out.
import icons { Icon }
import widgets/tabs
import ../workspace
import ./fitted_script { FittedScript }
import ./previews { Previews }
import ./rewrite_table { RewriteTable }
import ./stages { Stages }

table Output | label: Str {
  previews   | "Previews"
  rewrites   | "Needs a rewrite"
  script     | "Fitted script"
}

var shown = Output.previews

pub view Results() {
  <section class="results" aria-label="The result">
    if workspace.report.messages.is_empty() {
      <div class="empty">
        <Icon name={icons.message_square_text}/>
        <p>"Paste a script or open one, and its boxes will appear here."</p>
      </div>
    } else {
      <Stages/>
      <tabs.Tabs
        id="outputs"
        aria-label="Outputs"
        items={Output.all}
        selected={@shown}
        on.select={@shown = value}
      >
        view label(output) {
          {output.label}
          if output is :rewrites and not workspace.rewrites.is_empty() {
            " " <span class="badge danger">{workspace.rewrites.size.with_commas()}</span>
          }
        }
      </tabs.Tabs>
      <tabs.Panel id="outputs" class="panel">
        match @shown {
          :previews => <Previews/>
          :rewrites => <RewriteTable/>
          :script => <FittedScript/>
        }
      </tabs.Panel>
    }
  </section>
}
