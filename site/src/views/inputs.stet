// The side of the page that an editor pastes into.
import widgets/tabs
import ../workspace
import ./editor { Editor }
import ./frame_fields { FrameFields }
import ./letter_chart { LetterChart }
import ./placeholder_table { PlaceholderTable }

table Input    | label: Str {
  script       | "Script"
  widths       | "Letter widths"
  placeholders | "Placeholders"
}

var shown = Input.script

pub view Inputs() {
  <section class="inputs" aria-label="What to fit">
    <FrameFields/>
    <tabs.Tabs
      id="inputs"
      aria-label="Inputs"
      items={Input.all}
      selected={@shown}
      on.select={@shown = value}
    >
      view label(input) {
        {input.label}
        if mistake_count(input) > 0 {
          " " <span class="badge danger">"{mistake_count(input)}"</span>
        }
      }
    </tabs.Tabs>
    <tabs.Panel id="inputs" class="panel panel-{@shown.name}">
      match @shown {
        :script => <Editor
          label="Script text"
          placeholder="Paste the translated script here."
          text={workspace.script}
          on.change={workspace.set_script(value)}
        />
        :widths => <Editor
          label="Table of letter widths"
          placeholder="ABC 6"
          text={workspace.widths}
          mistakes={workspace.width_mistakes}
          on.change={workspace.set_widths(value)}
        />
        :placeholders => <Editor
          label="Table of placeholders"
          placeholder="hero = up to 6 of A-Z a-z"
          text={workspace.placeholders}
          mistakes={workspace.placeholder_mistakes}
          on.change={workspace.set_placeholders(value)}
        />
      }
      if @shown is :widths { <LetterChart/> }
      if @shown is :placeholders { <PlaceholderTable/> }
    </tabs.Panel>
  </section>
}

fn mistake_count(input: Input) -> Int {
  match input {
    :script => 0
    :widths => workspace.width_mistakes.size
    :placeholders => workspace.placeholder_mistakes.size
  }
}
