// The side of the page that an editor pastes into.
import icons { Icon }
import uploads
import widgets/tabs
import ../project { Input }
import ../replacing
import ../workspace
import ./box_usage { BoxUsage }
import ./editor { Editor }
import ./frame_fields { FrameFields }
import ./letter_chart { LetterChart }
import ./placeholder_usage { PlaceholderUsage }

var shown = Input.script

pub view Inputs() {
  <section class="inputs" aria-label="What to fit">
    <FrameFields/>
    <div class="tab-row">
      <tabs.Tabs
        id="inputs"
        aria-label="Inputs"
        items={Input.all}
        selected={@shown}
        on.select={@shown = value}
      >
        view label(input) {
          {input.label}
          if mistake_count(input) > 0 {
            " " <span class="badge danger">"{mistake_count(input)}"</span>
          }
        }
      </tabs.Tabs>
      <uploads.FileButton
        class="ghost small"
        aria-label="Open a file"
        multiple={false}
        on.files={open_first(value)}
      >
        <Icon name={icons.folder_open}/><span class="wide-only">"Open a file"</span>
      </uploads.FileButton>
    </div>
    <uploads.DropZone on.files={open_first(value)}>
      <tabs.Panel id="inputs" class="panel panel-{@shown.name}">
        match @shown {
          :script => <Editor
            label="Script text"
            placeholder="Paste the translated script here."
            text={workspace.script}
            on.change={workspace.set_text(:script, value)}
          />
          :widths => <Editor
            label="Table of letter widths"
            placeholder="ABC 6"
            text={workspace.widths}
            mistakes={workspace.font_table.mistakes}
            on.change={workspace.set_text(:widths, value)}
          />
          :placeholders => <Editor
            label="Table of placeholders"
            placeholder="hero = up to 6 of A-Z a-z"
            text={workspace.placeholders}
            mistakes={workspace.placeholder_table.mistakes}
            on.change={workspace.set_text(:placeholders, value)}
          />
          :boxes => <Editor
            label="Table of boxes"
            placeholder="portrait = 120 x 3 for Marta"
            text={workspace.boxes}
            mistakes={workspace.box_table.mistakes}
            on.change={workspace.set_text(:boxes, value)}
          />
        }
        if @shown is :widths { <LetterChart/> }
        if @shown is :placeholders { <PlaceholderUsage/> }
        if @shown is :boxes { <BoxUsage/> }
      </tabs.Panel>
    </uploads.DropZone>
  </section>
}

// A file goes into whichever tab is showing.
fn open_first(files: [File]) {
  if files.first() is some(file) { replacing.open_file(@shown, file) }
}

fn mistake_count(input: Input) -> Int {
  match input {
    :script => 0
    :widths => workspace.font_table.mistakes.size
    :placeholders => workspace.placeholder_table.mistakes.size
    :boxes => workspace.box_table.mistakes.size
  }
}
