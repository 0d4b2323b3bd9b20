// Every message, as the boxes that a player would see.
import ../rules/as_pasted { as_pasted }
import ../rules/report { Fitted }
import ../workspace
import ./box_name { BoxName }
import ./box_strip { BoxStrip }
import ./player { PlayButton }
import ./problem_list { ProblemList }
import ./rewriter { RewriteButton }

var search = ""
var shows_old_breaks = false
var shows_widest = true

live values = if @shows_widest { workspace.ruler.widest } else { workspace.ruler.everyday() }
live found = workspace.report.messages.filter(fitted => fitted.matches(@search))

pub view Previews() {
  <div class="toolbar">
    <Toggle
      label="Breaks"
      first="Fitted"
      second="As pasted"
      is_first={not @shows_old_breaks}
      on.choose={@shows_old_breaks = not value}
    />
    <Toggle
      label="Names"
      first="Widest"
      second="Everyday"
      is_first={@shows_widest}
      on.choose={@shows_widest = value}
    />
    <input
      type="search"
      aria-label="Find a message"
      placeholder="Find a message"
      value={edit @search}
    />
  </div>
  <p class="hint muted">
    <u>"Dotted words"</u>
    if @shows_widest {
      " are placeholders, at the widest that they could ever be."
    } else {
      " are placeholders. The breaks and the figures still allow for the widest."
    }
  </p>
  if @found.is_empty() {
    <p class="empty">"No message has “{@search.trim()}” in it."</p>
  }
  <div>
    for fitted in @found key fitted.message.first_line row_height 220 {
      <MessageCard fitted={fitted}/>
    }
  </div>
}

view Toggle(label: Str, first: Str, second: Str, is_first: Bool, on.choose: Bool) {
  <div class="segmented" role="group" aria-label={label}>
    <button aria-pressed={is_first} on.click={on.choose(true)}>{first}</button>
    <button aria-pressed={not is_first} on.click={on.choose(false)}>{second}</button>
  </div>
}

view MessageCard(fitted: Fitted) {
  <article class="message" aria-label={fitted.message.title()}>
    <header>
      <h2>{fitted.message.title()}</h2>
      <span class="muted">{fitted.message.speaker()}</span>
      <div class="row end">
        if not fitted.boxes.is_empty() {
          <PlayButton
            line={fitted.message.first_line}
            title={fitted.message.title()}
            values={@values}
          />
        }
        <RewriteButton line={fitted.message.first_line} title={fitted.message.title()}/>
      </div>
    </header>
    <BoxName kind={fitted.kind}/>
    if @shows_old_breaks {
      <BoxStrip
        boxes={as_pasted(fitted.message, fitted.kind, workspace.ruler)}
        kind={fitted.kind}
        values={@values}
        shows_pauses={false}
      />
    } else {
      <BoxStrip boxes={fitted.boxes} kind={fitted.kind} values={@values}/>
      <ProblemList notes={fitted.notes()}/>
    }
  </article>
}
