import ../rules/colors { most_open_colors }
import ../rules/problems { Kind, Problem }
import ../rules/script { Message }

// With an empty table of widths, every letter is a problem.
const most_listed = 4

pub view ProblemList(problems: List<Problem>) {
  if not problems.is_empty() {
    <ul class="problems">
      for at, problem in problems.first_items(most_listed) key at {
        <li><KindBadge kind={problem.kind()}/>" "<span>{problem.advice()}</span></li>
      }
      if problems.size > most_listed {
        <li class="muted">"And {problems.size - most_listed} more."</li>
      }
    </ul>
  }
}

pub view KindBadge(kind: Kind) {
  <span class="badge" class.warning={kind is :awkward} class.danger={kind is not :awkward}>
    {kind.label}
  </span>
}

pub view Refusal(message: Message) {
  <p class="alert danger" role="alert">
    "Nothing was fitted, because the message at line {message.first_line} has more than {most_open_colors} colors open at once. "
    "Close each <color> with </color>, write any other code in [square brackets], and leave a blank line between messages."
  </p>
}
