import ../rules/problems { Kind, Problem }

// With an empty table of widths, every letter is a problem.
const most_listed = 4

pub view ProblemList(problems: List<Problem>) {
  if not problems.is_empty() {
    <ul class="problems">
      for at, problem in problems.first_items(most_listed) key at {
        <li><KindBadge kind={problem.kind()}/>" "<span>{problem.advice()}</span></li>
      }
      if problems.size > most_listed {
        <li class="muted">"And {problems.size - most_listed} more."</li>
      }
    </ul>
  }
}

pub view KindBadge(kind: Kind) {
  <span class="badge" class.warning={kind is :awkward} class.danger={kind is not :awkward}>
    {kind.label}
  </span>
}
