import ../rules/problems { Problem, Severity }

// With an empty table of widths, every letter is a problem.
const most_listed = 4

pub view ProblemList(problems: List<Problem>) {
  if not problems.is_empty() {
    <ul class="problems">
      for at, problem in problems.first_items(most_listed) key at {
        <li><SeverityBadge severity={problem.severity()}/>" "<span>{problem.advice()}</span></li>
      }
      if problems.size > most_listed {
        <li class="muted">"And {problems.size - most_listed} more."</li>
      }
    </ul>
  }
}

pub view SeverityBadge(severity: Severity) {
  <span class="badge" class.warning={severity is :awkward} class.danger={severity is not :awkward}>
    {severity.label}
  </span>
}
