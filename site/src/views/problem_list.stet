import ../rules/advice { Note }
import ../rules/problems { Severity }

// With an empty table of widths, every letter is a problem.
const most_listed = 4

pub view ProblemList(notes: List<Note>) {
  if not notes.is_empty() {
    <ul class="problems">
      for at, note in notes.first_items(most_listed) key at {
        <li><SeverityBadge severity={note.severity}/>" "<span>{note.advice}</span></li>
      }
      if notes.size > most_listed {
        <li class="muted">"And {notes.size - most_listed} more."</li>
      }
    </ul>
  }
}

pub view SeverityBadge(severity: Severity) {
  <span class="badge" class.warning={severity is :awkward} class.danger={severity is not :awkward}>
    {severity.label}
  </span>
}
