// How well the tables cover a script.
import fields
import ./box_table { BoxTable }
import ./font { name_of }
import ./report { Report }
import ./ruler { Ruler }
import ./table_rows { Mistake }

// The names of the letters that have no width, in the order that they first come up.
pub fn missing_letters(report: Report, ruler: Ruler) -> List<Text> {
  var missing = Set<Char>()
  for problem in Set.of(report.messages.flat_map(fitted => fitted.problems)) {
    letters = match problem {
      :missing_widths(written) => written
      :unmeasured_value(name, _) => ruler.placeholders[name].flat_map(rule => rule.letters().list())
      else => continue
    }

    for letter in letters {
      if not ruler.font.has(letter) { missing.add(letter) }
    }
  }

  missing.keys().map(name_of)
}

// A placeholder that's not in the table has no value or width.
pub data Usage { name: Text, widest: Text?, width: Int?, uses: Int }
pub Usage is fields.Fields

pub fn placeholder_usage(report: Report, ruler: Ruler) -> List<Usage> {
  var uses = Map.of(ruler.widest.keys(), name => (name, 0))
  for fitted in report.messages {
    for word in fitted.words() {
      for piece in word.pieces {
        if piece is :placeholder(name) { uses.get_or_insert(name, 0) += 1 }
      }
    }
  }

  uses.map((name, count) => usage_of(name, count, ruler))
}

fn usage_of(name: Str, uses: Int, ruler: Ruler) -> Usage {
  value = ruler.widest.get(name) else return Usage { name, widest: none, width: none, uses }
  width: Int? = if ruler.knows(:placeholder(name)) { ruler.font.measure(value) } else { none }
  Usage { name, widest: value.map(letter => "{letter}").join(""), width, uses }
}

pub data RowUsage { line: Int, name: Text, messages: Int }
pub RowUsage is fields.Fields

pub fn box_usage(report: Report, table: BoxTable) -> List<RowUsage> {
  var taken = Map<Int, Int>()
  for fitted in report.messages {
    if fitted.kind.row_line is some(line) { taken.get_or_insert(line, 0) += 1 }
  }

  table.rows.map(row => RowUsage {
    line: row.line,
    name: row.name,
    messages: taken.get(row.line) else 0,
  })
}

// A warning for each pattern that matches no message, not even one that an earlier row takes.
pub fn idle_patterns(report: Report, table: BoxTable) -> List<Mistake> {
  var warnings = List<Mistake>()
  for row in table.rows {
    for pattern in row.patterns {
      if report.messages.any(fitted => pattern.matches(fitted.message)) { continue }
      warnings.push(Mistake { line: row.line, message: "“{pattern.written}” matches no message." })
    }
  }

  warnings
}
