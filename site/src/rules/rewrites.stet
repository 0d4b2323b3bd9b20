// The list of messages that need a rewrite, to show as a table or send to a translator.
import csv
import fields
import ./boxes { ends_in_scrap }
import ./kept { drops_a_box }
import ./problems { Severity }
import ./report { Report }

// `severity` is that of the message's first problem, and `advice` covers them all. `problem` is the
// severity's label, which is what the table sorts and searches by.
pub data Rewrite {
  line: Int,
  message: Text,
  speaker: Text,
  severity: Severity,
  problem: Text,
  advice: Text,
  box: Text,
}

pub Rewrite is fields.Fields

pub fn rewrites_in(report: Report) -> List<Rewrite> {
  // The list has one row for each message with a problem, and no others.
  claim result.map(row => row.line)
    == report.messages
      .filter(fitted => fitted.problems.size > 0)
      .map(fitted => Int(fitted.message.first_line))

  claim every row in result { row.problem == row.severity.label }

  // A message with a box that doesn't fit is listed, and never as one that only reads badly.
  claim every fitted in report.messages {
    if any box in fitted.boxes { not box.fits } {
      any row in result {
        row.line == fitted.message.first_line and row.problem != "Reads badly"
      }
    }
  }

  // So is one that's over its limit, or that a bad row of the boxes could be for.
  claim every fitted in report.messages {
    if fitted.kind.limit is some(limit) and fitted.boxes.size > limit {
      any row in result {
        row.line == fitted.message.first_line and row.problem == "Doesn't fit"
      }
    } else if fitted.kind.bad_line is not none {
      any row in result {
        row.line == fitted.message.first_line and row.problem == "Can't measure"
      }
    }
  }

  // So is one whose choices come up under a scrap, whatever was guessed about its sentences.
  claim every fitted in report.messages {
    if ends_in_scrap(fitted.boxes.map(box => box.contents)) {
      any row in result { row.line == fitted.message.first_line }
    }
  }

  // And so is one that keeps its breaks, but has lost a [box] between two words.
  claim every fitted in report.messages {
    if fitted.kind.keeps_breaks and drops_a_box(fitted.boxes.map(box => box.contents)) {
      any row in result { row.line == fitted.message.first_line }
    }
  }

  var rewrites = List<Rewrite>()
  for fitted in report.messages {
    worst = fitted.problems.first() else continue
    rewrites.push(Rewrite {
      line: fitted.message.first_line,
      message: fitted.message.title(),
      speaker: fitted.message.speaker(),
      severity: worst.severity(),
      problem: worst.severity().label,
      advice: fitted.notes().map(note => note.advice).join(" "),
      box: fitted.kind.name,
    })
  }

  rewrites
}

pub fn to_csv(rewrites: [Rewrite]) -> Text {
  var sheet = csv.Writer.for_people(',')
  sheet.write_row(["Line", "Message", "Speaker", "Problem", "What to do", "Box"])
  for it in rewrites {
    sheet.write_row(["{it.line}", it.message, it.speaker, it.problem, it.advice, it.box])
  }

  sheet.take_text()
}
