// A box of text, and what it means for one to fit.
import ./layout { Frame }
import ./markup { Piece }
import ./pauses { Pause }
import ./ruler { Ruler, Values, drawn }
import ./words { Word }

pub type Line = List<Word>

// The choices are drawn under the lines. The pause is the one that follows the box.
pub data Contents { lines: List<Line> = [], choices: List<Line> = [], pause: Pause = :sentence }

pub fn Contents.rows(self) -> List<Line> { @lines + @choices }

pub fn Contents.words(self) -> List<Word> { @rows().flat_map(line => line) }

pub fn Contents.pieces(self) -> List<Piece> { @words().flat_map(word => word.pieces) }

// A line as it's measured, written and drawn: its words, with one space between each two.
pub fn spaced(line: [Word]) -> List<Piece> {
  claim result == with_spaces(line)

  var pieces = List<Piece>()
  for at, word in line {
    if at > 0 { pieces.push(:letter(' ')) }
    pieces.extend(word.pieces)
  }

  pieces
}

pub spec fn with_spaces(line: [Word]) -> [Piece] {
  first = line.first() else return []
  first.pieces + line[1..].flat_map(word => [Piece.letter(' ')] + word.pieces)
}

// All that's measured in each row of the box, with the spaces between its words.
pub fn Contents.spaced_rows(self) -> List<List<Piece>> {
  claim every ruler: Ruler {
    @is_measurable(ruler) == every row in result {
      every piece in row { ruler.covers(piece) }
    }
  }

  @rows().map(row => spaced(row))
}

// Some words as a reader would quote them, with no colors or control codes.
pub fn quoted(line: [Word]) -> Text {
  spaced(line).filter(piece => piece.is_visible()).map(piece => piece.written()).join("")
}

// The first few words, by which advice names a box or a question.
pub fn opening_of(words: [Word]) -> Text {
  quoted(words.filter(word => word.is_visible()).first_items(3))
}

// In a playthrough with these values, the font has every letter of the line, and they fit the room.
spec fn is_within(line: [Word], room: Int, ruler: Ruler, values: Values) -> Bool {
  with_spaces(line).sum(piece => ruler.font.span(drawn(piece, values))) <= room
    and every piece in with_spaces(line) {
      every letter in drawn(piece, values) { ruler.font.has(letter) }
    }
}

// The same, in every playthrough that the tables allow.
pub spec fn is_always_within(line: [Word], room: Int, ruler: Ruler) -> Bool {
  every values: Values {
    if ruler.permits(values) { is_within(line, room, ruler, values) }
  }
}

// Whatever the player is called and whatever they've found, nothing spills out of the box.
pub spec fn Contents.never_spills(self, frame: Frame, ruler: Ruler) -> Bool {
  @lines.size + @choices.size <= frame.lines
    and (every line in @lines { is_always_within(line, frame.width, ruler) })
    and every choice in @choices {
      is_always_within(choice, frame.width - frame.choice_indent, ruler)
    }
}

// Whether the box should be marked as fitting: it can be measured, it holds its text, and no [page]
// clears a question away from its choices.
pub spec fn Contents.deserves_mark(self, frame: Frame, ruler: Ruler) -> Bool {
  @is_measurable(ruler) and @never_spills(frame, ruler) and not @has_page_among_choices()
}

pub spec fn Contents.is_measurable(self, ruler: Ruler) -> Bool {
  (every line in @lines { is_covered(line, ruler) })
    and every choice in @choices { is_covered(choice, ruler) }
}

spec fn Contents.has_page_among_choices(self) -> Bool {
  @choices.size > 0 and any row in @lines + @choices {
    any word in row { word.ends_page }
  }
}

spec fn is_covered(line: [Word], ruler: Ruler) -> Bool {
  every piece in with_spaces(line) { ruler.covers(piece) }
}

// Whether a message's choices have just one or two words above them, after a break that the writer
// didn't ask for.
pub spec fn ends_in_scrap(boxes: [Contents]) -> Bool {
  if boxes.size < 2 { return false }
  (before, last) = (boxes[boxes.size - 2], boxes[boxes.size - 1])
  before.pause is not :page
    and last.choices.size > 0
    and 1 <= last.lines.flat_map(line => line).count(word => word.is_visible()) <= 2
}

// How far the longest row reaches, with each placeholder at its widest.
pub fn Contents.width(self, frame: Frame, ruler: Ruler) -> Int {
  lines = @lines.map(line => ruler.width(spaced(line)))
  choices = @choices.map(choice => frame.choice_indent + ruler.width(spaced(choice)))
  (lines + choices).max() else 0
}

// Whether a [page] would have the game clear the question away from its choices.
pub fn Contents.parts_question(self) -> Bool {
  claim result == @has_page_among_choices()

  not @choices.is_empty() and @words().any(word => word.ends_page)
}

pub fn Contents.fits(self, frame: Frame, ruler: Ruler) -> Bool {
  claim result == @deserves_mark(frame, ruler)

  @lines.size + @choices.size <= frame.lines
    and not @parts_question()
    and @lines.all(line => line_fits(line, frame.width, ruler))
    and @choices.all(choice => line_fits(choice, frame.width - frame.choice_indent, ruler))
}

fn line_fits(line: [Word], room: Int, ruler: Ruler) -> Bool {
  claim result == (is_covered(line, ruler) and is_always_within(line, room, ruler))

  // The widest values can really come up, so a line that's too wide with them does spill.
  prove ruler.permits(ruler.widest)
  pieces = spaced(line)
  pieces.all(piece => ruler.knows(piece)) and ruler.width(pieces) <= room
}

// By how many pixels a line is too wide, with each placeholder at its widest.
pub fn excess(line: [Word], room: Int, ruler: Ruler) -> Int {
  claim if is_covered(line, ruler) { (result <= 0) == is_always_within(line, room, ruler) }

  ruler.width(spaced(line)) - room
}
