// The third and fourth stages choose where the boxes end, and then where the lines do.
import json { Json }
import ./pauses { Pause, pauses_in }
import ./ruler { Ruler }
import ./splitting { Cost, Offer, cheapest_split }
import ./words { Word }

pub type FrameWidth = Int where 32 <= it <= 1920, "Give a width from 32 to 1920."
pub type LineCount = Int where 1 <= it <= 12, "Give from 1 to 12 lines."
pub type Indent = Int where 0 <= it <= 255, "Give an indent from 0 to 255."

// The most boxes that one message may have.
pub type Limit = Int where 1 <= it <= 99

// The room for text in the game's box, in pixels. A choice is indented, to leave room for a cursor.
pub data Frame { width: FrameWidth, lines: LineCount, choice_indent: Indent }
pub Frame is Json

pub data Measured { word: Word, width: Int, pause: Pause }

pub fn measure(words: [Word], ruler: Ruler) -> List<Measured> {
  claim result.map(it => it.word) == words
  claim every it in result { (it.pause is :page) == it.word.ends_page }

  pauses = pauses_in(words)
  List.filled_by(words.size, at => Measured {
    word: words[at],
    width: ruler.width(words[at].pieces),
    pause: pauses[at],
  })
}

// The words from `question` on share the last box with the choices, even if that overfills it.
pub fn split_boxes(
  words: [Measured],
  question: Size,
  choices: Size,
  frame: Frame,
  space: Int,
  limit: Limit? = none,
) -> List<List<Measured>> {
  claim result.flat_map(part => part) == words
  claim every part in result { part.size > 0 }
  claim if question < words.size {
    result.size > 0 and result[result.size - 1].ends_with(words[question..])
  }

  // Only the question, in a box to itself, can run on past a page break.
  claim every at, part in result {
    (at + 1 == result.size and part.size <= words.size - question)
      or every i in 0..part.size - 1 { part[i].pause is not :page }
  }

  cheapest_split(
    words,
    question,
    start => box_offers(words, start, choices, frame, space),
    limit: limit,
  )
}

const box_cost = 100

fn box_offers(
  words: [Measured],
  start: Int,
  choices: Int,
  frame: Frame,
  space: Int,
) -> List<Offer> {
  require start >= 0
  claim every offer in result {
    offer.end <= words.size and every at in start..offer.end - 1 { words[at].pause is not :page }
  }

  var offers = List<Offer>(), lines = 0, line_width = 0, filled = 0
  for at in start..words.size {
    word = words[at]
    if lines > 0 and line_width + space + word.width <= frame.width {
      line_width += space + word.width
    } else {
      (lines, line_width) = (lines + 1, word.width)
    }

    rows = if at + 1 == words.size { lines + choices } else { lines }
    if rows > frame.lines { break }

    // Charging for the square of the empty room spreads a long speech evenly over its boxes.
    filled += word.width + space
    empty = max(100 - 100 * filled / (frame.width * frame.lines), 0)
    points = box_cost + word.pause.box_cost + empty * empty / 200
    offers.push(Offer {
      end: at + 1,
      cost: Cost { faults: if word.pause.is_natural { 0 } else { 1 }, points },
    })

    if word.pause is :page { break }
  }

  offers
}

// Each line counts as a fault, so as few are used as can be. A word that is too wide for any line
// gets one to itself.
pub fn split_lines(words: [Measured], frame: Frame, space: Int) -> List<List<Measured>> {
  cheapest_split(words, words.size, start => line_offers(words, start, frame, space))
}

// A last line that's filled to less than this percentage looks stranded.
const stranded_below = 35

fn line_offers(words: [Measured], start: Int, frame: Frame, space: Int) -> List<Offer> {
  var offers = List<Offer>(), width = -space
  for at in start..words.size {
    width += space + words[at].width
    if width > frame.width and at > start { break }
    filled = min(100 * width / frame.width, 100)
    points = line_points(filled, words[at].pause, is_last: at + 1 == words.size)
    offers.push(Offer { end: at + 1, cost: Cost { faults: 1, points } })
  }

  offers
}

// Empty room looks ragged, though much less so after the end of a sentence.
fn line_points(filled: Int, pause: Pause, is_last: Bool = false) -> Int {
  if is_last { return 2 * max(stranded_below - filled, 0).pow(2) }
  raggedness = (100 - filled).pow(2)
  if pause is :sentence { raggedness / 5 } else { raggedness + pause.line_cost }
}
