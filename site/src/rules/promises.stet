// What holds of the fitted script's own text. These follow from the claims on `fit_script` and
// `Report.script`, and guard against a slip that the writer and its transcript might share.
import ./boxes { Contents, Line, with_spaces }
import ./colors { open_after }
import ./fitting { TextBox, ends_at_its_page, keeps_colors, pieces_in, text_of }
import ./report { Fitted, is_wording_of }
import ./ruler { Ruler }
import ./markup { Piece, Token }
import ./notation { begins_with, is_whole, is_written_as, piece_in, reads_as, reads_back, spelling }
import ./transcript {
  escape_for, is_ended_by_page, last_page, marks_line, piece_tokens, row_tokens, rows_in,
  tokens_text, word_tokens,
}
import ./words { Word, are_words_of, spelled }

// Every letter, code and [page] of a box is written, in its order. Only colors are added, and none
// is left open.
pub proof fn box_is_written_whole(fitted: Fitted, ruler: Ruler, at: Int) {
  require fitted.keeps_rules(ruler) and 0 <= at < fitted.boxes.size

  spec box = fitted.boxes[at]
  spec pieces = box_tokens(box).flat_map(piece_in)
  claim pieces == box.reopened + pieces_in(box.contents) + box.closed
    and open_after([], pieces) == []
  claim box_tokens(box).filter(is_text_or_page)
    == rows_in(box).flat_map(row => row).flat_map(spelled).filter(is_text_or_page)

  box_loses_nothing(box)
}

// The game can show every box that's marked as fitting: its size is known, it holds its text, and
// the message hasn't run out of boxes before it.
pub proof fn marked_box_can_be_shown(fitted: Fitted, ruler: Ruler) {
  require fitted.keeps_rules(ruler)
  claim every box in fitted.boxes {
    if box.fits {
      fitted.kind.bad_line is none and box.contents.never_spills(fitted.kind.frame, ruler)
    }
  }

  claim if fitted.kind.limit is some(limit) {
    every at in limit..fitted.boxes.size { not fitted.boxes[at].fits }
  }
}

// While a row could be for any placeholder, no box that has one is marked as fitting.
pub proof fn unread_value_never_fits(fitted: Fitted, ruler: Ruler) {
  require fitted.keeps_rules(ruler) and ruler.nameless_row is not none
  claim every box in fitted.boxes {
    every row in rows_in(box) {
      every piece in with_spaces(row) { not (box.fits and piece is :placeholder(_)) }
    }
  }
}

// In a box that's marked as fitting, no row has a [page]. So one can only come after the colors
// have been closed, and can't part a question from its choices.
pub proof fn page_comes_last(fitted: Fitted, ruler: Ruler, at: Int, row: Int) {
  require fitted.keeps_rules(ruler) and 0 <= at < fitted.boxes.size

  spec box = fitted.boxes[at]

  require 0 <= row < rows_in(box).size and (box.fits or box.contents.choices.is_empty())

  claim not row_tokens(box, row).has(:page_break)

  (lines, line) = (box.contents.lines, rows_in(box)[row])
  if box.contents.choices.is_empty() {
    before = lines[..row].flat_map(it => it)
    after = lines[row + 1..].flat_map(it => it)
    prove ends_at_its_page(box.contents)
    prove text_of(box.contents) == before + line + after
    prove every i, word in line {
      if word.ends_page { i + 1 == line.size and row + 1 == lines.size }
    }
  } else {
    prove every word in line { not word.ends_page }
  }
}

// The text of each row of a box that fits can only be read as that row's tokens. It stays on one
// line, and isn't taken for a heading, a choice or a comment.
pub proof fn row_reads_back(fitted: Fitted, ruler: Ruler, at: Int, row: Int, read: [Token]) {
  require fitted.keeps_rules(ruler) and 0 <= at < fitted.boxes.size

  spec box = fitted.boxes[at]

  require box.fits and 0 <= row < rows_in(box).size

  spec text = tokens_text(row_tokens(box, row))
  spec line = escape_for(text) + text
  claim not line.has('\n') and not marks_line(line)
  claim if reads_as(text, text.size, read) or reads_as(line, line.size, read) {
    read == row_tokens(box, row)
  }

  tokens = row_tokens(box, row)
  row_is_whole(fitted, ruler, at, row)
  is_safe_on_a_line(tokens)
  if reads_as(text, text.size, read) { reads_back(tokens, [], text, read) }
  if reads_as(line, line.size, read) { reads_back(tokens, escape_for(text), line, read) }
}

proof fn is_safe_on_a_line(tokens: [Token]) {
  require every token in tokens { is_whole(token) and token is not :line_break }

  spec text = tokens.flat_map(spelling)
  claim not text.has('\n')
  claim is_written_as(tokens, escape_for(text), escape_for(text) + text)

  prove every token in tokens { not spelling(token).has('\n') }
  first = tokens.first() else return
  prove text == spelling(first) + tokens[1..].flat_map(spelling)
  prove spelling(first).size > 0 and text[0] == spelling(first)[0]
}

spec fn is_whole_or_stray(piece: Piece) -> Bool { piece is :stray(..) or is_whole(:piece(piece)) }

spec fn are_well_read(words: [Word]) -> Bool {
  every word in words {
    every piece in word.pieces { is_whole_or_stray(piece) }
  }
}

proof fn row_is_whole(fitted: Fitted, ruler: Ruler, at: Int, row: Int) {
  require fitted.keeps_rules(ruler) and 0 <= at < fitted.boxes.size

  spec box = fitted.boxes[at]

  require box.fits and 0 <= row < rows_in(box).size

  claim every token in row_tokens(box, row) { is_whole(token) and token is not :line_break }

  all_is_well_read(fitted, ruler)
  contents = fitted.boxes.map(it => it.contents)
  prove every it in contents {
    every piece in pieces_in(it) { is_whole_or_stray(piece) }
  }

  colors_are_whole(box, contents[..at])
  line = rows_in(box)[row]
  prove are_well_read(line)
  prove every piece in with_spaces(line) { piece is not :stray(..) }
  prove every piece in line.flat_map(word => [Piece.letter(' ')] + word.pieces) {
    piece is not :stray(..)
  }

  prove every word in line {
    every piece in word.pieces { is_whole(:piece(piece)) }
  }

  prove every token in word_tokens(line) { is_whole(token) and token is not :line_break }
}

proof fn colors_are_whole(box: TextBox, earlier: [Contents]) {
  require keeps_colors(box, earlier)
  require every piece in earlier.flat_map(pieces_in) { is_whole_or_stray(piece) }
  require every piece in pieces_in(box.contents) { is_whole_or_stray(piece) }
  claim every piece in box.reopened + box.closed { is_whole(:piece(piece)) }

  at_start = open_after([], earlier.flat_map(pieces_in))
  prove every color in open_after(at_start, pieces_in(box.contents)) {
    is_whole(:piece(:open(color)))
  }
}

proof fn all_is_well_read(fitted: Fitted, ruler: Ruler) {
  require fitted.keeps_rules(ruler)
  claim every box in fitted.boxes {
    every row in rows_in(box) { are_well_read(row) }
  }

  contents = fitted.boxes.map(box => box.contents)
  text = fitted.message.lines.join("\n")
  prove every words: List<Word> {
    if is_wording_of(words, text) { are_well_read(words) }
  } by {
    wording_is_well_read(words, text)
  }

  prove are_well_read(contents.flat_map(text_of))
  prove every at, choice in contents.flat_map(it => it.choices) { are_well_read(choice) } by {
    wording_is_well_read(choice, fitted.message.choices[at])
  }

  prove every it in contents {
    are_well_read(text_of(it)) and every choice in it.choices { are_well_read(choice) }
  }
}

proof fn wording_is_well_read(words: [Word], text: [u8]) {
  require is_wording_of(words, text)
  claim are_well_read(words)

  prove every tokens: List<Token> {
    if reads_as(text, text.size, tokens) and are_words_of(words, tokens) { are_well_read(words) }
  } by {
    tokens_are_well_read(text, text.size, tokens)
    prove every token in words.flat_map(spelled) { is_whole(token) or token is :piece(:stray(..)) }
    prove every word in words {
      every piece in word.pieces { spelled(word).has(:piece(piece)) }
    }
  }
}

proof fn tokens_are_well_read(text: [u8], end: Int, tokens: [Token]) {
  require reads_as(text, end, tokens)
  claim every token in tokens { is_whole(token) or token is :piece(:stray(..)) }
  decreases tokens.size

  if tokens.is_empty() { return }
  earlier = tokens[..tokens.size - 1]
  prove every start in 0..end {
    if reads_as(text, start, earlier) {
      every token in earlier { is_whole(token) or token is :piece(:stray(..)) }
    }
  } by {
    tokens_are_well_read(text, start, earlier)
  }
}

// A row is written with just the letters and spaces that were measured. The first and the last also
// have the colors that cross the box's ends.
pub proof fn row_is_as_measured(box: TextBox, at: Int) {
  require 0 <= at < rows_in(box).size
  claim row_tokens(box, at).flat_map(drawn_as)
    == (if at == 0 { box.reopened } else { [] })
      + with_spaces(rows_in(box)[at])
      + if at + 1 == rows_in(box).size { box.closed } else { [] }

  line_is_as_measured(rows_in(box)[at])

  // Without this step, the proof takes a long search.
  prove word_tokens(rows_in(box)[at]).flat_map(drawn_as) == with_spaces(rows_in(box)[at])
  pieces_are_kept(box.reopened)
  pieces_are_kept(box.closed)
}

spec fn drawn_as(token: Token) -> [Piece] {
  match token {
    :piece(piece) => [piece]
    :space => [Piece.letter(' ')]
    else => []
  }
}

proof fn pieces_are_kept(pieces: [Piece]) {
  claim piece_tokens(pieces).flat_map(drawn_as) == pieces
  claim piece_tokens(pieces).flat_map(piece_in) == pieces
}

proof fn line_is_as_measured(line: Line) {
  claim if line.size > 0 {
    [Piece.letter(' ')] + word_tokens(line).flat_map(drawn_as)
      == line.flat_map(word => [Piece.letter(' ')] + word.pieces)
  }

  last = line.last() else return
  pieces_are_kept(last.pieces)
  words_are_spaced(line[..line.size - 1])
}

proof fn words_are_spaced(words: [Word]) {
  claim [Piece.letter(' ')]
      + words.flat_map(word => spelled(word) + [Token.space]).flat_map(drawn_as)
    == words.flat_map(word => [Piece.letter(' ')] + word.pieces) + [Piece.letter(' ')]

  last = words.last() else return
  pieces_are_kept(last.pieces)
  words_are_spaced(words[..words.size - 1])
}

proof fn box_loses_nothing(box: TextBox) {
  require rows_in(box).size > 0
  require (every piece in box.reopened { piece is :open(_) })
    and every piece in box.closed { piece is :close(_) }

  spec words = rows_in(box).flat_map(row => row)
  claim box_tokens(box).flat_map(piece_in)
    == box.reopened + words.flat_map(word => word.pieces) + box.closed
  claim box_tokens(box).filter(is_text_or_page) == words.flat_map(spelled).filter(is_text_or_page)

  rows_lose_nothing(box, rows_in(box).size)
}

spec fn box_tokens(box: TextBox) -> [Token] { tokens_up_to(box, rows_in(box).size) }

spec fn tokens_up_to(box: TextBox, count: Int) -> [Token] {
  require 0 <= count <= rows_in(box).size

  range_list(0, count).flat_map(at => row_tokens(box, at))
    + if count == rows_in(box).size and is_ended_by_page(box) { [Token.page_break] } else { [] }
}

spec fn is_text_or_page(token: Token) -> Bool { token is not :space | :piece(:open(_) | :close(_)) }

proof fn rows_lose_nothing(box: TextBox, count: Int) {
  require 0 <= count <= rows_in(box).size and rows_in(box).size > 0
  require (every piece in box.reopened { piece is :open(_) })
    and every piece in box.closed { piece is :close(_) }

  spec words = rows_in(box)[..count].flat_map(row => row)
  claim tokens_up_to(box, count).flat_map(piece_in)
    == (if count > 0 { box.reopened } else { [] })
      + words.flat_map(word => word.pieces)
      + if count == rows_in(box).size { box.closed } else { [] }
  claim tokens_up_to(box, count).filter(is_text_or_page)
    == words.flat_map(spelled).filter(is_text_or_page)

  if count == 0 { return }
  rows_lose_nothing(box, count - 1)
  row = rows_in(box)[count - 1]
  line_loses_nothing(row)
  pieces_are_kept(box.reopened)
  pieces_are_kept(box.closed)
  prove piece_tokens(box.reopened).filter(is_text_or_page) == []
    and piece_tokens(box.closed).filter(is_text_or_page) == []
  prove tokens_up_to(box, count)
    == tokens_up_to(box, count - 1)
      + piece_tokens(if count == 1 { box.reopened } else { [] })
      + word_tokens(row)
      + piece_tokens(if count == rows_in(box).size { box.closed } else { [] })
      + last_page(row)
  prove words == rows_in(box)[..count - 1].flat_map(it => it) + row
}

proof fn line_loses_nothing(line: Line) {
  claim word_tokens(line).flat_map(piece_in) == line.flat_map(word => word.pieces)
  claim (word_tokens(line) + last_page(line)).filter(is_text_or_page)
    == line.flat_map(spelled).filter(is_text_or_page)

  last = line.last() else return
  pieces_are_kept(last.pieces)
  words_lose_nothing(line[..line.size - 1])
  prove line == line[..line.size - 1] + [last]
}

proof fn words_lose_nothing(words: [Word]) {
  spec tokens = words.flat_map(word => spelled(word) + [Token.space])
  claim tokens.flat_map(piece_in) == words.flat_map(word => word.pieces)
  claim tokens.filter(is_text_or_page) == words.flat_map(spelled).filter(is_text_or_page)

  last = words.last() else return
  pieces_are_kept(last.pieces)
  words_lose_nothing(words[..words.size - 1])
}
