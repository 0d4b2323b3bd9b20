// What holds of the fitted script's own text. These follow from the claims on `fit_script` and
// `Report.script`, and guard against a slip that the writer and its transcript might share.
import ./boxes { Line, spaced }
import ./colors { open_after }
import ./fitting { TextBox, ends_at_its_page, text_of }
import ./markup { Piece, Token }
import ./notation { is_whole, reads_as, reads_back, spelling }
import ./transcript {
  escape_for, is_ended_by_page, last_page, marks_line, piece_tokens, row_tokens, rows_in,
  tokens_text, word_tokens,
}
import ./words { Word, spelled }

// A row is written with just the letters and spaces that were measured. The first and the last also
// have the colors that cross the box's ends.
pub proof fn row_is_as_measured(box: TextBox, at: Int) {
  require 0 <= at < rows_in(box).size
  claim row_tokens(box, at).flat_map(drawn_as)
    == (if at == 0 { box.reopened } else { [] })
      + spaced(rows_in(box)[at])
      + if at + 1 == rows_in(box).size { box.closed } else { [] }

  line_is_as_measured(rows_in(box)[at])
  pieces_are_kept(box.reopened)
  pieces_are_kept(box.closed)
}

spec fn drawn_as(token: Token) -> [Piece] {
  match token {
    :piece(piece) => [piece]
    :space => [Piece.letter(' ')]
    else => []
  }
}

proof fn pieces_are_kept(pieces: [Piece]) {
  claim piece_tokens(pieces).flat_map(drawn_as) == pieces
  claim piece_tokens(pieces).flat_map(piece_in) == pieces
}

proof fn line_is_as_measured(line: Line) {
  claim if line.size > 0 {
    [Piece.letter(' ')] + word_tokens(line).flat_map(drawn_as)
      == line.flat_map(word => [Piece.letter(' ')] + word.pieces)
  }

  last = line.last() else return
  pieces_are_kept(last.pieces)
  words_are_spaced(line[..line.size - 1])
}

proof fn words_are_spaced(words: [Word]) {
  claim [Piece.letter(' ')]
      + words.flat_map(word => spelled(word) + [Token.space]).flat_map(drawn_as)
    == words.flat_map(word => [Piece.letter(' ')] + word.pieces) + [Piece.letter(' ')]

  last = words.last() else return
  pieces_are_kept(last.pieces)
  words_are_spaced(words[..words.size - 1])
}

// Every letter, code and [page] of a box is written, in its order, and only colors are added.
pub proof fn box_loses_nothing(box: TextBox) {
  require rows_in(box).size > 0
  require (every piece in box.reopened { piece is :open(_) })
    and every piece in box.closed { piece is :close(_) }

  spec words = rows_in(box).flat_map(row => row)
  claim box_tokens(box).flat_map(piece_in)
    == box.reopened + words.flat_map(word => word.pieces) + box.closed
  claim box_tokens(box).filter(is_text_or_page) == words.flat_map(spelled).filter(is_text_or_page)

  rows_lose_nothing(box, rows_in(box).size)
}

spec fn box_tokens(box: TextBox) -> [Token] { tokens_up_to(box, rows_in(box).size) }

spec fn tokens_up_to(box: TextBox, count: Int) -> [Token] {
  require 0 <= count <= rows_in(box).size

  range_list(0, count).flat_map(at => row_tokens(box, at))
    + if count == rows_in(box).size and is_ended_by_page(box) { [Token.page_break] } else { [] }
}

spec fn piece_in(token: Token) -> [Piece] {
  if token is :piece(piece) { [piece] } else { [] }
}

spec fn is_text_or_page(token: Token) -> Bool { token is not :space | :piece(:open(_) | :close(_)) }

proof fn rows_lose_nothing(box: TextBox, count: Int) {
  require 0 <= count <= rows_in(box).size and rows_in(box).size > 0
  require (every piece in box.reopened { piece is :open(_) })
    and every piece in box.closed { piece is :close(_) }

  spec words = rows_in(box)[..count].flat_map(row => row)
  claim tokens_up_to(box, count).flat_map(piece_in)
    == (if count > 0 { box.reopened } else { [] })
      + words.flat_map(word => word.pieces)
      + if count == rows_in(box).size { box.closed } else { [] }
  claim tokens_up_to(box, count).filter(is_text_or_page)
    == words.flat_map(spelled).filter(is_text_or_page)

  if count == 0 { return }
  rows_lose_nothing(box, count - 1)
  row = rows_in(box)[count - 1]
  line_loses_nothing(row)
  pieces_are_kept(box.reopened)
  pieces_are_kept(box.closed)
  prove piece_tokens(box.reopened).filter(is_text_or_page) == []
    and piece_tokens(box.closed).filter(is_text_or_page) == []
  prove tokens_up_to(box, count)
    == tokens_up_to(box, count - 1)
      + piece_tokens(if count == 1 { box.reopened } else { [] })
      + word_tokens(row)
      + piece_tokens(if count == rows_in(box).size { box.closed } else { [] })
      + last_page(row)
  prove words == rows_in(box)[..count - 1].flat_map(it => it) + row
}

proof fn line_loses_nothing(line: Line) {
  claim word_tokens(line).flat_map(piece_in) == line.flat_map(word => word.pieces)
  claim (word_tokens(line) + last_page(line)).filter(is_text_or_page)
    == line.flat_map(spelled).filter(is_text_or_page)

  last = line.last() else return
  pieces_are_kept(last.pieces)
  words_lose_nothing(line[..line.size - 1])
  prove line == line[..line.size - 1] + [last]
}

proof fn words_lose_nothing(words: [Word]) {
  spec tokens = words.flat_map(word => spelled(word) + [Token.space])
  claim tokens.flat_map(piece_in) == words.flat_map(word => word.pieces)
  claim tokens.filter(is_text_or_page) == words.flat_map(spelled).filter(is_text_or_page)

  last = words.last() else return
  pieces_are_kept(last.pieces)
  words_lose_nothing(words[..words.size - 1])
}
