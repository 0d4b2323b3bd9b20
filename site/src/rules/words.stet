// The first stage removes the old breaks, and leaves words. Later stages never look for a break
// inside a word, and a word carries the codes that touch it.
import unicode
import ./markup { Piece, Token }

pub data Word { pieces: List<Piece>, ends_page: Bool = false }

pub fn Word.is_visible(self) -> Bool { @pieces.any(piece => piece.is_visible()) }

// Whether a question mark follows the last letter, digit or placeholder in the word.
pub fn Word.asks(self) -> Bool {
  claim result == @has_final_question_mark()

  @pieces.last_where(piece => piece is :letter('?') or is_spoken(piece)) is some(:letter('?'))
}

pub spec fn Word.has_final_question_mark(self) -> Bool {
  any at in 0..@pieces.size {
    @pieces[at] is :letter('?') and every later in at + 1..@pieces.size {
      @pieces[later] is not :placeholder(_)
        and not (@pieces[later] is :letter(letter) and unicode.is_word_char(letter))
    }
  }
}

fn is_spoken(piece: Piece) -> Bool {
  piece is :placeholder(_) or (piece is :letter(letter) and unicode.is_word_char(letter))
}

pub fn Word.written(self) -> Text { @pieces.map(piece => piece.written()).join("") }

spec fn spelled(word: Word) -> [Token] {
  word.pieces.map(piece => Token.piece(piece))
    + if word.ends_page { [Token.page_break] } else { [] }
}

pub fn words_of(tokens: [Token]) -> List<Word> {
  // Only spaces and old breaks are dropped. All else is kept, in its order.
  claim result.flat_map(spelled) == tokens.filter(token => token is :piece(_) | :page_break)

  var words = List<Word>(), pieces = List<Piece>()
  var has_text = false, is_after_gap = false
  for at, token in tokens {
    match token {
      :space | :line_break | :box_break => is_after_gap = has_text
      :page_break => {
        words.push(Word { pieces, ends_page: true })
        (pieces, has_text, is_after_gap) = ([], false, false)
      }
      :piece(piece) => {
        if is_after_gap and begins_word(piece, tokens[at..]) {
          words.push(Word { pieces })
          (pieces, has_text, is_after_gap) = ([], false, false)
        }

        pieces.push(piece)
        has_text = has_text or piece.is_visible()
      }
    }
  }

  if not pieces.is_empty() { words.push(Word { pieces }) }
  words
}

// A code between two words goes with the second, as a new portrait should. But the end of a color
// and a wait belong to the first, and so does any code that has no word left to go with.
fn begins_word(piece: Piece, ahead: [Token]) -> Bool {
  if piece is :close(_) or piece.is_wait() { return false }
  for token in ahead {
    if token is :page_break { return false }
    if token is :piece(next) and next.is_visible() { return true }
  }

  false
}
