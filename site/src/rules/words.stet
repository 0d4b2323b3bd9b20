// The first stage removes the old breaks, and leaves words. Later stages never look for a break
// inside a word, and a word carries the codes that touch it.
import unicode
import ./markup { Piece, Token }

// What the writer parted two words with. Of several in a row, the strongest counts.
pub type Gap = space | line | box

// The gap is noted for the messages that keep their breaks. It's the one before the first thing
// that can be seen of the word, so a word of nothing but codes never begins a line.
pub data Word { pieces: List<Piece>, gap_before: Gap = :space, ends_page: Bool = false }

pub fn Word.is_visible(self) -> Bool { @pieces.any(piece => piece.is_visible()) }

// Whether the word has a question mark, other than in front of it, as in "???'s".
pub fn Word.asks(self) -> Bool {
  claim result == @has_question_mark()

  first_spoken = @pieces.find_where(is_spoken) else 0
  @pieces[first_spoken..].has(:letter('?'))
}

pub spec fn Word.has_question_mark(self) -> Bool {
  any at in 0..@pieces.size {
    @pieces[at] is :letter('?') and (is_silent(@pieces[at + 1..]) or not is_silent(@pieces[..at]))
  }
}

spec fn is_silent(pieces: [Piece]) -> Bool {
  every piece in pieces {
    piece is not :placeholder(_) and not (piece is :letter(letter) and unicode.is_word_char(letter))
  }
}

fn is_spoken(piece: Piece) -> Bool {
  piece is :placeholder(_) or (piece is :letter(letter) and unicode.is_word_char(letter))
}

pub fn Word.written(self) -> Text { @pieces.map(piece => piece.written()).join("") }

pub spec fn spelled(word: Word) -> [Token] {
  word.pieces.map(piece => Token.piece(piece))
    + if word.ends_page { [Token.page_break] } else { [] }
}

// What a reader sees of a word, after the gap that parts it from the one before.
spec fn seen_in(word: Word) -> [Token] {
  seen = word.pieces.filter(piece => piece.is_visible()).map(piece => Token.piece(piece))
  if seen.is_empty() { [] } else { [token_for(word.gap_before)] + seen }
}

spec fn token_for(gap: Gap) -> Token {
  match gap {
    :space => :space
    :line => :line_break
    :box => :box_break
  }
}

// What a reader sees of some text, with one gap before each word.
spec fn seen_of(tokens: [Token]) -> [Token] {
  last = tokens.last() else return []
  earlier = tokens[..tokens.size - 1]
  if not (last is :piece(piece) and piece.is_visible()) { return seen_of(earlier) }
  seen_of(earlier) + if ends_in_word(earlier) { [last] } else { [last_gap(earlier), last] }
}

// The strongest old break since anything was seen, or else a space.
spec fn last_gap(tokens: [Token]) -> Token {
  last = tokens.last() else return :space
  if last is :piece(piece) and piece.is_visible() { return :space }
  before = last_gap(tokens[..tokens.size - 1])
  if last is :box_break or (last is :line_break and before is :space) { last } else { before }
}

// Whether something has been seen since the last space or break. Codes make no difference.
spec fn ends_in_word(tokens: [Token]) -> Bool {
  some(:piece(last)) = tokens.last() else return false
  last.is_visible() or ends_in_word(tokens[..tokens.size - 1])
}

// Only spaces and old breaks are dropped, and all else is kept in its order. The words are parted
// just where the writer put a space or a break between them, and note the strongest that was there.
// Codes only stand alone at the start of a page.
pub spec fn are_words_of(words: [Word], tokens: [Token]) -> Bool {
  words.flat_map(spelled) == tokens.filter(token => token is :piece(_) | :page_break)
    and words.flat_map(seen_in) == seen_of(tokens)
    and (every word in words { word.is_visible() or word.gap_before is :space })
    and every at in 1..words.size { words[at].is_visible() or words[at - 1].ends_page }
}

// Whether there's something to see before the next page break.
spec fn has_text_ahead(tokens: [Token]) -> Bool {
  first = tokens.first() else return false
  first is not :page_break
    and ((first is :piece(piece) and piece.is_visible()) or has_text_ahead(tokens[1..]))
}

pub fn words_of(tokens: [Token]) -> List<Word> {
  claim are_words_of(result, tokens)

  var words = List<Word>(), pieces = List<Piece>()
  var has_text = false, is_after_gap = false
  var gap_before = Gap.space, gap = Gap.space
  for at, token in tokens {
    invariant words.flat_map(spelled) + spelled(Word { pieces })
      == tokens[..at].filter(it => it is :piece(_) | :page_break)
    invariant words.flat_map(seen_in) + seen_in(Word { pieces, gap_before })
      == seen_of(tokens[..at])
    invariant token_for(gap) == last_gap(tokens[..at]) and (has_text or gap_before is :space)
    invariant has_text == Word { pieces }.is_visible() and (has_text or not is_after_gap)
    invariant every i in 1..words.size { words[i].is_visible() or words[i - 1].ends_page }
    invariant if words.last() is some(last) {
      last.ends_page or has_text or has_text_ahead(tokens[at..])
    }

    invariant ends_in_word(tokens[..at]) == (has_text and not is_after_gap)

    match token {
      :space | :line_break | :box_break => {
        is_after_gap = has_text
        if token is :box_break { gap = :box }
        if token is :line_break and gap is :space { gap = :line }
      }
      :page_break => {
        words.push(Word { pieces, gap_before, ends_page: true })
        (pieces, gap_before, has_text, is_after_gap) = ([], :space, false, false)
      }
      :piece(piece) => {
        if is_after_gap and begins_word(piece, tokens[at..]) {
          words.push(Word { pieces, gap_before })
          (pieces, gap_before, has_text, is_after_gap) = ([], :space, false, false)
        }

        pieces.push(piece)
        if piece.is_visible() {
          if not has_text { gap_before = gap }
          (has_text, gap) = (true, :space)
        }
      }
    }
  }

  if not pieces.is_empty() { words.push(Word { pieces, gap_before }) }
  words
}

// A code between two words goes with the second, as a new portrait should. But the end of a color
// and a wait belong to the first, and so does any code that has no word left to go with.
fn begins_word(piece: Piece, ahead: [Token]) -> Bool {
  claim if piece.is_visible() and ahead.first() == Token.piece(piece) { result }
  claim if result { has_text_ahead(ahead) }

  if piece is :close(_) or piece.is_wait() { return false }
  for token in ahead {
    if token is :page_break { return false }
    if token is :piece(next) and next.is_visible() { return true }
  }

  false
}
