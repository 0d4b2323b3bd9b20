// Where a reader would naturally pause. These rules are for English.
import unicode
import ./words { Word }

// What follows a word, from the best place for a break to the worst. The costs are what it takes
// to end a box or a line there. A kept [box] is never guessed, but is the writer's own.
pub table Pause | is_natural: Bool | box_cost: Int | line_cost: Int {
  page          | true             | 0             | 0
  kept          | true             | 0             | 0
  sentence      | true             | 0             | 0
  clause        | true             | 120           | 100
  phrase        | false            | 0             | 350
  word          | false            | 150           | 450
  clinging      | false            | 400           | 900
}

// These seldom end a sentence. Those that often do, such as "Jr." and "Exp.", are left out.
const titles = """
  mr mrs ms mme mlle dr prof rev fr st mt pvt cpl lt sgt capt cpt col gen maj cmdr adm gov lv lvl
  vol ch approx vs e.g i.e
  """.words()
  .list()

const sentence_starters = """
  a an the this that it he she we they you there what who why how when where which will would shall
  should can could may do does did is are was were have has
  """.words()
  .list()

const clause_starters = "but because although though unless until while whereas".words().list()

const phrase_starters = """
  and or so if when that which who where before after about above across against along among around
  at behind below beneath between beyond by for from in inside into on through to toward under with
  without
  """.words()
  .list()

const clinging_words = "a an the my your our their his its of to".words().list()

spec fn is_stop(point: Int) -> Bool {
  point == Int('.') or point == Int('!') or point == Int('?') or point == Int('…')
}

pub spec fn has_stop(word: Word) -> Bool {
  any piece in word.pieces {
    piece is :letter(letter) | :stray(letter, _) and is_stop(Int(letter))
  }
}

// The pause after each word.
pub fn pauses_in(words: [Word]) -> List<Pause> {
  claim result.size == words.size
  claim every at, word in words { (result[at] is :page) == word.ends_page }

  // Whatever the guesses below, a sentence never ends where the writer put no stop.
  claim every at in 0..words.size - 1 {
    if result[at] is :sentence { has_stop(words[at]) or not words[at + 1].is_visible() }
  }

  texts = words.map(plain_text)
  List.filled_by(words.size, at => pause_after(words, at, texts[at], texts.get(at + 1) else ""))
}

fn pause_after(words: [Word], at: Int, text: Str, next: Str) -> Pause {
  proved require 0 <= at < words.size and (next.is_empty() or at + 1 < words.size)
  claim (result is :page) == words[at].ends_page
  claim if result is :sentence { next.is_empty() or utf8_chars(text).any(is_stop) }

  (earlier, word) = (words[..at], words[at])
  if word.ends_page { return :page }
  if next.is_empty() { return :sentence }
  if text.ends_with(".") and is_spaced_dot(next) { return :clinging }
  if is_abbreviation(last_part(text), next) and not is_unit(earlier, text) { return :clinging }
  if punctuated_pause(words, at, text, next) is some(pause) { return pause }
  if word.pieces.last_where(piece => piece.is_visible() or piece.is_wait()) is some(:code(_)) {
    return :clause
  }

  if clause_starters.has(bare(next)) or next.starts_with("—") { return :clause }
  if clinging_words.has(bare(text)) or is_spaced_dot(next) { return :clinging }
  if phrase_starters.has(bare(next)) { :phrase } else { :word }
}

fn punctuated_pause(words: [Word], at: Int, text: Str, next: Str) -> Pause? {
  proved require 0 <= at and at + 1 < words.size
  claim result != :page
  claim if result == :sentence { utf8_chars(text).any(is_stop) }

  if ends_with_any(text, ["...", "…"]) or ends_spaced_ellipsis(words[..at], text) {
    // A capital isn't enough here, or `Will you marry... Celes?` would lose most of its question.
    is_fresh_start =
      not begins_small(words[at + 1]) and sentence_starters.has(bare(next).cut('\'').0)
    return if is_fresh_start { :sentence } else { :clause }
  }

  if ends_with_any(text, [".", "!", "?"]) {
    // The sentence goes on in `"Run!" she said` and in `Tea? Or coffee?`.
    goes_on = begins_small(words[at + 1]) or (words[at].asks() and bare(next) == "or")
    return if goes_on { :clause } else { :sentence }
  }

  if ends_with_any(text, [",", ";", ":", "—", "–", "--", "♪"]) { :clause } else { none }
}

// A placeholder or a name code stands for a name, so it can begin a sentence however it's spelled.
fn begins_small(word: Word) -> Bool {
  for piece in word.pieces {
    if piece is :placeholder(_) | :stray(_, some(_)) { return false }
    if piece is :letter(letter) and unicode.is_word_char(letter) { return unicode.is_lower(letter) }
  }

  false
}

// Whether a word begins with one of the dots of ". . .".
fn is_spaced_dot(text: Str) -> Bool { text.starts_with(".") and not text.starts_with("..") }

fn ends_spaced_ellipsis(earlier: [Word], text: Str) -> Bool {
  is_spaced_dot(text)
    and ends_with_any(text, ["."])
    and bare(text).is_empty()
    and earlier.last() is some(before)
    and plain_text(before).ends_with(".")
}

// A dash or an ellipsis often has no space after it, as in "see...Dr. Voss".
fn last_part(text: Str) -> Str {
  var part = text
  for joint in ["—", "–", "--", "...", "…"] {
    while part.cut_text(joint).1 is some(rest) { part = rest }
  }

  part
}

fn is_abbreviation(text: Str, next: Str) -> Bool {
  if not text.ends_with(".") or text.ends_with("..") { return false }
  name = bare(text)
  if name == "no" { return next[0].is_digit() }
  is_initial = name.split('.').all(
    part => part.char_list()[..] is [letter] and (letter is 'a'..='z' or unicode.is_upper(letter))
  )
  titles.has(name)
    or (is_initial and (next.ends_with(".") or not sentence_starters.has(bare(next))))
}

// The "G." of "50 G." or "{price} G." isn't an initial.
fn is_unit(earlier: [Word], text: Str) -> Bool {
  if not (text.char_list()[..] is [letter, '.'] and unicode.is_upper(letter)) { return false }
  before = earlier.last_where(word => word.is_visible()) else return false
  match before.pieces.last_where(piece => piece.is_visible()) {
    some(:placeholder(_)) => true
    some(:letter(letter)) => unicode.is_digit(letter)
    else => false
  }
}

// A word as it's read. A placeholder becomes a letter that no English word has.
fn plain_text(word: Word) -> Text {
  claim result.is_empty() == not word.is_visible()
  claim if utf8_chars(result).any(is_stop) { has_stop(word) }

  var text = ""
  for piece in word.pieces {
    if piece is :letter(letter) | :stray(letter, _) { text.push_char(letter) }
    if piece is :placeholder(_) { text.push_char('名') }
  }

  text
}

fn bare(text: Str) -> Text {
  unicode.trim_where(text, c => not unicode.is_word_char(c)).lower_ascii()
}

// Closing quotes and brackets don't hide the punctuation before them.
fn ends_with_any(text: Str, endings: [Str]) -> Bool {
  claim if result {
    any ending in endings { has_all_of(text, ending) }
  }

  (kept, _) = unicode.split_suffix_where(text, c => c is '"' | '\'' | '”' | '’' | ')' | '»' | '*')
  prove every ending in endings {
    if kept.ends_with(ending) { has_all_of(text, ending) }
  } by {
    has_inner_letters(text, kept, ending)
  }

  endings.any(ending => kept.ends_with(ending))
}

spec fn has_all_of(text: Str, part: Str) -> Bool {
  every point in utf8_chars(part) { utf8_chars(text).has(point) }
}

proof fn has_inner_letters(text: Str, start: Str, part: Str) {
  require text.starts_with(start) and start.ends_with(part)
  claim has_all_of(text, part)

  utf8_chars_join(start, text.bytes[start.size..])
  if part.size > 0 { utf8_chars_cut(start, start.size - part.size) }
}
