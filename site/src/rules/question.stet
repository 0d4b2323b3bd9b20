// Which words of a message are the question that its choices answer.
import ./pauses { Pause, has_stop, pauses_in }
import ./words { Word }

// Where the question begins, in a message that has choices. It's the last sentence on the last page
// that asks something, along with whatever follows it. If none asks, it's the last sentence.
pub fn question_start(words: [Word]) -> Size {
  claim if words.is_empty() { result == 0 } else { result < words.size }
  claim leaves_question_whole(words, result)

  // It takes in no more than it has to, since a question that's too long needs a rewrite.
  spec pauses_found = pauses_in(words)
  claim every at in 0..words.size {
    if is_key_word(words, at) { begins_sentence_of(pauses_found, at, result) }
  }

  pauses = pauses_in(words)
  last = words.find_last_where(word => word.is_visible()) else return 0
  page = after_last(pauses[..last], pause => pause is :page)
  asking = words[page..].find_last_where(word => word.asks()) else (last - page)
  prove is_key_word(words, page + asking)
  after_last(pauses[..page + asking], pause => pause is :page | :sentence)
}

fn after_last(pauses: [Pause], is_wanted: fn(Pause) -> Bool) -> Size {
  if pauses.find_last_where(is_wanted) is some(at) { at + 1 } else { 0 }
}

// The words from `start` on have the word that asks, and they don't begin in the middle of a
// sentence. This doesn't rest on any guess about pauses.
pub spec fn leaves_question_whole(words: [Word], start: Int) -> Bool {
  0 <= start <= words.size
    and (start == 0 or any at in start..words.size { is_key_word(words, at) })
    and (start == 0
      or words[start - 1].ends_page
      or has_stop(words[start - 1])
      or not words[start].is_visible())
}

// The last word on the last page that has a question mark, or if none does, the last word.
spec fn is_key_word(words: [Word], at: Int) -> Bool {
  require 0 <= at < words.size

  is_on_last_page(words, at)
    and if words[at].has_question_mark() {
      every later in at + 1..words.size { not words[later].has_question_mark() }
    } else {
      (every later in at + 1..words.size { not words[later].is_visible() })
        and every other in 0..words.size {
          not (is_on_last_page(words, other) and words[other].has_question_mark())
        }
    }
}

// The word can be seen, and no [page] comes between it and a later word that can.
spec fn is_on_last_page(words: [Word], at: Int) -> Bool {
  require 0 <= at < words.size

  words[at].is_visible() and every later in at + 1..words.size {
    if words[later].is_visible() {
      every between in at..later { not words[between].ends_page }
    }
  }
}

spec fn begins_sentence_of(pauses: [Pause], at: Int, start: Int) -> Bool {
  0 <= start <= at < pauses.size
    and (start == 0 or pauses[start - 1] is :page | :sentence)
    and every between in start..at { pauses[between] is not :page | :sentence }
}
