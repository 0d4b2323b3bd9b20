// Runs the pipeline over a whole script.
import text_search
import ./advice { Note, note_on }
import ./box_kind { BoxKind, is_kind_for, kind_for }
import ./box_table { BoxTable }
import ./boxes { Contents, ends_in_scrap, quoted }
import ./colors { is_piled, piles_up }
import ./findings { box_row_problems, joining_problems, problems_in }
import ./fitting { TextBox, are_finished, ends_with_question, fit, keeps_own_breaks, text_of }
import ./kept { drops_a_box }
import ./layout { Frame }
import ./markup { Piece, Token, tokens_of }
import ./notation { piece_in, reads_as }
import ./output { write_lines, write_message }
import ./problems { Problem }
import ./removed_breaks { removed_breaks }
import ./ruler { Ruler }
import ./script { Message, read_script }
import ./transcript { lines_text, message_text }
import ./words { Word, are_words_of, words_of }

pub type Fitted {
  pub readonly message: Message,
  pub readonly kind: BoxKind,
  pub readonly old_breaks: Int,
  pub readonly boxes: List<TextBox>,
  pub readonly problems: List<Problem>,
}
  // A box that doesn't fit always has its reason among the problems, and no other box does. A bad
  // row is such a reason even if there are no boxes.
  claim (@kind.bad_line is not none or any box in @boxes { not box.fits })
    == any problem in @problems { problem.is_misfit() }
  claim if @kind.limit is some(limit) and @boxes.size > limit {
    @problems.first() == Problem.over_limit(@boxes.size, @kind.name, limit)
  } else if @kind.bad_line is some(line) {
    @problems.first() == Problem.bad_box_row(line)
  } else {
    every problem in @problems { Int(@problems[0].severity()) <= Int(problem.severity()) }
  }
  claim if @kind.bad_line is some(line) { @problems.has(:bad_box_row(line)) }
  claim if ends_in_scrap(@boxes.map(box => box.contents)) { @problems.size > 0 }
  claim if @kind.keeps_breaks and drops_a_box(@boxes.map(box => box.contents)) {
    @problems.size > 0
  }

pub data Report { messages: List<Fitted>, last_comments: List<Text> }

pub fn fit_script(source: Str, main: Frame, ruler: Ruler, table: BoxTable = BoxTable {}) -> Report {
  // Every message that was read comes out, in its order, and keeps the rules.
  claim result.messages.map(fitted => fitted.message) == read_script(source).messages
  claim result.last_comments == read_script(source).last_comments
  claim every fitted in result.messages { fitted.is_fitted_or_left(ruler) }

  // Those rules are about each message's own kind of box.
  claim every fitted in result.messages { is_kind_for(fitted.kind, fitted.message, main, table) }

  script = read_script(source)
  var messages = List<Fitted>()
  for message in script.messages {
    invariant every fitted in messages { fitted.is_fitted_or_left(ruler) }

    kind = kind_for(message, main, table)
    if has_piled_colors(message) {
      problems = box_row_problems(kind, 0) + [Problem.piled_colors]
      messages.push(Fitted { message, kind, old_breaks: 0, boxes: [], problems })
    } else {
      messages.push(fit_message(message, kind, ruler))
    }
  }

  Report { messages, last_comments: script.last_comments }
}

// A message whose colors pile up gets no boxes, and so is written as it was pasted.
spec fn Fitted.is_fitted_or_left(self, ruler: Ruler) -> Bool {
  if has_piled_colors(@message) {
    @boxes.is_empty()
      and @problems.filter(it => it is not :bad_box_row(_)) == [Problem.piled_colors]
  } else {
    @keeps_rules(ruler)
  }
}

pub fn has_piled_colors(message: Message) -> Bool {
  spec text = (message.lines + message.choices).join("\n")
  claim any tokens: List<Token> {
    reads_as(text, text.size, tokens) and result == is_piled(tokens.flat_map(piece_in))
  }

  tokens = tokens_of(message.text_and_choices())
  var pieces = List<Piece>()
  for at, token in tokens {
    invariant pieces == tokens[..at].flat_map(piece_in)

    if token is :piece(piece) { pieces.push(piece) }
  }

  piles_up(pieces)
}

// The rules of `fit`, for the text that the message was written with.
pub spec fn Fitted.keeps_rules(self, ruler: Ruler) -> Bool {
  opaque
  has_wording(@boxes.map(box => box.contents), @message, @kind)
    and are_finished(@boxes, @kind, ruler)
}

// The boxes have just the message's words and choices, and the last has its question. Where the row
// says so, they have its breaks too.
spec fn has_wording(boxes: [Contents], message: Message, kind: BoxKind) -> Bool {
  opaque
  choices = boxes.flat_map(box => box.choices)
  choices.size == message.choices.size
    and (every at, choice in choices { is_wording_of(choice, message.choices[at]) })
    and any words: List<Word> {
      is_wording_of(words, message.lines.join("\n"))
        and boxes.flat_map(text_of) == words
        and (choices.is_empty() or ends_with_question(boxes, words, choices))
        and (not kind.keeps_breaks or keeps_own_breaks(boxes, words, choices))
    }
}

pub spec fn is_wording_of(words: [Word], text: [u8]) -> Bool {
  any tokens: List<Token> {
    reads_as(text, text.size, tokens) and are_words_of(words, tokens)
  }
}

fn fit_message(message: Message, kind: BoxKind, ruler: Ruler) -> Fitted {
  claim result.message == message and result.kind == kind and result.keeps_rules(ruler)

  tokens = tokens_of(message.text())
  choices = message.choices.map(choice => tokens_of(choice))
  (words, answers) = (words_of(tokens), choices.map(choice => words_of(choice)))

  boxes = fit(words, answers, kind, ruler)

  contents = boxes.map(box => box.contents)
  removed = removed_breaks(tokens, choices, contents, kind)
  problems = box_row_problems(kind, boxes.size)
    + problems_in(contents, kind, ruler)
    + joining_problems(removed, words_of(tokens_of(message.text_under_choices())))
  Fitted { message, kind, old_breaks: removed.count, boxes, problems }
}

pub fn Report.script(self) -> Text {
  // Each message is written once and in its order, with a blank line before the next.
  claim result
    == (
      @messages.map(fitted => message_text(fitted.message, fitted.boxes))
        + if @last_comments.is_empty() { [] } else { [lines_text(@last_comments)] }
    ).join("\n")

  var blocks = @messages.map(fitted => write_message(fitted.message, fitted.boxes))
  if not @last_comments.is_empty() { blocks.push(write_lines(@last_comments)) }
  blocks.join("\n")
}

pub fn Fitted.notes(self) -> List<Note> { @problems.map(problem => note_on(problem, @kind)) }

// The words of the message and its choices, even if it was left with no boxes.
pub fn Fitted.words(self) -> List<Word> {
  if @boxes.is_empty() { return words_of(tokens_of(@message.text_and_choices())) }
  @boxes.flat_map(box => box.contents.words())
}

// Whether someone who searched for these words would want this message. Old breaks and color codes
// don't get in the way of a phrase.
pub fn Fitted.matches(self, search: Str) -> Bool {
  if search.is_blank() { return true }
  text_search.contains("{@message.title()} {@message.speaker()} {quoted(@words())}", search.trim())
}
