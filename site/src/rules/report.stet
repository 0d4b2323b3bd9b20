// Runs the pipeline over a whole script.
import text_search
import ./boxes { quoted }
import ./fitting { TextBox, fit }
import ./layout { Frame }
import ./markup { Token, tokens_of }
import ./output { write_message }
import ./problems { Problem, problems_in }
import ./ruler { Ruler }
import ./script { Message, read_script }
import ./words { words_of }

pub type Fitted {
  pub readonly message: Message,
  pub readonly old_breaks: Int,
  pub readonly boxes: List<TextBox>,
  pub readonly problems: List<Problem>,
}
  // A box that doesn't fit always has its reason among the problems, and no other box does.
  claim (any box in @boxes { not box.fits }) == any problem in @problems { problem.is_misfit() }
  claim every problem in @problems { Int(@problems[0].kind()) <= Int(problem.kind()) }

pub data Report { messages: List<Fitted>, last_comments: List<Text> }

pub fn fit_script(source: Str, frame: Frame, ruler: Ruler) -> Report {
  script = read_script(source)
  messages = script.messages.map(message => fit_message(message, frame, ruler))
  Report { messages, last_comments: script.last_comments }
}

fn fit_message(message: Message, frame: Frame, ruler: Ruler) -> Fitted {
  tokens = tokens_of(message.text())
  choices = message.choices.map(choice => tokens_of(choice))
  boxes = fit(words_of(tokens), choices.map(choice => words_of(choice)), frame, ruler)
  old_texts = [tokens] + choices
  under_choices = words_of(tokens_of(message.text_under_choices()))
  problems = problems_in(old_texts, under_choices, boxes.map(box => box.contents), frame, ruler)
  Fitted { message, old_breaks: old_texts.sum(text => count_old_breaks(text)), boxes, problems }
}

// A [box] on a line of its own is one break and not three, and a [page] isn't removed at all.
fn count_old_breaks(tokens: [Token]) -> Int {
  gaps = tokens.split_where(token => token is :piece(_))
  gaps.count(gap => gap.has(:box_break) or (gap.has(:line_break) and not gap.has(:page_break)))
}

pub fn Report.script(self) -> Text {
  var blocks = @messages.map(fitted => write_message(fitted.message, fitted.boxes))
  if not @last_comments.is_empty() { blocks.push(@last_comments.join("\n")) }
  blocks.map(block => block + "\n").join("\n")
}

// Whether someone who searched for these words would want this message. Old breaks and color codes
// don't get in the way of a phrase.
pub fn Fitted.matches(self, search: Str) -> Bool {
  if search.is_blank() { return true }
  words = @boxes.flat_map(box => box.contents.words())
  text_search.contains("{@message.title()} {@message.speaker()} {quoted(words)}", search.trim())
}
