import ./helpers { counting_ruler, words_in }

fn frame_of(width: FrameWidth, lines: LineCount) -> Frame {
  Frame { width, lines, choice_indent: 2 }
}

fn written(parts: [List<Measured>]) -> List<Text> {
  parts.map(part => part.map(it => it.word.written()).join(" "))
}

fn boxes_of(text: Str, lines: LineCount) -> List<Text> {
  words = measure(words_in(text), counting_ruler())
  written(split_boxes(words, words.size, 0, frame_of(32, lines), 1))
}

fn lines_of(text: Str) -> List<Text> {
  written(split_lines(measure(words_in(text), counting_ruler()), frame_of(32, 4), 1))
}

test "a box ends with a sentence, though more would fit in it" {
  expect boxes_of("The bridge is out. You will have to go around.", 1)
    == ["The bridge is out.", "You will have to go around."]
}

test "a sentence that's too long is split at a clause" {
  expect boxes_of("If you see my son, tell him to come home soon.", 1)
    == ["If you see my son,", "tell him to come home soon."]
}

test "with no pause to use, a box ends before a phrase and not after an article" {
  expect boxes_of("Nobody ever came back from the old northern mines.", 1)
    == ["Nobody ever came back", "from the old northern mines."]
}

test "short sentences share a box, unless a page break parts them" {
  expect boxes_of("Oh! Hello. Come in.", 2) == ["Oh! Hello. Come in."]
  expect boxes_of("Oh![page]Hello. Come in.", 2) == ["Oh!", "Hello. Come in."]
}

test "a line can be exactly full, but not a pixel more" {
  expect lines_of("aaaaaaaaaaaaaaaa bbbbbbbbbbbbbbb").size == 1
  expect lines_of("aaaaaaaaaaaaaaaa bbbbbbbbbbbbbbbb").size == 2
}

test "a short last word isn't left alone on its line" {
  expect lines_of("We never did find out who rang it.") == ["We never did find out who", "rang it."]
}

test "a sentence begins a line if that costs no more lines" {
  expect lines_of("Come in, dear. A bed is ten crowns a night.")
    == ["Come in, dear.", "A bed is ten crowns a night."]
}

type WordWidth = Int where 0 <= it <= 36
type Few = Int where 1 <= it <= 3
type Spare = Int where 0 <= it <= 2
type Drawn = List<(WordWidth, Pause)> where it.size <= 9

fn measured(drawn: Drawn) -> List<Measured> {
  drawn.map(((width, pause)) => Measured { word: Word { pieces: [] }, width, pause })
}

// Every way to cut some words into parts.
fn all_splits(words: [Measured]) -> List<List<List<Measured>>> {
  if words.is_empty() { return [[]] }
  var splits = List<List<List<Measured>>>()
  for end in 1..=words.size {
    for rest in all_splits(words[end..]) { splits.push([words[..end].list()] + rest) }
  }

  splits
}

fn is_line(words: [Measured]) -> Bool { words.size == 1 or words.sum(it => it.width + 1) <= 33 }

fn fewest_lines(words: [Measured]) -> Int {
  all_splits(words).filter(lines => lines.all(line => is_line(line))).map(lines => lines.size).min()
    else 0
}

fn are_boxes(boxes: [List<Measured>], lines: Int, choices: Int) -> Bool {
  boxes.all(
    box => fewest_lines(box) <= lines and box[..box.size - 1].all(it => it.pause is not :page)
  ) and fewest_lines(boxes[boxes.size - 1]) + choices <= lines
}

fn awkward_ends(boxes: [List<Measured>]) -> Int {
  boxes.count(box => not box[box.size - 1].pause.is_natural)
}

test "no way of wrapping takes fewer lines" (drawn: Drawn) {
  lines = split_lines(measured(drawn), frame_of(32, 1), 1)
  expect lines.all(line => is_line(line))
  expect lines.size == fewest_lines(measured(drawn))
}

test "if any split fits, this one does, with the fewest boxes that end mid-clause" (
  drawn: Drawn,
  lines: Few,
  choices: Spare,
  question_size: Few,
) {
  words = measured(drawn)
  if words.size < question_size { return }
  asked = if choices > 0 { question_size } else { 0 }
  splits = all_splits(words)
    .filter(boxes => boxes[boxes.size - 1].size >= asked and are_boxes(boxes, lines, choices))
  fewest = splits.map(boxes => awkward_ends(boxes)).min() else return

  chosen = split_boxes(words, words.size - asked, choices, frame_of(32, lines), 1)
  expect are_boxes(chosen, lines, choices)
  expect awkward_ends(chosen) == fewest
}

type SmallLimit = Int where 1 <= it <= 6

// Words that are narrow enough to share lines, so that there are splits of many lengths.
type NarrowWidth = Int where 5 <= it <= 16
type Narrow = List<(NarrowWidth, Bool)> where 5 <= it.size <= 10

fn check_limit(words: [Measured], asked: Int, choices: Int, lines: Few, limit: SmallLimit) {
  (question, frame) = (words.size - asked, frame_of(32, lines))
  usual = split_boxes(words, question, choices, frame, 1)
  chosen = split_boxes(words, question, choices, frame, 1, limit: limit)
  if usual.size <= limit {
    expect chosen == usual
    return
  }

  // Only a question that fits in no box may overfill one, and it has that box to itself.
  is_hopeless = asked > 0 and not are_boxes([words[question..].list()], lines, choices)
  splits = all_splits(words).filter(boxes => {
    (earlier, last) = (boxes[..boxes.size - 1], boxes[boxes.size - 1])
    if is_hopeless {
      last.size == asked and (earlier.is_empty() or are_boxes(earlier, lines, 0))
    } else {
      last.size >= asked and are_boxes(boxes, lines, choices)
    }
  })

  allowed = max(limit, splits.map(boxes => boxes.size).min() else panic("there's always a split"))
  best = splits.filter(boxes => boxes.size <= allowed)
  expect best.has(chosen)
  expect awkward_ends(chosen) == best.map(boxes => awkward_ends(boxes)).min()
}

test "a limit is met if it can be, or else missed by the least, with the fewest mid-clause ends" (
  drawn: Drawn,
  lines: Few,
  choices: Spare,
  question_size: Few,
  limit: SmallLimit,
) {
  if drawn.size < question_size { return }
  check_limit(measured(drawn), if choices > 0 { question_size } else { 0 }, choices, lines, limit)
}

test "the same holds at each limit, where a box more or less changes the mid-clause ends" (
  narrow: Narrow,
) {
  words = narrow.map(((width, is_clause)) => Measured {
    word: Word { pieces: [] },
    width,
    pause: if is_clause { :clause } else { :word },
  })

  check_limit(words, 0, 0, 1, each(1..=6))
}

test "a limit that's above the fewest boxes is used, if that saves a mid-clause end" {
  speech = "Run now! The old bridge is about to go. Go north!"
  words = measure(words_in("{speech}[page]{speech}"), counting_ruler())
  (limit, count, awkward) = each((3, 4, 2), (4, 4, 2), (5, 5, 1), (6, 6, 0), (99, 6, 0))
  boxes = split_boxes(words, words.size, 0, frame_of(32, 1), 1, limit: limit)
  expect (Int(boxes.size), awkward_ends(boxes)) == (count, awkward)
}
