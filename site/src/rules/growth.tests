// The page fits its saved script as it opens. So a script that exhausts the browser's memory locks
// the editor out of all their work, and what's made of a script has to grow no faster than it does.
import sim
import ../project { sample }
import ./box_table { read_boxes }
import ./helpers { fit_as_sample, ruler_of }
import ./report { fit_script }

test "a script in a notation whose tags never close isn't blown up" {
  source =
    "Welcome to the <c2>Sleeping Heron<c0>, friend! Did you walk all the way here?\n".repeat(1000)
  expect fit_as_sample(source).script().size < 2 * source.size
}

fn bytes_to_fit(source: Str, placeholders: Str = sample.placeholders, boxes: Str = "") -> Int {
  ruler = ruler_of(sample.widths, placeholders)
  table = read_boxes(boxes)
  sim.bytes_allocated(() => {
    _ = fit_script(source, sample.frame, ruler, table: table).script()
  })
}

test "a name that can hold thousands of unmeasured letters costs no more in each message" {
  source = "Welcome, \{hero}!\n\n".repeat(100)
  expect bytes_to_fit(source, placeholders: "hero = up to 6 of A-Z 一-龥")
    < 2 * bytes_to_fit(source, placeholders: "hero = up to 6 of A-Z 一")
}

table Scrap | text: Str {
  sentence  | "Hello there, and welcome to the inn. "
  word      | "so "
  hero      | `{hero}`
  pet       | `{pet}`
  kanji     | "名"
  sign      | "["
  red       | "<red>"
  end_red   | "</red>"
  gold      | "<color=gold>"
  code      | "[wait 5] "
  page      | "[page]"
  line      | "\n"
  choice    | "\n> "
  comment   | "\n// Note\n"
}

type Scraps = List<Scrap> where 1 <= it.size <= 4

test "whatever a script repeats, four times as much of it takes about four times the memory" (
  scraps: Scraps,
) {
  set_time_limit(2m)
  text = scraps.map(scrap => "{scrap.text}").join("")
  expect bytes_to_fit(text.repeat(600)) < 6 * bytes_to_fit(text.repeat(150))
}

test "that's so where breaks are kept too" (scraps: Scraps) {
  set_time_limit(2m)
  (text, boxes) = (scraps.map(scrap => "{scrap.text}").join(""), "sign = 120 x 4, keep for @*")
  expect bytes_to_fit("@a\n{text.repeat(200)}", boxes: boxes)
    < 6 * bytes_to_fit("@a\n{text.repeat(50)}", boxes: boxes)
}

test "that's so under a limit too" {
  speech = "Run now! The old bridge over the river is about to fall. Go north! "
  boxes = "battle = 120 x 2, max {each(1, 99)} for @*"
  expect bytes_to_fit("@a\n{speech.repeat(400)}", boxes: boxes)
    < 6 * bytes_to_fit("@a\n{speech.repeat(100)}", boxes: boxes)
}
