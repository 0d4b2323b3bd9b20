// Messages whose row allows only so many boxes.
import ./helpers { fitted_twice, listed_in, marks_in, text_in }
import ./rewrites { rewrites_in }
import ./tally { tally }

const fight =
  "@fight_01 / Run now! <red>The old bridge over the river is about to fall.</red> Go north!"

const fight_in_two = "@fight_01 / Run now! <red>The old bridge / over the river is</red> / [box] / <red>about to fall.</red> Go north!"

test "the usual split is kept if it's within the limit" {
  report = fitted_twice(fight, "battle = 120 x 2, max 3 for @fight_*")
  expect text_in(report)
    == "@fight_01 / Run now! / [box] / <red>The old bridge over the / river is about to fall.</red> / [box] / Go north!"
  expect marks_in(report) == [true, true, true] and listed_in(report) == []
}

test "a box ends mid-clause to meet the limit, and that's listed" {
  report = fitted_twice(fight, "battle = 120 x 2, max 2 for @fight_*")
  expect text_in(report) == fight_in_two
  expect marks_in(report) == [true, true] and listed_in(report) == ["fight_01 Reads badly"]
}

test "a message that can't meet its limit takes the fewest boxes, and those past it don't fit" {
  report = fitted_twice(fight, "battle = 120 x 2, max 1 for @fight_*")
  expect text_in(report) == fight_in_two
  expect marks_in(report) == [true, false] and listed_in(report) == ["fight_01 Doesn't fit"]
  expect rewrites_in(report)[0].advice.starts_with("It needs 2 boxes, and battle allows 1.")
}

test "a limit cuts no text and drops no page break" {
  fits = "@item_01 / Restores 50 HP to one ally. Cures poison."
  long = "@item_02 / Restores 50 HP to one ally. Cures poison and sleep."
  paged = "@item_03 / Old. [page] Rusty."
  table = "item = 100 x 2, max 1 for @item_*"
  expect text_in(fitted_twice(long, table))
    == "@item_02 / Restores 50 HP to one / ally. / [box] / Cures poison and / sleep."
  expect text_in(fitted_twice(paged, table)) == "@item_03 / Old. / [page] / Rusty."

  report = fitted_twice("{fits} / {long} / {paged}", table)
  expect marks_in(report) == [true, true, false, true, false]
  expect listed_in(report) == ["item_02 Doesn't fit", "item_03 Doesn't fit"]
  expect (tally(report).fitting_boxes, tally(report).boxes) == (3, 5)
}

test "a limit doesn't part a question from its choices" {
  (limit, does_it_fit) = each((1, false), (2, true))
  report = fitted_twice(
    `@s Hilde / It costs {price} G. Will you buy it? / > Yes / > No`,
    "shop = 120 x 3, max {limit} for Hilde",
  )
  expect text_in(report)
    == `@s Hilde / It costs {price} G. / [box] / Will you buy it? / > Yes / > No`
  expect marks_in(report) == [true, does_it_fit]
  expect listed_in(report) == if does_it_fit { [] } else { ["s Doesn't fit"] }
}

test "a message that's over its limit doesn't fit, even under a bad row, which is named too" {
  report = fitted_twice("@a / Old. [page] Rusty. / @b / New.", "bad\nitem = 100 x 2, max 1 for @*")
  expect marks_in(report) == [false, false, false]
  expect listed_in(report) == ["a Doesn't fit", "b Can't measure"]
  expect report.messages[0].problems == [:over_limit(2, "item", 1), :bad_box_row(1)]
}
