// The page fits its saved script as it opens. So a script that exhausts the browser's memory locks
// the editor out of all their work, and what's made of a script has to grow no faster than it does.
import sim
import ../project { sample }
import ./helpers { fit_as_sample, ruler_of }
import ./report { fit_script }

test "a script in a notation whose tags never close isn't blown up" {
  source =
    "Welcome to the <c2>Sleeping Heron<c0>, friend! Did you walk all the way here?\n".repeat(1000)
  expect fit_as_sample(source).script().size < 2 * source.size
}

fn bytes_to_fit(source: Str, placeholders: Str = sample.placeholders) -> Int {
  ruler = ruler_of(sample.widths, placeholders)
  sim.bytes_allocated(() => { _ = fit_script(source, sample.frame, ruler).script() })
}

test "a name that can hold thousands of unmeasured letters costs no more in each message" {
  source = "Welcome, \{hero}!\n\n".repeat(100)
  expect bytes_to_fit(source, placeholders: "hero = up to 6 of A-Z 一-龥")
    < 2 * bytes_to_fit(source, placeholders: "hero = up to 6 of A-Z 一")
}
