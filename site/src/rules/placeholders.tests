import ./font { read_font }

fn exactly(text: Str) -> Allowed { :exactly(text.char_list()) }

test "a placeholder has listed values, typed ones, or both" {
  table = "hero = Ren | up to 6 of A-Cx-z space !-\n\{item} = Hi-Potion|Up to You\nitem = Ether"
  (placeholders, mistakes) = read_placeholders(table)
  expect mistakes == [] and placeholders.keys() == ["hero", "item"]
  expect placeholders["hero"] == [exactly("Ren"), :up_to(6, "ABCxyz !-".char_list())]
  expect placeholders["item"] == ["Hi-Potion", "Up to You", "Ether"].map(exactly)
}

test "a row with a mistake is reported, and its placeholder is left undefined" {
  row = each(
    "a",
    "a =",
    "a = x |",
    `a = {b}'s hat`,
    "a = up to 6",
    "a = up to 6 letters",
    "a = up to 6 of",
    "a = up to 0 of x",
    "a = up to 2 of z-a",
  )
  (placeholders, mistakes) = read_placeholders("a = fine\n{row}\nb = fine")
  expect placeholders.keys() == ["b"]
  expect mistakes.map(mistake => mistake.line) == [2]
}

test "the widest typed value repeats the widest letter" {
  (font, _) = read_font("i 2\nm 8\nn 5")
  expect Allowed.up_to(3, ['i', 'm', 'n']).widest(font) == ['m', 'm', 'm']
}
