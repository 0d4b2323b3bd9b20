import ./font { read_font }

fn exactly(text: Str) -> Allowed { :exactly(text.char_list()) }

test "a placeholder has listed values, typed ones, or both" {
  table = "hero = Ren | up to 6 of A-Cx-z space !-\n\{item} = Hi-Potion|Up to You\nitem = Ether"
  PlaceholderTable { placeholders, mistakes, .. } = read_placeholders(table)
  expect mistakes == [] and placeholders.keys() == ["hero", "item"]
  expect placeholders["hero"] == [exactly("Ren"), :up_to(6, "ABCxyz !-".char_list())]
  expect placeholders["item"] == ["Hi-Potion", "Up to You", "Ether"].map(exactly)
}

test "a row with a mistake is reported, and its placeholder is left undefined" {
  row = each(
    "a",
    "a =",
    "a = x |",
    `a = {b}'s hat`,
    "a = up to 6",
    "a = up to 6 letters",
    "a = up to 6 of",
    "a = up to 0 of x",
    "a = up to 2 of z-a",
  )
  PlaceholderTable { placeholders, mistakes, .. } = read_placeholders("a = fine\n{row}\nb = fine")
  expect placeholders.keys() == ["b"]
  expect mistakes.map(mistake => mistake.line) == [2]
}

test "letters that aren't given as the notation has them are reported, and not misread" {
  value = each(
    "up to 6 of A–Z a–z",
    "up to 6 of A - Z",
    "up to 6 of A to Z",
    "up to 6 of A..Z",
    "up to 6 of any letter",
    "up to 6 of U+0041-U+005A",
    "up to twenty of A-Z",
  )
  PlaceholderTable { placeholders, mistakes, .. } = read_placeholders("hero = Ren | {value}")
  expect placeholders.keys() == [] and mistakes.map(mistake => mistake.line) == [1]
}

test "a letter can be named as it is in the table of widths" {
  expect read_placeholders("hero = up to 6 of U+004D space").placeholders["hero"]
    == [:up_to(6, ['M', ' '])]
}

test "dashes and dots can still be letters of a name" {
  (letters, meant) = each(
    ("A-C - a-c", "ABC-abc"),
    ("XYZ - abc", "XYZ-abc"),
    ("0-2 , . – …", "012,.–…"),
    ("0.1", "0.1"),
  )
  expect read_placeholders("a = up to 2 of {letters}").placeholders["a"]
    == [:up_to(2, meant.char_list())]
}

test "the widest typed value repeats the widest letter" {
  font = read_font("i 2\nm 8\nn 5").font
  expect Allowed.up_to(3, ['i', 'm', 'n']).widest(font) == ['m', 'm', 'm']
}
