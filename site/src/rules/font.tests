fn widths_in(table: Str, letters: Str) -> List<Int> {
  FontTable { font, mistakes } = read_font(table)
  expect mistakes == []
  letters.char_list().map(letter => font.widths.get(letter) else -1)
}

test "a row can be written by hand or pasted from a spreadsheet" {
  table = "AB 6\ni = 2\nm,8\nw=7\né\t5\nspace 3\nU+00A0 4"
  expect widths_in(table, "ABimwé \u{a0}z") == [6, 6, 2, 8, 7, 5, 3, 4, -1]
}

test "digits and separators can be letters too" {
  expect widths_in("012 6\n==5\n,,3\n# 7\n/ 4", "1=,#/") == [6, 5, 3, 7, 4]
}

test "a row that can't be read is reported and gives no width" {
  FontTable { font, mistakes } = read_font("a 5\nb\nc -1\nd 256\ne 4 4\n=3\nf 2.5")
  expect font.widths.keys() == ['a']
  expect mistakes.map(mistake => mistake.line) == [2, 3, 4, 5, 6, 7]
}

test "a row with a second number is reported, and not read by its last one" {
  FontTable { font, mistakes } = read_font("H,6,1\nM=8,i=2\nW,8, 1")
  expect font.widths.keys() == [] and mistakes.map(mistake => mistake.line) == [1, 2, 3]
}

test "a letter with two widths gets the greater, whichever came first" {
  FontTable { font, mistakes } = read_font("ab 5\na 3\nb 7\nb 7")
  expect (font.width_of('a'), font.width_of('b')) == (5, 7)
  expect mistakes.map(mistake => mistake.line) == [2, 3]
}

test "any letter's name reads back as that letter" (letter: Char, width: Width) {
  expect widths_in("{name_of(letter)} {width}", "{letter}") == [width]
}
