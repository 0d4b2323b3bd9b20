test "every printable ASCII letter has a picture of its own" {
  for code in 33..127 { expect glyphs.has(Char(u8(code))) }
}

test "a picture is drawn where it's put, and squeezed if it has too little room" {
  glyph = picture(["##.#", "...."])
  expect glyph.path(10, 20, 5) == "M10 20h2v1h-2zM13 20h1v1h-1z"
  expect glyph.path(10, 20, 3) == "M10 20h1v1h-1zM11.5 20h0.5v1h-0.5z"
}

test "an accent goes over its letter" {
  accent = [Stroke { x: 2, y: -1, length: 1 }, Stroke { x: 1, y: 0, length: 1 }]
  expect glyph_of('é').strokes == glyph_of('e').strokes + accent
}

expect glyph_of('勇') == glyph_of('□')
expect glyph_of(each(' ', '\u{a0}')).strokes == []
