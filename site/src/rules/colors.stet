// Colors nest, and a game forgets them when it clears a box. So each box has to open the colors
// that it begins in, and close those that it ends in.
import ./markup { Color, Piece }

// The colors that are open after some pieces, outermost first. An end tag that doesn't match the
// innermost color does nothing.
pub spec fn open_after(open: [Color], pieces: [Piece]) -> [Color] {
  claim every color in result { open.has(color) or pieces.has(:open(color)) }

  last = pieces.last() else return open
  before = open_after(open, pieces[..pieces.size - 1])
  match last {
    :open(color) => before + [color]
    :close(tag) if before.last()?.tag == tag => before[..before.size - 1]
    else => before
  }
}

pub fn follow(edit open: List<Color>, piece: Piece) {
  claim open == open_after(old open, [piece])

  match piece {
    :open(color) => open.push(color)
    :close(tag) if open.last()?.tag == tag => open.truncate(open.size - 1)
    else => {}
  }
}

pub fn colors_after(before: [Color], pieces: [Piece]) -> List<Color> {
  claim result == open_after(before, pieces)

  var open = before.list()
  for piece in pieces { follow(edit open, piece) }

  open
}

pub fn opening(colors: [Color]) -> List<Piece> {
  claim open_after([], result) == colors
  claim result == colors.map(color => Piece.open(color))

  var codes = List<Piece>()
  for color in colors { codes.push(:open(color)) }

  codes
}

pub fn closing(colors: [Color]) -> List<Piece> {
  claim open_after(colors, result) == []
  claim result == colors.reversed().map(color => Piece.close(color.tag))

  var codes = List<Piece>()
  for at, color in reverse colors {
    invariant open_after(colors, codes) == colors[..at]

    codes.push(:close(color.tag))
  }

  codes
}

// Reading two runs of pieces in turn is the same as reading them joined.
pub proof fn read_in_turn(open: [Color], first: [Piece], second: [Piece]) {
  claim open_after(open, first + second) == open_after(open_after(open, first), second)

  if second.size > 0 { read_in_turn(open, first, second[..second.size - 1]) }
}
