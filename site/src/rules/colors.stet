// Colors nest, and a game forgets them when it clears a box. So each box has to open the colors
// that it begins in, and close those that it ends in.
import ./markup { Color, Piece }

// The colors that are open after some pieces, outermost first. An end tag that doesn't match the
// innermost color does nothing.
pub spec fn open_after(open: [Color], pieces: [Piece]) -> [Color] {
  claim every color in result { open.has(color) or pieces.has(:open(color)) }

  last = pieces.last() else return open
  before = open_after(open, pieces[..pieces.size - 1])
  match last {
    :open(color) => before + [color]
    :close(tag) if before.last()?.tag == tag => before[..before.size - 1]
    else => before
  }
}

pub fn follow(edit open: List<Color>, piece: Piece) {
  claim open == open_after(old open, [piece])

  match piece {
    :open(color) => open.push(color)
    :close(tag) if open.last()?.tag == tag => open.truncate(open.size - 1)
    else => {}
  }
}

pub fn colors_after(before: [Color], pieces: [Piece]) -> List<Color> {
  claim result == open_after(before, pieces)

  var open = before.list()
  for piece in pieces { follow(edit open, piece) }

  open
}

// Each box repeats every color that's open, so tags that never close would make a long message grow
// with the square of its length. No game nests nearly this many.
pub const most_open_colors = 100

// Whether more colors than that are ever open at once.
pub spec fn is_piled(pieces: [Piece]) -> Bool {
  any end in 0..=pieces.size { open_after([], pieces[..end]).size > most_open_colors }
}

pub fn piles_up(pieces: [Piece]) -> Bool {
  claim result == is_piled(pieces)

  var open = List<Color>()
  for at, piece in pieces {
    invariant open == open_after([], pieces[..at])

    follow(edit open, piece)
    if open.size > most_open_colors { return true }
  }

  false
}

pub fn opening(colors: [Color]) -> List<Piece> {
  claim open_after([], result) == colors
  claim result == colors.map(color => Piece.open(color))

  var codes = List<Piece>()
  for color in colors { codes.push(:open(color)) }

  codes
}

pub fn closing(colors: [Color]) -> List<Piece> {
  claim open_after(colors, result) == []
  claim result == colors.reversed().map(color => Piece.close(color.tag))

  var codes = List<Piece>()
  for at, color in reverse colors {
    invariant open_after(colors, codes) == colors[..at]

    codes.push(:close(color.tag))
  }

  codes
}

// Reading two runs of pieces in turn is the same as reading them joined.
pub proof fn read_in_turn(open: [Color], first: [Piece], second: [Piece]) {
  claim open_after(open, first + second) == open_after(open_after(open, first), second)

  if second.size > 0 { read_in_turn(open, first, second[..second.size - 1]) }
}
