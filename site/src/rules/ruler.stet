// The second stage measures text, with each placeholder at its widest.
import ./font { Font }
import ./markup { Piece }
import ./placeholders { Allowed, PlaceholderTable, Placeholders, Rules }

// What each placeholder stands for in one playthrough.
pub type Values = Map<Text, List<Char>>

pub type Ruler {
  pub readonly font: Font,
  pub readonly placeholders: Placeholders,
  pub readonly widest: Values,
  // While the table has such a row, any placeholder may have a value that wasn't read.
  pub readonly nameless_row: Size?,
}
  claim every name, allowed in @placeholders {
    @widest.get(name) is some(value) and is_upper_bound(@font, allowed, value)
  }
  claim every name, value in @widest {
    @placeholders.get(name) is some(allowed) and any rule in allowed { rule.permits(value) }
  }

spec fn is_upper_bound(font: Font, allowed: [Allowed], widest: [Char]) -> Bool {
  every rule in allowed {
    every value: List<Char> {
      if rule.permits(value) { font.span(value) <= font.span(widest) }
    }
  }
}

pub fn Ruler.new(take font: Font, take table: PlaceholderTable) -> Ruler {
  claim result.font == font and result.placeholders == table.placeholders
  claim result.nameless_row == table.nameless_row

  var widest = Map<Text, List<Char>>()
  for name, allowed in table.placeholders { widest[name] = widest_of(font, allowed) }
  Ruler { font, placeholders: table.placeholders, widest, nameless_row: table.nameless_row }
}

fn widest_of(font: Font, allowed: Rules) -> List<Char> {
  claim is_upper_bound(font, allowed, result)
  claim any rule in allowed { rule.permits(result) }

  var widest = List<Char>()
  for at, rule in allowed {
    invariant if at == 0 {
      widest.is_empty()
    } else {
      any earlier in allowed { earlier.permits(widest) }
    }

    value = rule.widest(font)
    if font.measure(value) >= font.measure(widest) { widest = value }
  }

  widest
}

// Each placeholder's first value, for previews that read as most players would see them.
pub fn Ruler.everyday(self) -> Values {
  var values = Map<Text, List<Char>>()
  for name, allowed in @placeholders {
    if allowed.first() is some(first) { values[name] = first.widest(@font) }
  }

  values
}

// Whether a playthrough could have these values. One that's not in the table could be anything.
pub spec fn Ruler.permits(self, values: Values) -> Bool {
  every name, value in values {
    if @placeholders.get(name) is some(allowed) {
      any rule in allowed { rule.permits(value) }
    }
  }
}

// The letters that the game draws for a piece.
pub spec fn drawn(piece: Piece, values: Values) -> [Char] {
  match piece {
    :letter(letter) | :stray(letter, _) => [letter]
    :placeholder(name) => values.get(name) else []
    :open(_) | :close(_) | :code(_) => []
  }
}

// Whether the piece is whole, and the tables have every letter that it could be drawn with.
pub spec fn Ruler.covers(self, piece: Piece) -> Bool {
  match piece {
    :letter(letter) => @font.widths.has(letter)
    :placeholder(name) => @nameless_row is none
      and @placeholders.get(name) is some(allowed)
      and every rule in allowed {
        every value: List<Char> {
          if rule.permits(value) {
            every letter in value { @font.widths.has(letter) }
          }
        }
      }
    :stray(..) => false
    :open(_) | :close(_) | :code(_) => true
  }
}

// Whether the tables say enough to be sure of this piece's width.
pub fn Ruler.knows(self, piece: Piece) -> Bool {
  claim result == @covers(piece)
  claim every values: Values {
    if result and @permits(values) {
      every letter in drawn(piece, values) { @font.has(letter) }
    }
  }

  match piece {
    :letter(letter) => @font.has(letter)
    :placeholder(name) => {
      allowed = @placeholders.get(name) else return false
      @nameless_row is none and allowed.all(rule => rule.is_in(@font))
    }
    :stray(..) => false
    :open(_) | :close(_) | :code(_) => true
  }
}

// A placeholder that's not in the table is laid out as this, so that there's a preview to look at.
pub const unknown_value: List<Char> = "??????".char_list()

pub fn Ruler.piece_width(self, piece: Piece) -> Int {
  claim result >= 0
  claim if @knows(piece) { result == @font.span(drawn(piece, @widest)) }
  claim every values: Values {
    if @knows(piece) and @permits(values) { @font.span(drawn(piece, values)) <= result }
  }

  match piece {
    :letter(letter) | :stray(letter, _) => @font.width_of(letter)
    :placeholder(name) => @font.measure(@widest.get(name) else unknown_value)
    :open(_) | :close(_) | :code(_) => 0
  }
}

pub fn Ruler.width(self, pieces: [Piece]) -> Int {
  claim if pieces.all(piece => @knows(piece)) {
    result == pieces.sum(piece => @font.span(drawn(piece, @widest)))
  }

  claim every values: Values {
    if pieces.all(piece => @knows(piece)) and @permits(values) {
      pieces.sum(piece => @font.span(drawn(piece, values))) <= result
    }
  }

  var width = 0
  for piece in pieces { width += @piece_width(piece) }
  width
}
