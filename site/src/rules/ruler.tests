import ./helpers { ruler_of, words_in }

const widths = "il 2\nL 5\nMm 8\no 5\n! 3"

fn pieces_in(word: Str) -> List<Piece> { words_in(word)[0].pieces }

test "a placeholder is measured by its widest value, and codes take no room" {
  ruler = ruler_of(widths, "name = Lilli | Mom | Lo")
  expect ruler.widest["name"] == "Mom".char_list()
  expect ruler.width(pieces_in(`<red>{name}</red>[wait 5]!`)) == 8 + 5 + 8 + 3
}

test "a typed value can be wider than every listed one" {
  ruler = ruler_of(widths, "name = Mom | up to 3 of i m o")
  expect ruler.width(pieces_in(`{name}`)) == 24
}

test "a width isn't known if any letter or value is missing from the tables" {
  ruler = ruler_of(widths, "name = Mom\npet = Momo | Z")
  known = pieces_in(`m{name}[x]Z{pet}{town}<`).map(piece => ruler.knows(piece))
  expect known == [true, true, true, false, false, false, false]
}
