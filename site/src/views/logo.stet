// The page's name, in the previews' own font.
import ../drawing/glyphs { glyph_of }

const name = "Dialogue Box Fitter"
const lettering = letter(name)

pub view Logo() {
  <h1>
    <svg
      viewBox="0 -1 {lettering.width + 1} 11"
      width={(lettering.width + 1) * 3}
      role="img"
      aria-label={name}
    >
      <path class="shadow" transform="translate(1 1)" d={lettering.path}/>
      <path class="face" d={lettering.path}/>
    </svg>
  </h1>
}

data Lettering { path: Text = "", width: Int = 0 }

fn letter(text: Str) -> Lettering {
  var done = Lettering {}
  for sign in text.chars {
    glyph = glyph_of(sign)
    room = if sign == ' ' { 3 } else { glyph.width + 1 }
    done.path += glyph.path(done.width, 0, room)
    done.width += room
  }

  done
}
