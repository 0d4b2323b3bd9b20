// How to write a script and its tables.
import icons { Icon }
import widgets/dialog
import ../rules/colors { most_open_colors }

data Entry { example: Text, meaning: Text }

const script_notation: List<Entry> = [
  Entry {
    example: "@inn_01 Marta",
    meaning: "Begins a message, with its id and speaker. It ends at the next @, or at a blank line, unless a choice comes next with nothing but codes between.",
  },
  Entry { example: `{hero}`, meaning: "A placeholder, which is measured at its widest." },
  Entry {
    example: "<gold>…</gold>",
    meaning: "A color. Any name works, as does <color=#f80>…</color>. A message with over {most_open_colors} open at once is listed, and left as it was pasted.",
  },
  Entry {
    example: "[wait 30]",
    meaning: "Anything else in square brackets is a control code, and takes no room.",
  },
  Entry {
    example: "> Yes",
    meaning: "An answer choice. It stays in one box with the question above it, and goes on in the lines under it, up to a blank line, a > or an @. So leave a blank line after the last choice.",
  },
  Entry {
    example: `[box] [br] \n`,
    meaning: "Old breaks. They're removed, and so are the ends of your lines, unless the message's row of the boxes says keep.",
  },
  Entry {
    example: `\n[1] \ni[3]`,
    meaning: "With just letters (A-Z, a-z) or nothing after the n, and digits in the brackets, this is taken for RPG Maker's code for a name, and not an old break. It's kept whole and listed as a broken code, so make a placeholder of it.",
  },
  Entry {
    example: "[page]",
    meaning: "A break between boxes that you want to keep. Choices with just one or two words above them are listed if they follow a [box], but not if they follow this.",
  },
  Entry { example: "// note", meaning: "A line that's a comment." },
  Entry { example: `\< \[ \{ \\`, meaning: "The sign itself." },
  Entry {
    example: `\@ \> \/`,
    meaning: "The sign itself, so that a line of dialogue isn't taken for a heading, a choice or a comment. The fitter writes these where a line would begin with @, > or //, so the game has to know them too.",
  },
]

const table_notation: List<Entry> = [
  Entry {
    example: "ABC 6",
    meaning: "Each of these letters is 6 px wide, with its gap. A=6 and A,6 work too.",
  },
  Entry {
    example: "space 3",
    meaning: "The width of a space. Name another blank letter as U+00A0.",
  },
  Entry {
    example: "item = Potion | Ether",
    meaning: "A placeholder's values. The widest is found for you. While any row has no =, or no name before it, no placeholder can be measured.",
  },
  Entry {
    example: "hero = up to 6 of A-Z a-z",
    meaning: "A value that the player types, which could be six of the widest letter.",
  },
  Entry {
    example: "portrait = 120 x 3 for Marta | Elder *",
    meaning: "A kind of box, 120 px wide with 3 lines, for these speakers. A pattern matches the whole name, case matters, and * stands for any text or none. The first row that matches takes the whole message, and any other message gets the main box, whose size is set above the tabs.",
  },
  Entry {
    example: "item = 100 x 2, indent 4, max 1 for @item_*",
    meaning: "After @, a pattern is for a message's id. The choice indent is the main box's unless you give one. The max, from 1 to 99, is the most boxes that one message may have, counting those that a [page] ends. A row of any other form could be for anyone, so only the messages that the rows above it take can be measured.",
  },
  Entry {
    example: "sign = 120 x 4, max 2, keep for @sign_*",
    meaning: "With keep, after any indent and max, a line ends at each of your line breaks and a box at each [box] or [page], and no break is added. What doesn't fit stays so, and is listed. Each choice is still joined into one line, and a question still stays with its choices, so a [box] inside it ends only its line, and is listed. A [page] can mark where the question starts.",
  },
]

pub view Help() {
  var is_open = false

  <button class="ghost" aria-label="Notation" on.click={@is_open = true}>
    <Icon name={icons.book_open}/><span class="wide-only">"Notation"</span>
  </button>
  if @is_open {
    <dialog.Dialog class="help" aria-label="How to write a script" on.close={@is_open = false}>
      <h2 tabindex="-1" autofocus>"In the script"</h2>
      <Entries entries={script_notation}/>
      <h2>"In the tables"</h2>
      <Entries entries={table_notation}/>
      <footer><button on.click={@is_open = false}>"Close"</button></footer>
    </dialog.Dialog>
  }
}

view Entries(entries: List<Entry>) {
  <dl>
    for entry in entries key entry.example {
      <dt><code>{entry.example}</code></dt>
      <dd>{entry.meaning}</dd>
    }
  </dl>
}
