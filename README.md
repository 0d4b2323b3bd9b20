# Dialogue Box Fitter

A web page that pours translated game dialogue into small text boxes. It removes the old breaks,
measures each word with its placeholders at their widest, ends boxes where a reader would pause, and
chooses new lines. It has no server, and your work is kept in your browser.

It's written in Stet, whose pages are experimental. It has only been tried in Chromium.

    stet run --watch    # serves it at http://127.0.0.1:8080, with Node 22.15 or later
    stet prove          # proves the claims
    stet test           # runs the tests, for which it needs Chromium
    stet release        # writes the site to site/dist

## Using it

The page opens on a sample. On the left, set the size of the game's main box, and paste or open your
**script**, **letter widths**, **placeholders** and any other kinds of **boxes**. On the right:

- **Previews** draws every box, to compare with the text as it was pasted. **Play** types the boxes
  out as the game would.
- **Needs a rewrite** lists what no choice of breaks can mend, and downloads as CSV. **Rewrite** fits
  a message again as you type, and saves it to the script. Both name the message's box.
- **Fitted script** is the result, in the same notation, to copy or download. A selection of more than
  about 10,000 lines can't be copied whole, so nothing is copied, and the page says to use **Copy** or
  the download. Ctrl+A selects the whole page, and reaches that limit sooner.

Undo and redo take back your own typing and pasting, and only ever give a text that the field had. They
don't reach back past a change that the page made: a saved rewrite, an opened file, Clear, the sample or
another tab's edit. Straight after one of those, they do nothing.

**Notation** at the top of the page explains all four inputs. In short:

    @inn_01 Marta                                 ABC 6
    Welcome to the <gold>Sleeping                 il.! 2
    Heron</gold>, {hero}![wait 30]                space 3
    [box]
    Will you stay?                                hero = Ren | up to 6 of A-Z a-z
    > Yes                                         item = Potion | Phoenix Feather
    > No

`\<`, `\[`, `\{` and `\\` are the signs themselves. So are `\@`, `\>` and `\/`, which keep a line of
dialogue from being taken for a heading, a choice or a comment. The fitter writes those where a line
would begin with `@`, `>` or `//`, so the game has to know them too.

### Boxes

    portrait = 120 x 3 for Marta | Elder Osk
    item = 100 x 2, indent 4, max 1 for @item_*
    sign = 120 x 4, max 2, keep for @sign_* | @song_*

A row has a name, a width and lines, and then perhaps a choice indent, a `max` of 1 to 99 boxes a
message, and `keep`, in that order. A pattern after `for` matches a whole speaker or, after `@`, a whole
id. Case matters, `*` stands for zero or more characters, and a missing speaker or id matches nothing.
The first row that matches takes the message, and any other message gets the main box, which has no
limit and keeps no breaks. Under the table are how many messages each row takes, and a warning for each
pattern that matches nothing.

- **A bad row could be for anyone.** A message that no row above it takes is laid out as if it weren't
  there, has no box marked as fitting, and is listed as "Can't measure", with the first bad row's line.
- **Every box counts toward a limit,** even one that a `[page]` ends. Without `keep`, the usual split
  is used if it's within the limit. Otherwise it's the split within the limit that has the fewest
  mid-clause ends.
- **If no split is within the limit,** the message gets as few boxes as it can, and then the fewest
  mid-clause ends. It's listed as "Doesn't fit", and the boxes past the limit are written out but not
  marked as fitting. A limit never overfills a box, drops a `[page]`, parts a question or cuts text.

### Keeping your own breaks

In a message whose row says `keep`, a line ends at each of your line breaks, however it's written, and a
box ends at each `[box]` or `[page]`. No break is added, and none is taken out to meet a limit. Several
in a row count as the strongest one, and old breaks make no empty line or box. Spaces, lone codes, colors
and choices are treated as in any other message. Previews and Rewrite say "breaks kept".

- **A kept break** doesn't count as removed, and isn't listed for following a hyphen. A kept `[box]`
  counts as a pause, and its caption says "kept break".
- **Kept boxes are measured and marked as any others.** A line that's too wide, or a box with too many
  lines, stays so, and is listed as "Doesn't fit".
- **A question still stays with its choices.** So a `[box]` inside the question ends only its line, and
  one just above the choices is removed. A `[box]` before the question is kept. If the text above it
  doesn't end a sentence, it's taken for part of the question, so write a `[page]` there.
- **A `[box]` that's taken out of a question is listed,** as "Reads badly" unless the message has a worse
  label. The advice quotes the first three words of what was taken for the question. One just above the
  choices isn't listed.

### Rewriting a message

- **A message keeps its heading** unless the new text begins with one, comments and blank lines aside.
  The dialog says so, and measures the text in that heading's box.
- **A text that would join a neighbor can't be saved,** and the dialog says why. That's choices with no
  words or heading above them, or a last heading with nothing under it, above a message that has none.
- A comment that you type at the very end is placed as any other is, so it may go with the next message.

## The rules, and how they're checked

These are proved for every script, from its text to the fitted one. They take the three tables as they
were read, and take it that colors and `[codes]` need no room. The proofs are about runs that finish,
and don't rule out a panic.

- **Every message reaches the fitted script, in order.** One with over 100 colors open at once gets no
  boxes, is listed, and is written with its lines and choices as they were read. Every other message
  keeps the rules below, whatever the table of boxes says.
- **Each message gets the size, limit and `keep` of the first row that matches it,** or else the main
  box, which keeps no breaks. Whether a pattern matches is only tested.
- **A box that's marked as fitting holds its text.** It has no more lines than are allowed, every letter
  has a width, and no line is too wide, for any values that the placeholders may have. It's written with
  just the letters and spaces that were measured. Choosing breaks so that boxes do fit is only tested.
- **A box that holds its text is marked as fitting,** unless it's past the limit, a bad row of the boxes
  could be for it, or it has one of these:
  - a half-written code
  - a placeholder with no values, or any placeholder while their table has a row with no name
  - both a `[page]` and choices
- **A box that isn't marked as fitting puts its message on the list of rewrites,** and never as "Reads
  badly". A message with more boxes than its limit is listed as "Doesn't fit", and no box past the limit
  is marked as fitting. Any other message that a bad row of the boxes could be for is listed as "Can't
  measure". The other labels, and all the advice, are only tested.
- **No word or control code is lost, split or reordered.** Only spaces and old breaks are dropped, and
  words are parted just where you parted them. A whole code is always read as that code. Each line of a
  box that fits reads back as the same text, and no line of dialogue is written so that it looks like a
  heading, a choice or a comment.
- **A color that crosses boxes is closed and reopened.** Each box begins in the colors that the unbroken
  message has there, and leaves none open. No other code is added. This is only for colors written as
  `<gold>…</gold>`, since `[color=gold]` is a control code like any other.
- **A `[page]` ends its box,** after the colors are closed. One in a box with choices stays where it
  was, and that box is never marked as fitting.
- **Under `keep`, lines and boxes end just where you ended them.** Between two words of a message, the
  strongest break that you wrote is kept, and none is added. But each choice is joined into one line,
  and no box ends inside a question or between it and its choices. A blank line isn't such a break: it
  ends the message, and so its `keep`. If a `[box]` between two words above the choices doesn't end its
  box, the message is listed.
- **A question stays with its answer choices,** in the message's last box, even if that box then doesn't
  fit. A blank line never leaves choices with no words above them, though a heading can. The box has
  the sentence with the last question mark, and all that follows it. If no question mark comes after the
  last `[page]`, or there's none at all, it has the last sentence. If just one or two words are above
  the choices, after a `[box]`, the message is listed.

**Where a sentence begins is a guess,** so the last two rules are proved only for the question as it was
guessed. It's proved to begin at the start of the message, after a `[page]`, or after a word with `.`,
`!`, `?` or `…` in it. Which of those is chosen is only tested, and can be wrong either way:

- Too late, as after `Smith & Co.`, leaves the start of the question in the box before. That isn't
  listed if three words or more are above the choices.
- Too early, as when `The ferry is closed...` is taken for part of the question, puts more in the last
  box. That's listed only if it removes a kept `[box]`, or the box then doesn't fit.

**Saving a rewrite puts just its own messages in the old one's place,** and leaves every other message's
heading, lines and choices as they were. That's checked on every save, by reading the script again.
Keeping the heading, where comments go, that the dialog draws the text that it saves, and that no harmless
rewrite is refused are only tested.

To read the claims, start with those on `fit`, in [fitting.stet](site/src/rules/fitting.stet), and on
`fit_script` and `Report.script`, in [report.stet](site/src/rules/report.stet).
[promises.stet](site/src/rules/promises.stet) has those on the text that ships.

The rest is only tested:

- Reading the three tables, and finding a nameless or a bad row. Generated tables are checked against
  every value that their text allows, and a miswritten range or an extra column has to be reported.
  Patterns are compared with a plain matcher.
- That a heading's id and speaker are read as you wrote them, and so reach the fitted script and get
  the right row of the boxes.
- That a blank line does end a message, and which message a comment goes with. It's proved that only a
  heading or a blank line can begin one.
- Which word a lone code joins, and so which line or box it lands in, even under `keep`.
- That memory grows no faster than the script.
- That the fitted script as a whole is read back as the same messages, and that fitting it again
  changes nothing. The exception is a half-written code whose parts come together (see below). A
  separate player reads back the output for generated scripts, questions and tables of boxes, and checks
  the words, colors, widths, choices and kept breaks.
- That the chosen breaks are good ones. On short generated messages, they're compared with every possible
  split: if any fits then the chosen one does, with the fewest boxes that end mid-clause. Splits under
  a limit are compared in the same way, so that a limit is met whenever it can be.
- That a message with no `keep` comes out the same whatever its old breaks are, and whichever other rows
  say `keep`.
- How many old breaks count as removed, and which are listed for a hyphen.
- Which places count as pauses, and all that the page shows, saves and downloads.
- That undo and redo only give a text that the field had, and that a selection is copied whole or not at
  all. Both are tested in Chromium.

## Where the brief was silent

- The question is the last sentence with a question mark, along with all that follows it. If there's
  none, it's the last sentence. It never reaches back past a `[page]`, so that can mark where it starts.
  Question marks in front of a word, as in `???'s`, don't count.
- After a lone capital or an ellipsis, the end of a sentence is a guess. So advice to cut a question
  quotes the first three words of what was taken for it.
- A single capital and a full stop, after a word that ends in a digit or a placeholder, is read as a
  price. So the stop in `50 G.` counts as it would in `50 gold.`, whatever colors or codes are there.
  So does the initial in `{hero} J. Voss`, which can cut a question short.
- One or two words above the choices, after a `[box]`, are listed as "Reads badly" even if they're the
  whole question, and a `[page]` there accepts the break. A word is whatever shows between spaces, so
  a placeholder or a lone dash counts, and a code or a color doesn't. Two questions in a row aren't
  tied together.
- A message ends at a blank line or at the next `@`. But blank lines never part a choice from the
  question or choice above it, even with lines of nothing but codes between.
- A message's comments are moved above it, including those between it and the blank line under it.
  Any other comment goes with the next message, or stays at the end if there's none.
- Every box repeats the colors that are open, so thousands of unclosed tags would crash the browser.
  A message with over 100 open at once is listed as "Broken code" and has no preview. It keeps its old
  breaks in the fitted script, and no color code is added to it.
- A table's row is reported if it would be misread. That's a range such as `A–Z`, `A - Z` or `A to Z`,
  a description such as `any letter`, or a second number, as in `A,6,1`. Other words after `up to 6 of`
  are taken for their letters, so check the widest value that's shown under the table.
- A row of the placeholders with no `=`, or no name before it, could be for any of them. So every
  message with a placeholder is listed as "Can't measure", with the line of the first such row. A bad
  row that has a name and an `=` spoils only that name, so a misspelled name protects nothing.
- A message that a bad row of the boxes could be for is listed as "Can't measure" whatever else is wrong
  with it, even if it has no boxes. But one that's also over its limit is listed as "Doesn't fit". Either
  way, the advice names every problem.
- In a row of the boxes, `@` alone is an empty pattern, and a `, max 1`, `, indent 4` or `, keep` after a
  pattern is out of order, so both make the row bad. Any other sign is part of its pattern, even `?` or
  `//`. A row may be named "main".
- Under `keep`, a `[page]` is still never dropped, so two in a row leave an empty box. A lone code
  crosses a kept break to join its word. One or two words above the choices, after a kept `[box]`, are
  still listed as "Reads badly".
- Under `keep`, an old break counts as removed if it's at either end of the message or in a choice, if
  it only set a lone code apart, or if it's a `[box]` inside a question. Only those in a choice are
  checked for a hyphen, since no other becomes a space.
- A pattern gets no warning if it matches a message that an earlier row takes. A row under a bad one
  counts the messages that are laid out in its box.
- **As pasted** goes by the limit and by any bad row too.
- An empty table of boxes, like any other empty text, is replaced without asking.
- The lines under a choice go on with it, up to a blank line, a `>` or an `@`. All the old breaks in a
  choice are removed, counted and checked for a hyphen, and a `[page]` there is reported. Words under
  the last choice are joined too, but listed as "Reads badly", in case they were meant as a new message.
- Lines break only at spaces, and a run of spaces, tabs or form feeds becomes one. A code that
  stands alone joins the next word, but a wait or the end of a color joins the one before.
- A letter with no width, a placeholder with no values or a half-written code keeps its box from being
  marked as fitting. A letter that's given two widths gets the greater.
- A stray backslash is kept a space away from a code after it, which it would otherwise turn into
  letters.
- `\n`, then any letters (A-Z, a-z), then digits in square brackets, with nothing between, is a game's
  code, as in `\n[1]`, `\ni[3]` or `\name[1]`. It's kept whole, can begin a sentence, counts as a
  half-written code, and is listed as "Broken code" with advice to make a placeholder. Every other `\n`
  is an old break. That rule has a limit either way: `\name`, `\n<Ren>` and `\ni[x]` lose their `\n`
  without being listed, and an old break in `Hello\nthere[3]` is taken for a code.
- A code has to end on its own line. One that an old break cuts in two is listed as "Broken code", and
  its halves are fitted as words. If they land on one line, a second fit reads them as a code.
- An old break after a hyphen becomes a space, and is listed for a person to look at, unless it's kept.
- The pauses are those of English. There's no kerning, and a `[code]` takes no room, so make a
  placeholder of one that draws something.
- The previews use the page's own pixel font, spaced by your widths.

## Known limits

[REVIEWS.md](REVIEWS.md) has examples of these.

- Dialogue that begins with `@`, as `@#$%!` does, becomes a heading and is never measured. Narration that
  begins with `>` becomes a choice of the message above. Write `\@` or `\>`.
- A reply or a second question under any choice but the last is joined into that choice.
- A blank line between verses, or between a question and a remark above its choices, begins a new message
  with no heading.
- A speaker that's nearly matched, as by a `// note` or an unusual space in the heading, gets the main
  box. A pattern that matches nothing is only warned of inside the Boxes tab.
- A bad row of the widths is reported, but an earlier width for its letters is still used.
- Words in square brackets, such as `[Persuade]`, take no room, and can lose the space after them.
- A code by itself can take a line above choices, or an empty box after a `[page]`.
- A line that can't be measured may be listed as "Doesn't fit", by a made-up number of pixels.
- A message can be listed for one or two words above its choices when the fitter chose that break, and
  the pasted breaks were fine.
- A hyphen just before a `[page]` or a last lone code is listed for a space that isn't there.
- **As pasted** doesn't count empty lines.
- Above 400 px, the width's slider only goes down, so type the width.
- A field's undo is lost when you look at another input's tab. Escape in Rewrite drops what was typed
  without asking.
- Once the notice that your work couldn't be saved is dismissed, it doesn't come back. That happens with
  a script of over about 5 MB.
- The list's CSV has no byte-order mark, so Excel may garble its curly quotes.

## The code

In site/src, rules/ has the pipeline as plain functions, drawing/ turns boxes into pixels, and views/
has the page. workspace.stet holds the state. In rules/, notation.stet, transcript.stet and
promises.stet are only for the proofs. They repeat some of the reader and the writer on purpose, so
keep them apart.

The page uses Stet's look, panes, code_view, data_table, uploads, icons, tabs, menus, dialog and
toasts. It leaves out these parts:

- diff_view, since refitting changes nearly every line. **As pasted** compares the boxes instead.
- code_view's field in the Rewrite dialog, where the text should wrap.
- undo, since it keeps a whole copy at each step, and a script can be megabytes. The fields have the
  browser's own, which history.stet checks and corrects. Replacing your own text or box asks first.
- shortcuts and tooltips, since there are few commands, and they're labeled.
