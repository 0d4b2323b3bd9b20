# Dialogue Box Fitter

This web page pours translated game dialogue into a game's small text boxes. It removes the old breaks,
measures each word with its placeholders at their widest, ends boxes where a reader would pause, and
chooses new lines. It has no server, and your work is kept in your browser.

To start it, run `stet run --watch` with Node 22.15 or later, and open http://127.0.0.1:8080. It's written
in Stet, whose pages are experimental, and has only been tried in Chromium.

## Fitting a script

The page opens on a sample. Leave its main box at 160 px, 3 lines and a choice indent of 8, and paste each
text below over all that's in its tab. In **Script**, paste the dialogue.

```
@inn_01 Marta
Welcome to the <gold>Sleeping
Heron</gold>, {hero}! A bed is ten
crowns. Will you stay?
> Yes
> No

@chest_01
You found a rusty key in the old chest!
```

In **Letter widths**, give each letter's pixels.

```
space 3
il.,! 2
abcdefghjkmnopqrstuvwxyz? 5
ABCDEFGHIJKLNOPQRSTUVXYZ 6
MW 8
```

In **Placeholders**, give the values that `{hero}` may have.

```
hero = Ren | up to 6 of A-Z a-z
```

In **Boxes**, give any kinds of box besides the main one.

```
popup = 140 x 1, max 1 for @chest_*
```

**Previews** now draws every box, in the page's own pixel font, spaced by your widths. There, **As pasted**
shows the old breaks, and **Play** types the boxes out as the game would. **Fitted script** has the result.

```
@inn_01 Marta
Welcome to the <gold>Sleeping Heron</gold>,
{hero}!
[box]
A bed is ten crowns. Will you stay?
> Yes
> No

@chest_01
You found a rusty key
[box]
in the old chest!
```

**Needs a rewrite** lists the messages that a person should look at, though a few may need no change (see
[Known limits](#known-limits)). **Download the list** gives it as CSV.

```
Line,Message,Speaker,Problem,What to do,Box
8,chest_01,,Doesn't fit,"It needs 2 boxes, and popup allows 1. Shorten it, or remove any [page] that it can do without. A box has to end mid-clause, between “key” and “in”. Shorten the sentence, or give it a pause.",popup
```

Press **Rewrite** on that row, and type `You found a rusty key!`, which is fitted as you type. Press **Save
to the script**, and then **Download the fitted script**.

## The notation and the rules

**Notation**, at the top of the page, has a short form of this.

### Messages and breaks

- A heading such as `@inn_01 Marta` gives an id and a speaker. A message ends at a blank line or at the
  next heading.
- A `//` line is a comment. A message's comments are moved above it, including those before the blank
  line under it. Any other goes with the next message, or stays at the end.
- `\<`, `\[`, `\{`, `\\`, `\@`, `\>` and `\/` are the signs themselves. The fitter writes the last three
  where dialogue would begin a line with `@`, `>` or `//`, so the game has to know them.
- Line ends, `[br]`, `\n` and `[box]` are old breaks. They're removed, unless you
  [keep them](#keeping-your-own-breaks). One that becomes a space after a hyphen is listed.
- A `[page]` ends its box and is never dropped, so two in a row leave an empty box.
- Lines break only at spaces, and a run of spaces, tabs or form feeds becomes one.
- Boxes end at the pauses of English. A single capital and a full stop, after a word that ends in a digit
  or a placeholder, is a price. So `50 G.` ends as `50 gold.` would, whatever colors or codes are there.

### Colors and codes

- A color is written as `<gold>…</gold>`.
- Anything in square brackets but a break is a control code, even `[color=gold]`. It takes no room, so
  make a placeholder of one that draws something.
- A lone code joins the next word, but a wait or the end of a color joins the one before.
- A code that doesn't end on its own line is half-written. It's listed as "Broken code", and its halves
  are fitted as words. A stray backslash is kept a space away from a code after it.
- `\n`, then any letters (A-Z, a-z), then digits in square brackets, as in `\n[1]` or `\ni[3]`, is a
  game's name code. It's kept whole, can begin a sentence, and counts as half-written. The advice is to
  make a placeholder of it.
- Every box repeats the open colors, so thousands would crash the browser. A message with over 100 open
  at once is left as it was pasted, has no preview, and is listed as "Broken code".

### Questions and choices

- A `>` line is a choice. Blank lines never part it from the question or choice above, even with lines of
  only codes between.
- The lines under a choice are joined to it, up to a blank line, a `>` or an `@`, and their old breaks are
  removed. A `[page]` there is listed. Words under the last choice are listed as "Reads badly", in case
  they were meant as a new message.
- The question is the last sentence with a question mark, and all that follows it, or else the last
  sentence. It never reaches back past a `[page]`. The marks in `???'s` don't count, and two questions in
  a row aren't tied together.
- A sentence's end is a guess after a lone capital or an ellipsis, so advice quotes the first three words
  of what was taken for the question.
- One or two words above the choices, after any `[box]`, are listed as "Reads badly", even if they're the
  whole question. A `[page]` there accepts the break. A word is whatever shows between spaces, so a
  placeholder or a lone dash counts, and a code or a color doesn't.

### Widths and placeholders

- A letter that's given two widths gets the greater, and there's no kerning.
- A placeholder has listed values, as in `item = Potion | Ether`, or typed ones, as `hero` has above. It's
  measured at the widest, which is shown under the table.

### Kinds of box

    portrait = 120 x 3 for Marta | Elder Osk
    sign = 120 x 4, indent 4, max 2, keep for @sign_*

- A row has any name, even "main", then a width and lines, and then perhaps a choice indent, a `max` of 1
  to 99 boxes a message, and `keep`, in that order.
- A pattern after `for` matches a whole speaker or, after `@`, a whole id. Case matters, and a missing
  speaker or id matches nothing. `*` stands for zero or more characters, and no other sign is special.
- The first row that matches takes the message. Any other gets the main box, which has no `max` or `keep`.
  The list and Rewrite name each message's box.
- Under the table, each row counts the messages that are laid out in its box. A pattern gets a warning if
  it matches no message, not even one that an earlier row takes.
- Every box counts toward a `max`, even one that a `[page]` ends. If the usual split is over it, the split
  within it that has the fewest mid-clause ends is used. If there's none, the message gets the fewest
  boxes, and then the fewest mid-clause ends.
- Boxes past the limit are written out, but aren't marked as fitting, even in As pasted. A limit never
  overfills a box, drops a `[page]`, parts a question or cuts text.

### Keeping your own breaks

Under `keep`, a line ends at each of your line breaks, and a box at each `[box]` or `[page]`. Previews and
Rewrite say "breaks kept". A kept `[box]` counts as a pause, and is captioned "kept break".

- No break is added, and none is taken out to meet a limit. A line that's too wide or a box that's too
  tall stays so, and is listed as "Doesn't fit".
- Several breaks in a row count as the strongest, and old ones make no empty line or box. A lone code
  crosses a kept break to join its word.
- A `[box]` inside a question ends only its line, and is listed as "Reads badly". One just above the
  choices is removed, unlisted. Text above a `[box]` that doesn't end a sentence is taken for part of the
  question, so write a `[page]` there.
- An old break only counts as removed if it's at either end of the message or in a choice, only set a lone
  code apart, or is a `[box]` inside a question. Only those in a choice are checked for a hyphen.

### Bad rows

A table's row is reported if it can't be read, or would be misread.

- In the widths, that includes a second number, as in `A,6,1`.
- In the placeholders, it includes `A–Z`, `A - Z`, `A to Z` and `any letter`. A bad row with a name and an
  `=` spoils only that name. One that lacks either could be for any, so every message with a placeholder
  is listed as "Can't measure", with the first such row's line.
- In the boxes, it includes `@` alone, and a `, max 1`, `, indent 4` or `, keep` after a pattern. A bad row
  could be for any message that no row above it takes. That message is laid out as if the row weren't
  there, and no box of it is marked as fitting, even in As pasted. It's listed with the first bad row's
  line, even if it has no boxes.

### Labels

A listed message gets advice for every problem, and the worst label among "Doesn't fit", "Can't measure",
"Broken code" and "Reads badly". But one that a bad row of the boxes could be for is listed as "Can't
measure", unless it's over its limit.

### Rewriting, undoing and copying

- A rewritten message keeps its heading unless the text begins with one, comments and blank lines aside.
  The dialog says so, and measures it in that heading's box. A comment at the very end may go with the
  next message.
- A rewrite can't be saved if it would join a neighbor, and the dialog says why. That happens to choices
  with no words or heading above them, and to a bare last heading above a message that has none.
- Undo and redo take back your own typing and pasting. They stop at a saved rewrite, an opened file,
  Clear, the sample or another tab's edit. Replacing your own text or box asks first, unless it's empty.
- A selection of over about 10,000 lines isn't copied, and the page says to use **Copy** or the download.
  Ctrl+A selects the whole page, and reaches that limit sooner.

## What is proved, and what is only tested

These are proved for every script, from its text to the fitted one. They take the three tables as they
were read, and take it that colors and `[codes]` need no room. The proofs are about runs that finish,
and don't rule out a panic.

- **Every message reaches the fitted script, in order.** One with over 100 open colors gets no boxes, is
  listed, and is written with its lines and choices as they were read. Every other keeps the rules below.
- **Each message gets the size, limit and `keep` of the first row that matches it,** or else the main
  box, which keeps no breaks. Whether a pattern matches is only tested.
- **A box that's marked as fitting holds its text.** It has no more lines than are allowed, every letter
  has a width, and no line is too wide, for any values that the placeholders may have. It's written with
  just the letters and spaces that were measured. Choosing breaks so that boxes do fit is only tested.
- **A box that holds its text is marked as fitting,** unless it's past the limit or a bad row of the boxes
  could be for it. The other exceptions are a half-written code, a placeholder with no values, any
  placeholder while their table has a nameless row, and a `[page]` in a box with choices.
- **A box that isn't marked as fitting puts its message on the list of rewrites,** and never as "Reads
  badly". A message with more boxes than its limit is listed as "Doesn't fit", and no box past the limit
  is marked as fitting. Any other message that a bad row of the boxes could be for is listed as "Can't
  measure". The other labels, and all the advice, are only tested.
- **No word or control code is lost, split or reordered.** Only spaces and old breaks are dropped, and
  words are parted just where you parted them. A whole code is always read as that code. Each line of a
  box that fits reads back as the same text, and no line of dialogue is written so that it looks like a
  heading, a choice or a comment.
- **A color that crosses boxes is closed and reopened.** Each box begins in the colors that the unbroken
  message has there, and leaves none open. No other code is added. This is only for colors written as
  `<gold>…</gold>`.
- **A `[page]` ends its box,** after the colors are closed. One in a box with choices stays where it
  was, and that box is never marked as fitting.
- **Under `keep`, lines and boxes end just where you ended them.** Between two words of a message, the
  strongest break is kept, and none is added. But each choice is joined into one line, and no box ends
  inside a question or between it and its choices. If a `[box]` between two words above the choices
  doesn't end its box, the message is listed.
- **A question stays with its choices,** in the message's last box, even if that box then doesn't fit. It
  has the sentence with the last question mark, and all that follows it. If no question mark comes after
  the last `[page]`, or there's none, it has the last sentence. A blank line never leaves choices with no
  words above them, though a heading can. One or two words above the choices, after a `[box]`, are listed.

The last two are proved only for the question as it was guessed. It's proved to begin at the start of the
message, after a `[page]`, or after a word with `.`, `!`, `?` or `…` in it. Which of those is chosen is
only tested, and can be wrong either way.

**Saving a rewrite puts just its own messages in the old one's place,** and leaves every other message's
heading, lines and choices as they were. That's checked on every save, by reading the script again.
Keeping the heading, where comments go, that the dialog draws the text that it saves, and that no harmless
rewrite is refused are only tested.

The rest is only tested:

- Tests check that the three tables are read rightly, and nameless or bad rows found. Generated tables are
  checked against every value that their text allows, and patterns against a plain matcher.
- They check that a heading's id and speaker are read as written, that a blank line does end a message,
  and where comments go. It's proved that only a heading or a blank line can begin a message.
- They check which word a lone code joins, and so which line or box it lands in, which places count as
  pauses, and which old breaks count as removed or are listed for a hyphen.
- A separate player reads back the whole output for generated scripts and tables, and checks the words,
  colors, widths, choices and kept breaks. It has to read as the same messages, and a second fit has to
  change nothing, unless the halves of a code come together.
- On short generated messages, the chosen breaks are compared with every possible split. If any fits, or
  meets a limit, then the chosen one does, with the fewest boxes that end mid-clause.
- A message with no `keep` has to come out the same whatever its old breaks are, and whichever other rows
  say `keep`. Memory has to grow no faster than the script.
- Page tests check all that's shown, saved and downloaded, including the example above. In Chromium, they
  check that undo and redo only give a text that the field had, and that a selection is copied whole or
  not at all.

## Known limits

In these examples, a spaced slash stands for the end of a line.

A script can be misread with no warning:

- Dialogue such as `@#$%!` becomes a heading and is never measured, and `> You slept well.` becomes a
  choice of the message above. Write `\@` or `\>`.
- A reply or a second question under any choice but the last joins that choice, so
  `Stay? / > Yes / Good. / > No` offers "Yes Good."
- A blank line between verses, or between a question and a remark above its choices, begins a new message
  with no heading, and so no `keep`.
- Words in square brackets, such as `[Persuade]`, take no room, and can lose the space after them.
- `\name`, `\n<Ren>` and `\ni[x]` lose their `\n`.
- A question may be taken to begin too late, as after `Smith & Co.` or the initial in `{hero} J. Voss`.
  Its start is then left in the box before, unlisted if three words or more are above the choices.
- It may also begin too early, as at `The ferry is closed...`, which puts more in the last box. That's
  listed only if it removes a kept `[box]`, or the box then doesn't fit.

So can a table:

- `hero = 6` is read as the name "6". Write `hero = up to 6 of A-Z a-z`.
- Other words after `up to 6 of`, such as `uppercase`, are taken for their letters, and a row with a
  misspelled name protects nothing. So check the widest values.
- A bad row of the widths is reported, but an earlier one is still used, so `M 6 / M 8px` gives 6.
- A speaker that's nearly matched, as by `@b Marta // angry` or an unusual space, gets the main box. A
  pattern that matches nothing is only warned of inside the Boxes tab.

A message can be listed needlessly, or wrongly:

- The fitter can itself leave one or two words above the choices where the pasted breaks were fine, as in
  `Welcome. / [box] / A bed is ten crowns. Stay? / > Yes / > No`.
- A hyphen just before a `[page]` or a last lone code, as in `But I- / [page]`, is listed for a space that
  isn't there.
- A line that can't be measured may be listed as "Doesn't fit", since a letter with no width is taken to
  be 8 px.
- A lone code can take a line above choices, as in `[menu 1] / > A`, or an empty box after a `[page]`.
- The old break in `Hello\nthere[3]` is taken for a name code. The halves of `[wait / 5]` can land on one
  line, where a second fit reads them as a code.

The page has limits of its own:

- The totals leave out a message with over 100 open colors.
- As pasted doesn't count empty lines, so `One[br][br]Two` takes two.
- Above 400 px, the width's slider only goes down, so type the width.
- A field's undo is lost when you look at another input's tab. Escape in Rewrite drops what was typed
  without asking.
- A script of over about 5 MB can't be saved, and that notice doesn't come back once it's dismissed.
- The list's CSV has no byte-order mark, so Excel may garble its curly quotes.

## The code

`stet prove` proves the claims, `stet test` runs the tests, which need Chromium, and `stet release` writes
the site to site/dist.

In site/src, rules/ has the pipeline as plain functions, drawing/ turns boxes into pixels, and views/
has the page. workspace.stet holds the state.

To read the claims, start with those on `fit`, in [fitting.stet](site/src/rules/fitting.stet), and on
`fit_script` and `Report.script`, in [report.stet](site/src/rules/report.stet).
[promises.stet](site/src/rules/promises.stet) has those on the text that ships. That file, notation.stet
and transcript.stet are only for the proofs. They repeat some of the reader and the writer on purpose, so
keep them apart.

The page uses Stet's look, panes, code_view, data_table, uploads, icons, tabs, menus, dialog and
toasts. It leaves out these parts:

- diff_view, since refitting changes nearly every line. **As pasted** compares the boxes instead.
- code_view's field in the Rewrite dialog, where the text should wrap.
- undo, since it keeps a whole copy at each step, and a script can be megabytes. The fields have the
  browser's own, which [history.stet](site/src/history.stet) checks and corrects.
- shortcuts and tooltips, since there are few commands, and they're labeled.
