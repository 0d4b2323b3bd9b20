# Reviews

## 2027-01-09, at b55390d

All on the released page, in Chromium. Examples use the sample's tables and main box unless they say
otherwise, and a slash with spaces around it stands for the end of a line.

**Tried, with nothing found.** 24,000 generated messages in six kinds of box, with and without `keep`
and `max`. A separate checker compared the downloads' words, codes, colors, kept breaks and list, and
the count of fitting boxes, and a second fit changed nothing. Also files in other encodings and line
endings, sizes out of range, two tabs, repeated rewrites, typing in a long script, Play, and a width of
360 px. 20,000 messages open in 3 s. A script of 5.7 MB is fitted, and the page says that it can't be
saved.

### Bugs

Both are small. Neither loses text, or marks a box in Previews as fitting when it doesn't.

1. **A line that can't be measured is listed as too wide, by a made-up number of pixels.**
   - Input: the placeholders are `hero: Ren`, and the script is
     `@a / Stay? / > Yes, and a room for {hero} as well / > No`.
   - Right: "Can't measure", with no figure. README.md says so of every message with a placeholder
     while a row has no `=`. With `hero = Ren`, the same text fits in 150 of 160 px.
   - Seen: the caption says "Can't measure", but the list and its CSV say "Doesn't fit", and that the
     choice "is 10 px too wide". The bad row is named after that.
   - Kept lines and missing letters do it too. Under `sign = 120 x 4, keep for @sign_*`,
     `@sign_1 / Aquí vivía la tía Lucía Díaz` "is 23 px too wide. Shorten it, or add a break." With the
     width `í 2`, it fits in 113 of 120 px. So a translator is asked to cut text that fits.
2. **Rewrite can show one message, and save it as part of another.**
   - Input: `@a Marta / Hello there, and welcome. / @b Pip / Bye.`, with no blank line. In b's Rewrite,
     select all, which takes in the heading, type `Bye now.` and save.
   - Right: a message of its own, since that's what the dialog drew and approved, or else a warning.
   - Seen: the dialog shows a box with just "Bye now." and says "It fits, with nothing left to mend."
     The fitted script is then `@a Marta / Hello there, and welcome. Bye now.`, and nothing is listed.

### For the owner to decide

README.md or Notation gives most of these, but each could hurt. The first three are under
`sign = 120 x 4, keep for @sign_* | @song_*`.

1. **Should a kept `[box]` above choices ever be dropped without a word?** The ticket says that a box
   ends at each one. `@sign_1 / The ferry is closed... / [box] / Ring the bell? / > Yes / > No` becomes
   one box that fits, and isn't listed. So it does with `Ferry closed` or `Go to Gate B.` there. Songs
   and riddles fare worse. Two verses of two lines that end in `♪`, each with a `[box]` under it, and
   then `Sing it again? / > Yes / > No`, become one box of 7 lines. The advice is "Cut some lines or
   choices", and mentions neither the dropped breaks nor `[page]`, with which all three boxes fit.
2. **Should a blank line between verses be warned of?** In
   `@song_1 / Row the boat / to the sea / (a blank line) / Row it home / for tea`, the second verse is a
   new message with no id. It's poured into one line of the main box, fits, and isn't listed.
3. **Should a code cross a kept `[box]`?**
   `@sign_1 / Boom. / [sound boom] / [box] / Quiet. / [box] / [wait 60]Then rain.` gives
   `Boom. / [box] / [sound boom]Quiet.[wait 60] / [box] / Then rain.`, so the sound comes a box late and
   the wait a box early. Two `[page]`s in a row also leave an empty box. Neither is listed.
4. **Should a doubtful row stop boxes from being marked as fitting?** With each of these,
   `Welcome back to the inn, {hero}!` or the same with a name is one line that "fits", but can spill:
   - `hero = Ren | up to 6 of uppercase`, or `hero = Ren / heor = up to 6 of A-Z`. No mistake is shown.
   - `portrait = 120 x 3 for Marta | Pip // faces`, which leaves Pip in the main box. The warning is
     only inside the Boxes tab, which gets no badge.
   - The widths `MWmw 6 / MWmw 8px`, with the name MMMMMM. The bad row is reported, but 6 is used.
5. **Should other engines' codes be listed?** `[hero]` takes no room, and `[color=red]…[/color]` isn't
   closed or reopened where it crosses boxes. Such boxes fit, and aren't listed.
6. **A question can still be parted from its choices, unlisted.**
   `Will you deliver this to Smith & Co. Traders in the city? / > Yes / > No` leaves "Traders in the
   city?" above them. `Will you stay? / (a blank line) / It's cheap. / > Yes / > No` is two messages.
7. **Is the browser's undo enough?** Paste over the script, look at Letter widths and come back, and
   Ctrl+Z no longer brings the script back. Nor does it undo a saved rewrite. Escape in Rewrite drops
   what was typed without asking.
8. **Will the list be opened in Excel?** rewrites.csv has curly quotes in most advice, and no byte-order
   mark. `stet doc csv.Writer.for_people` says that Excel then garbles them. I had no Excel to try.

## 2027-01-09, a second look, at 8dd8684

The code is the same, so all of the above still stands. This review is also of the released page in
Chromium, and writes its examples in the same way. It looked at the page's controls, at copying, at
dialogue that resembles the notation, and at whether the list's advice is true.

**Tried, with nothing found.** The Copy button, opening a file again after it changed, scrolling to the
last of 20,000 previews, resizing the window during an edit, and boxes of 32 and 1,920 px. Also changing
the width in a second tab while the first has unsaved work, and shortening the script there during Play.
One message of 1.6 MB opens in 2 s. 20,000 messages open in under 9 s with 3,000 patterns, 1,500 items
or a name of any kanji. With that many messages, a key typed in a table takes 0.3 to 0.7 s.

### Bugs

The first loses text from a copy. The others are small.

1. **Selecting and copying a long fitted script leaves messages out.**
   - Input: 5,000 messages, from `@m1 / Line number 1.` to `@m5000 / Line number 5000.`, with blank
     lines between. In Fitted script, click before the first line, scroll to the end, Shift+click after
     the last line, and press Ctrl+C.
   - Right: all 14,999 lines, as the Copy button and the download give, or else a warning. README.md
     says that this is the result "to copy or download", and SPEC.md that no word is lost.
   - Seen: the copy begins and ends as it should, but has only 3,356 messages. After line 10,001, one
     line that says `[… +4931]` stands for the missing ones, so m3334 runs on into m4978's text. The page
     shows no warning. In this notation that line is a control code, so fitting the copy again says
     "Every box fits, and nothing needs a rewrite."
   - A script of 8,999 lines is copied whole, and one of 10,199 isn't. 2,000 messages like the sample's
     lose 515. `stet doc PAGE-PARTS` gives a limit of 10,000 rows for a copy.
2. **Above 400 px, the width's slider only goes down.**
   - Input: type 960 as the box width. Drag the slider's knob 10 px to the left, a pixel at a time, and
     then back to where it was.
   - Right: 960 again, since the pointer is back where it began.
   - Seen: 670 at the turn. The width goes on falling as the pointer moves right, and ends at 504, which
     is saved and used for the whole script. The left arrow key gives 959, and the right one then does
     nothing. The old width has to be remembered and typed again.
3. **A message is listed for a break that the fitter chose, and could have avoided.**
   - Input: `@a / Welcome. / [box] / A bed is ten crowns. Stay? / > Yes / > No`.
   - Right: not listed. README.md says that the list has "what no choice of breaks can mend". The breaks
     as pasted give two boxes that fit, split at a sentence's end, with six words above the choices.
   - Seen: `Welcome. A bed is ten crowns. / [box] / Stay? / > Yes / > No`, listed as "Reads badly": "The
     choices come up under just “Stay?”. Shorten what comes before, or put a [page] there…".
4. **A hyphen before a `[page]` is listed for a space that isn't there.**
   - Input: `@a / But I- / [page] / Never mind.`
   - Right: not listed, since it comes out just as it went in, and no break was removed.
   - Seen: "Reads badly": "An old break came after “I-”, and is now a space. Join the word up if it was
     split." It's the same for `@a / What the- / [sound crash]`, which gets no space either.

### For the owner to decide

README.md or Notation allows most of these, but each could hurt. None of 1 to 5 is listed as needing a
rewrite.

1. **Should dialogue that looks like a heading or a choice be warned of?**
   `@a Cid / You broke it, you / @#$%! Get out of my workshop, and never come back here again!` has one
   box, with "You broke it, you". The rest becomes a heading and is never measured, and the page says
   "Every box fits". Narration such as `> You slept well.` becomes a choice of the message above, even
   after a blank line. `\@` avoids the first, but neither Notation nor README.md gives `\@`, `\>` or
   `\/`. The fitter writes those itself at the start of a line, so the game has to know them too.
2. **Should `\n` be cut out of a longer code?** `You got \ni[3], \name[1]!` comes out as
   `You got i[3], ame[1]!`, and fits. Only `\n[1]` is protected, though `\i[3]` is kept and listed.
3. **Should words under a choice be listed only if it's the last one?** A reply, as in
   `Stay? / > Yes / Good. / > No`, gives the choice "Yes Good." In a box of 5 lines,
   `Stay? / > Yes / > No / [box] / Soup too? / > Please / > No thanks` becomes one question with four
   choices, of which one is "No Soup too?". So the second question is lost as a question.
4. **Should a speaker who's nearly matched be warned of?** Under `portrait = 100 x 3 for Marta`, the
   heading `@b Marta // angry` gets the main box, where a line of 140 px fits. So does `@b Marta` with a
   Japanese or no-break space in the middle or at the end, which is hard to see. The Boxes tab has no
   reason to warn, so long as one other message matches.
5. **Do the games show words in square brackets?** `> [Persuade] Give it to me for free, please` fits in
   137 of 160 px, and loses the space after the `]`. If the tag is drawn, the choice needs 187 px.
6. **Should "couldn't be saved" come back after it's dismissed?** Open a script of 5.6 MB, dismiss that
   notice, and save two rewrites. Nothing on the page says that they aren't kept. A reload doesn't ask,
   and brings back the script from before the file was opened.
7. **Should a code by itself take a line or a box?** `@a / [menu 1] / > A / > B / > C` needs 4 lines,
   with the advice "Offer fewer choices", but fits without the code. `<gold>Farewell. / [page] / </gold>`
   gets a second, empty box, and in the sample's popup such a box is over the limit.
8. **Should As pasted count empty lines?** It draws `One[br][br]Two[br][br]Three` as three lines that
   fit, where a game would need five.
