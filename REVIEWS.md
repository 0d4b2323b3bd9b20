# Reviews

## 2027-01-09, at b55390d

All on the released page, in Chromium. Examples use the sample's tables and main box unless they say
otherwise, and a slash with spaces around it stands for the end of a line.

**Tried, with nothing found.** 24,000 generated messages in six kinds of box, with and without `keep`
and `max`. A separate checker compared the downloads' words, codes, colors, kept breaks and list, and
the count of fitting boxes, and a second fit changed nothing. Also files in other encodings and line
endings, sizes out of range, two tabs, repeated rewrites, typing in a long script, Play, and a width of
360 px. 20,000 messages open in 3 s. A script of 5.7 MB is fitted, and the page says that it can't be
saved.

### Bugs

Both are small. Neither loses text, or marks a box in Previews as fitting when it doesn't.

1. **A line that can't be measured is listed as too wide, by a made-up number of pixels.**
   - Input: the placeholders are `hero: Ren`, and the script is
     `@a / Stay? / > Yes, and a room for {hero} as well / > No`.
   - Right: "Can't measure", with no figure. README.md says so of every message with a placeholder
     while a row has no `=`. With `hero = Ren`, the same text fits in 150 of 160 px.
   - Seen: the caption says "Can't measure", but the list and its CSV say "Doesn't fit", and that the
     choice "is 10 px too wide". The bad row is named after that.
   - Kept lines and missing letters do it too. Under `sign = 120 x 4, keep for @sign_*`,
     `@sign_1 / Aquí vivía la tía Lucía Díaz` "is 23 px too wide. Shorten it, or add a break." With the
     width `í 2`, it fits in 113 of 120 px. So a translator is asked to cut text that fits.
2. **Rewrite can show one message, and save it as part of another.**
   - Input: `@a Marta / Hello there, and welcome. / @b Pip / Bye.`, with no blank line. In b's Rewrite,
     select all, which takes in the heading, type `Bye now.` and save.
   - Right: a message of its own, since that's what the dialog drew and approved, or else a warning.
   - Seen: the dialog shows a box with just "Bye now." and says "It fits, with nothing left to mend."
     The fitted script is then `@a Marta / Hello there, and welcome. Bye now.`, and nothing is listed.

### For the owner to decide

README.md or Notation gives most of these, but each could hurt. The first three are under
`sign = 120 x 4, keep for @sign_* | @song_*`.

1. **Should a kept `[box]` above choices ever be dropped without a word?** The ticket says that a box
   ends at each one. `@sign_1 / The ferry is closed... / [box] / Ring the bell? / > Yes / > No` becomes
   one box that fits, and isn't listed. So it does with `Ferry closed` or `Go to Gate B.` there. Songs
   and riddles fare worse. Two verses of two lines that end in `♪`, each with a `[box]` under it, and
   then `Sing it again? / > Yes / > No`, become one box of 7 lines. The advice is "Cut some lines or
   choices", and mentions neither the dropped breaks nor `[page]`, with which all three boxes fit.
2. **Should a blank line between verses be warned of?** In
   `@song_1 / Row the boat / to the sea / (a blank line) / Row it home / for tea`, the second verse is a
   new message with no id. It's poured into one line of the main box, fits, and isn't listed.
3. **Should a code cross a kept `[box]`?**
   `@sign_1 / Boom. / [sound boom] / [box] / Quiet. / [box] / [wait 60]Then rain.` gives
   `Boom. / [box] / [sound boom]Quiet.[wait 60] / [box] / Then rain.`, so the sound comes a box late and
   the wait a box early. Two `[page]`s in a row also leave an empty box. Neither is listed.
4. **Should a doubtful row stop boxes from being marked as fitting?** With each of these,
   `Welcome back to the inn, {hero}!` or the same with a name is one line that "fits", but can spill:
   - `hero = Ren | up to 6 of uppercase`, or `hero = Ren / heor = up to 6 of A-Z`. No mistake is shown.
   - `portrait = 120 x 3 for Marta | Pip // faces`, which leaves Pip in the main box. The warning is
     only inside the Boxes tab, which gets no badge.
   - The widths `MWmw 6 / MWmw 8px`, with the name MMMMMM. The bad row is reported, but 6 is used.
5. **Should other engines' codes be listed?** `[hero]` takes no room, and `[color=red]…[/color]` isn't
   closed or reopened where it crosses boxes. Such boxes fit, and aren't listed.
6. **A question can still be parted from its choices, unlisted.**
   `Will you deliver this to Smith & Co. Traders in the city? / > Yes / > No` leaves "Traders in the
   city?" above them. `Will you stay? / (a blank line) / It's cheap. / > Yes / > No` is two messages.
7. **Is the browser's undo enough?** Paste over the script, look at Letter widths and come back, and
   Ctrl+Z no longer brings the script back. Nor does it undo a saved rewrite. Escape in Rewrite drops
   what was typed without asking.
8. **Will the list be opened in Excel?** rewrites.csv has curly quotes in most advice, and no byte-order
   mark. `stet doc csv.Writer.for_people` says that Excel then garbles them. I had no Excel to try.
