# Reviews

## 2027-01-08, after the ticket on dots
**No bug found.** But the dots can mislead her in three ways, which are below for the owner to
decide. Each follows the rules in NOTES.md, and each was seen in the built program.

### What was tried
- On a terminal: dots around misfolded, moved, exchanged and incomplete gatherings, and the steps
  for a duodecimo's loose or stray strip.
- Odd lists: pasted line breaks and tabs, dashes, wide digits, stray dots, repeated and outside
  pages, and 8,192 and 8,193 pages. Also editing the middle of a long list, and shrinking a plan.
- Books of 2,048 leaves: in one gathering, reversed, wrongly backed, with a typed layout, and with
  1,024 faults. None was slow.
- 60 runs of 900 random keys, on odd sheets and folds, while the terminal was resized. None
  panicked or hung.
- In a test that isn't committed: each usual format, with each mistake in its second gathering and
  each of that gathering's leaves taken out. That's 2,830 copies, typed with dots on either side.

### For the owner to decide, worst first
**1. Dots can supply a missing leaf, which is then put down to a binder's mistake.** This happens
even though she types the page on each side of the gap, as README.md told her to.
- Input: folio in fours, 3 gatherings. Gathering 2's outer sheet was folded backwards, and has lost
  leaf 9/10. She types `... 15-16 11-14 17 ...`.
- Right for that copy: "1 leaf is missing", as `1-8 15-16 11-14 17-24` gives. SPEC.md says that
  missing leaves are never explained away as misfolding.
- The program: "One mistake would explain this copy", that sheet 2 wasn't nested, and it shows leaf
  9/10 as joined to 15/16. Nothing says that the dots ran into the faulty gathering.
- Dots after the gathering do it too: `... 8 11-14 9-10 ...`, which lacks leaf 15/16.
- Of the 2,830 copies, 377 had their leaf supplied. 20 of those, all folios in fours or sixes, were
  offered a mistake. The rest were called complete too: the octavo `... 41-48 35-40 ...`, which
  lacks leaf 33/34, gets "No single mistake explains this copy."
- It isn't counted as a bug, since the ticket reads these lists the same way, and a complete copy
  could be typed so. All 2,830 came out right once she typed the whole gathering, with the page
  before it and the page after.
- **Should she be warned when dots stand for part of a faulty gathering?**

**2. Dots that follow a gathering that was bound early lose leaves that are there.** This is the
open question in NOTES.md, and it costs more than the examples there suggest.
- Input: octavo, 20 gatherings, with gathering 7 bound before 2: `... 16 97-112 17 ...`.
- Right by the ticket: `1-16 97-112 17-96 113-320`, which one mistake explains.
- The program: "39 leaves are missing, which no misfolding explains." Likewise
  `... 16 33-48 17 ...` has 7 missing, and one misplaced leaf, `... 16 101-102 17 ...`, has 41.
- **Does the departure from the ticket stand?** It doesn't prevent 1.

**3. Dots between two pages stand for nothing if a lower page is typed later.** So they can't be
used ahead of a gathering that was bound late, though the legend says "anywhere in the list".
- Input: octavo, 20 gatherings, with 2 and 7 exchanged: `... 16 97-112 33 ... 96 17-32 113 ...`.
- Right for that copy: one mistake, as she gets with `33-96` in place of `33 ... 96`.
- The program: "30 leaves are missing", with no word that those dots were passed over. With
  gathering 2 bound last, `... 16 33 ... 320 17-32` has 142 missing.
- The ticket's own rule stops those dots. **Should `33 ... 96` mean `33-96`, or else bring a
  warning?**

A small thing: the Copy screen says "Ctrl-U clear", but that clears only what's before the cursor.

## 2027-01-08, a second look, away from the dots
**One small bug,** in the names of the formes. No wrong mistake, join or missing leaf was found.

### What was tried
All of it was on the built program, on a terminal.
- Doing what the Steps screen says, with a separate model of paper that isn't committed. That took
  in 361 random plans, with narrow flaps, cuts, nested sheets and other first pages. Each step's
  faces and layers agreed with the model, and so did the pages and joins at the end.
- 889 copies of those plans, each with one fold, cut or laying changed. All were explained, and the
  steps of all 1,600 explanations gave the copy's pages.
- 40 random layouts typed in, with turned heads. Each was shown as typed, and folded as in the model.
- A repeated or foreign gathering in place of a missing one, half-typed leaves beside dots, and
  several faults with four-digit pages at 80 by 24.
- Clearing and undoing, a hang-up, SIGTERM and no terminal. A list of 4,096 single pages, sent as
  keys and not as a paste, took about 2 ms a key.

### Bug: the inner and outer formes have each other's names if the first fold goes behind
- Input: the usual octavo. Press Tab and Space, so that fold 1 is "the right half behind the left",
  and Tab again for the Layout screen.
- Right: pages 1, 4, 5, 8, 9, 12, 13 and 16 are the outer forme. That's what the term means: the
  side of the sheet that has its first page. The way that it's folded doesn't change that.
- The program: those pages are headed "Inner forme", and 2, 3, 6, 7, 10, 11, 14 and 15 are headed
  "Outer forme". Steps says "Lay the sheet with its inner forme up", over a picture with page 1 up.
- If she goes by those words, with the true inner forme up, the intended folds give
  `3-4 1-2 7-8 5-6 11-12 9-10 15-16 13-14`. If she goes by the picture, all is well.
- It happens from each of the four edges. A folio shows it too, with 4 and 1 as its "Inner forme",
  and a test in src/plan.tests expects that.

### For the owner to decide, worst first
Each follows NOTES.md. The three questions above are still open.

**4. With a typed layout that's out of order, a sound gathering can be blamed.**
- Input: octavo, 2 gatherings, of which the printer misimposed just the first. On Layout she types
  `15 2 3 14 10 7 6 11 13 4 1 16 12 5 8 9`, with Enter after each, and on Copy `9-16 1-8 ...`.
- Right for that copy: gathering 1 is as it was laid out, and gathering 2 is sound.
- The program: "Any one of 2 mistakes would explain this copy", both "In gathering 2 (pages 17-32)",
  whose pages are in order. Findings doesn't say that gathering 1's jumble comes from the layout,
  though the status line tells what the layout gives.
- That follows from every gathering having the same pattern. **Should a mistake be offered for a
  gathering that's in order?**

**5. One arrow key throws away a typed layout, with no warning and no way back.**
- Input: type a layout, go back to Sheet, where the cursor starts on Format, and press → and then ←.
- The program: it's an octavo again, but with the usual layout. **Should it ask first, or keep what
  she typed?**

Small things: a number that's pasted on the Sheet screen is ignored without a word. A shortened run,
such as `169-76` for 169-176, is read as 94 pages running backwards.
