# Reviews

## 2027-01-08, after the ticket on dots
**No bug found.** But the dots can mislead her in three ways, which are below for the owner to
decide. Each follows the rules in NOTES.md, and each was seen in the built program.

### What was tried
- On a terminal: dots around misfolded, moved, exchanged and incomplete gatherings, and the steps
  for a duodecimo's loose or stray strip.
- Odd lists: pasted line breaks and tabs, dashes, wide digits, stray dots, repeated and outside
  pages, and 8,192 and 8,193 pages. Also editing the middle of a long list, and shrinking a plan.
- Books of 2,048 leaves: in one gathering, reversed, wrongly backed, with a typed layout, and with
  1,024 faults. None was slow.
- 60 runs of 900 random keys, on odd sheets and folds, while the terminal was resized. None
  panicked or hung.
- In a test that isn't committed: each usual format, with each mistake in its second gathering and
  each of that gathering's leaves taken out. That's 2,830 copies, typed with dots on either side.

### For the owner to decide, worst first
**1. Dots can supply a missing leaf, which is then put down to a binder's mistake.** This happens
even though she types the page on each side of the gap, as README.md told her to.
- Input: folio in fours, 3 gatherings. Gathering 2's outer sheet was folded backwards, and has lost
  leaf 9/10. She types `... 15-16 11-14 17 ...`.
- Right for that copy: "1 leaf is missing", as `1-8 15-16 11-14 17-24` gives. SPEC.md says that
  missing leaves are never explained away as misfolding.
- The program: "One mistake would explain this copy", that sheet 2 wasn't nested, and it shows leaf
  9/10 as joined to 15/16. Nothing says that the dots ran into the faulty gathering.
- Dots after the gathering do it too: `... 8 11-14 9-10 ...`, which lacks leaf 15/16.
- Of the 2,830 copies, 377 had their leaf supplied. 20 of those, all folios in fours or sixes, were
  offered a mistake. The rest were called complete too: the octavo `... 41-48 35-40 ...`, which
  lacks leaf 33/34, gets "No single mistake explains this copy."
- It isn't counted as a bug, since the ticket reads these lists the same way, and a complete copy
  could be typed so. All 2,830 came out right once she typed the whole gathering, with the page
  before it and the page after.
- **Should she be warned when dots stand for part of a faulty gathering?**

**2. Dots that follow a gathering that was bound early lose leaves that are there.** This is the
open question in NOTES.md, and it costs more than the examples there suggest.
- Input: octavo, 20 gatherings, with gathering 7 bound before 2: `... 16 97-112 17 ...`.
- Right by the ticket: `1-16 97-112 17-96 113-320`, which one mistake explains.
- The program: "39 leaves are missing, which no misfolding explains." Likewise
  `... 16 33-48 17 ...` has 7 missing, and one misplaced leaf, `... 16 101-102 17 ...`, has 41.
- **Does the departure from the ticket stand?** It doesn't prevent 1.

**3. Dots between two pages stand for nothing if a lower page is typed later.** So they can't be
used ahead of a gathering that was bound late, though the legend says "anywhere in the list".
- Input: octavo, 20 gatherings, with 2 and 7 exchanged: `... 16 97-112 33 ... 96 17-32 113 ...`.
- Right for that copy: one mistake, as she gets with `33-96` in place of `33 ... 96`.
- The program: "30 leaves are missing", with no word that those dots were passed over. With
  gathering 2 bound last, `... 16 33 ... 320 17-32` has 142 missing.
- The ticket's own rule stops those dots. **Should `33 ... 96` mean `33-96`, or else bring a
  warning?**

A small thing: the Copy screen says "Ctrl-U clear", but that clears only what's before the cursor.
