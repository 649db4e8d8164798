# Notes
README.md explains the terms, and SPEC.md is the owner's brief. "You" are the program's user.

## Open questions
None.

## Rules that must always hold
1. Whatever is done to the sheets, no leaf is lost or repeated, even when a strip changes
   gatherings, and the two pages of each leaf stay back to back.
2. Unfolding gives back exactly the sheet that was folded.
3. You're offered a mistake only if it gives a stretch's pages, in your order and the same way up.
   The stretch has to lack nothing, so a missing leaf is never explained away as misfolding.
4. If one of the mistakes that the program knows gives a stretch's pages, you're told of it once,
   unless they're in order or just as the layout makes them.
5. An explanation tells you all that the binder did otherwise than intended, and nothing else.
6. Leaves that are shown as joined were neighbours on the sheet, and meet in the spine. A joined
   leaf is never shown as single.
7. A complete stretch is never called incomplete, and the leaves named as missing are just the
   absent ones.
8. Nothing in your copy is passed over or counted twice. Each page that you list is judged in
   exactly one stretch. Each gathering is either in exactly one fault, or is complete, in order and
   in its place, and one that's like that and a stretch by itself is never blamed.
9. Your list is judged just as you typed it, apart from the pages that its dots add. They never
   repeat a page, and never move, turn or drop one of yours.
10. A layout that you typed is lost only when you press `w`.

## Other rules
### The sheet, the folds and the layout
- A sheet goes into one gathering, and has one strip at most, which belongs in the middle of its
  sheet. For half-sheet work, you describe the half as the sheet.
- All the gatherings being checked have the same format, folds and pattern of pages.
- Each piece is folded down to one leaf, and its last fold is the spine. A flap is at most half of
  the paper. A leaf on a narrower flap may end up joined to nothing, and is shown as single.
- If a changed fold leaves another size of packet, the folds after it become the usual ones.
- Changing the sheet's size or its cut resets the folds and the layout. Changing the number of
  sheets resets the layout. While a layout is typed, or has a head turned, those changes are refused
  and you're told to press `w` first, unless they're outside the limits anyway.
- A number that's refused changes nothing, and the cursor stays where it was typed.
- A page that's typed into the layout trades places with the one that was there.
- A layout is faulty if the intended folds don't bring it into order. The status line then says what
  it gives, in place of the verdict.
- Sheet and Layout show first the side that's laid up. A cut strip keeps its sheet's formes.

### The list and its dots
- A comma separates pages as a space does, so page 1001 is typed without one.
- For an unnumbered, roman or misprinted page, you type the number that it should have. There's no
  wildcard.
- Dots may come anywhere in the list, and any number of times. Each set stands for one run of the
  pages being checked, upright and rising, which then count as listed.
- First, from left to right: dots between a lower and a higher page take just that run, if no page
  between those two is typed or already taken. The list's start and end count as lying just outside
  the book.
- Then, from left to right: any other dots take the unbroken run of untyped, untaken pages that ends
  just below the lowest page typed after them, or else at the last page. It may be empty.
- Such a run, empty or not, may fail to join the page typed on one side of it. The list is then
  refused if the run's end on that side falls inside a gathering, or if a page of the book numbered
  next to that typed page is neither typed nor taken by any dots. The refusal names the first such
  typed page in the list, and there's no verdict.
- A page from outside the gatherings being checked plays no part in those rules. Dots with no page
  of the book between them act as one, at the first.

### Stretches
- The copy divides into stretches after a gathering whenever all the listed pages of that gathering
  and earlier ones come before all those of later ones, but not between two that are wholly missing.
- A page from outside the gatherings being checked plays no part in the dividing. It goes with the
  page listed just before it, or with the first stretch if it's listed first.
- A whole copy that's just as a faulty layout makes it isn't divided, and so is one fault.
- Each stretch is judged as though it were the whole copy, but its gatherings keep their numbers.
- A stretch that's just as a faulty layout makes it is put down to the layout.
- Repeated pages, pages from elsewhere and pages that aren't backed as printed are reported, and no
  mistake is offered for such a stretch. A spare page doesn't make the rest count as jumbled.

### Mistakes
- Two folds in a row are tried in each other's order only if they differ, and both still fit.
- The same slip in two gatherings is two mistakes.
- A folded piece is meant to go in with most of its heads up, or in a tie with the lower page in
  front. "The other way up" is the opposite of that, with its spine still in the spine.
- The halves of a gathering that's inside out are the leaves before and after its middle fold, even
  if a narrow flap has made them unequal.
- A strip that's in the wrong gathering is tried only in the very middle of one that's being
  checked. It's folded as intended and the right way up, and the rest is nested as intended.

### Findings and Steps
- With several faults, the headline counts them, and every gathering of their stretches.
- Findings lists the faults in the order of their gatherings, and names each one's gatherings and
  pages unless just one gathering is being checked. It says how many others are in order.
- A wholly missing gathering, or a run of them, is told in one sentence and not leaf by leaf.
- A list of skipped, repeated or outside pages is told 16 runs at a time, to fit on the screen.
- You're told where to look for a missing leaf's stub only if the rest of its stretch is as
  intended. Otherwise you're told what its join was meant to be, since a misfolding can change that.
- The joins are those of the chosen fault's gatherings, after the chosen mistake or else as
  intended. A change to your list or to the plan puts the choice back on the first fault.
- A mistake's steps cover only its own stretch if there are several faults or the layout is faulty,
  and otherwise the whole book. On a fault with no mistake, Enter opens the whole book's intended
  work at that fault's first gathering. `m` goes round the mistakes of every fault.
