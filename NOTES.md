# Notes

## Open questions
None.

## Rules that must always hold
1. The two pages of a leaf stay back to back, whatever is done to the sheet.
2. Unfolding gives me back exactly the sheet that I folded.
3. I'm offered a mistake only for a stretch that lacks nothing, and only if it gives that stretch's
   pages, in my order and the same way up.
4. A missing leaf is never explained away as misfolding.
5. If one of the mistakes that the program knows gives a stretch's pages, I'm told of it once,
   unless they're in order or just as the layout makes them.
6. Leaves that I'm told are joined were neighbours on the sheet, and meet in the spine. A joined
   leaf is never shown as single.
7. No mistake loses a leaf or repeats one, even when a strip changes gatherings.
8. A complete stretch is never called incomplete, and the leaves named as missing are just the
   absent ones.
9. An explanation tells me all that the binder did otherwise than intended, and nothing else was
   done differently.
10. Nothing in my copy is passed over or counted twice. Each gathering is either in exactly one
    fault, or is complete, in order and in its place. Each page that I list is judged in exactly one
    stretch.
11. A list with no dots is judged just as I typed it.
12. The dots never repeat a page, and never move, turn or drop one that I typed.
13. A gathering that's complete, in order and a stretch by itself is never blamed.
14. A layout that I typed is lost only when I press `w`.

## Other rules
- A sheet has up to 16 leaves each way, a gathering up to 16 sheets, and the part being checked up
  to 2,048 leaves. Pages run from 1 to 99,999, and up to 8,192 can be typed, not counting those that
  dots stand for.
- A comma separates pages as a space does, so page 1001 is typed without one.
- For an unnumbered, roman or misprinted page, she types the number that it should have. There's no
  wildcard.
- Dots are `...` or `…` as a word by itself, anywhere in the list and any number of times. They
  stand for one run of the pages being checked, upright and rising.
- First, from left to right: dots between a lower and a higher page take just that run, if no page
  between those two is typed or already taken. The list's start and end count as lying just outside
  the book.
- Then, from left to right: any other dots take the unbroken run of untyped, untaken pages that ends
  just below the lowest page typed after them, or else at the last page. It may be empty.
- Such a run, empty or not, may fail to join the page typed on one side of it. The list is then
  refused if the run's end on that side falls inside a gathering, or if a page of the book numbered
  next to that typed page is neither typed nor taken by any dots. The refusal names the first such
  typed page in the list, and there's no verdict.
- A page from outside the gatherings being checked plays no part in those rules. Dots with no page
  of the book between them act as one, at the first.
- The list stays as she typed it, and its dots follow the plan. In the other rules, the pages that
  they stand for count as listed.
- A sheet makes one gathering, and has one strip at most, which belongs in the middle of its sheet.
  For half-sheet work, she describes the half as the sheet.
- All the gatherings being checked have the same format, folds and pattern of pages.
- Each piece is folded down to one leaf, and its last fold is the spine. A flap is at most half of
  the paper. A leaf on a narrower flap may end up joined to nothing, and is shown as single.
- Two folds in a row are tried in each other's order only if they differ, and both still fit.
- The same slip in two gatherings is two mistakes.
- A folded piece is meant to go in with most of its heads up, or in a tie with the lower page in
  front. "The other way up" is the opposite of that, with its spine still in the spine.
- A slip in laying, cutting or folding is also tried with each piece that it spoils the other way
  up, or both, and that's still one mistake. A piece isn't spoiled if it has its intended pages, in
  their order and the same way up.
- Only a gathering of two or more pieces is tried inside out. Its halves are the leaves before and
  after its middle fold, even if a narrow flap has made them unequal.
- A strip is tried in the very middle of the gathering just before or after its own, among those
  being checked. It's folded as intended and the right way up, and the rest is nested as intended.
- The copy divides into stretches after a gathering whenever all the listed pages of that gathering
  and earlier ones come before all those of later ones, but not between two that are wholly missing.
- A page from outside the gatherings being checked plays no part in the dividing. It goes with the
  page listed just before it, or with the first stretch if it's listed first.
- A whole copy that's just as a faulty layout makes it is one stretch. Any other divides as usual,
  whatever the layout.
- Each stretch is judged as though it were the whole copy, but its gatherings keep their numbers.
  One that isn't complete and in order is one fault.
- With several faults, the headline counts them, and every gathering of their stretches.
- Findings lists the faults in the order of their gatherings, and names each one's gatherings and
  pages unless just one gathering is being checked. It says how many others are in order.
- A wholly missing gathering, or a run of them, is told in one sentence and not leaf by leaf.
- A list of skipped, repeated or outside pages is told 16 runs at a time, to fit on the screen.
- The joins are those of the chosen fault's gatherings, after the chosen mistake or else as
  intended. A change to her list or to the plan puts the choice back on the first fault.
- A mistake's steps cover only its own stretch if there are several faults or the layout doesn't
  fold into order, and otherwise the whole book. On a fault with no mistake, Enter opens the whole
  book's intended work at that fault's first gathering. `m` goes round the mistakes of every fault.
- If a changed fold leaves another size of packet, the folds after it become the usual ones.
- Changing the sheet's size or its cut resets the folds and the layout. Changing the number of
  sheets resets the layout. While a layout is typed, or has a head turned, those changes are refused
  and she's told to press `w` first. A shape that's outside the limits is refused for that instead.
- A number that's refused changes nothing, and the cursor stays where it was typed.
- The outer forme is the side with that sheet's lowest page, whatever the folds or the typed layout,
  and a cut strip keeps its sheet's formes. Sheet and Layout show first the side that's laid up.
- A page that's typed into the layout trades places with the one that was there.
- If a typed layout doesn't fold into order, the status line says what it gives. A stretch that
  matches it is put down to the layout, and one in order is never put down to a mistake.
- Repeated pages, pages from elsewhere and pages that aren't backed as printed are reported, and no
  mistake is offered for such a stretch. A spare page doesn't make the rest count as jumbled.
- She's told where to look for a missing leaf's stub only if the rest of its stretch is as intended.
  Otherwise she's told what its join was meant to be, since a misfolding can change that.
