# Notes

## Open questions
None.

## Rules that must always hold
1. The two pages of a leaf stay back to back, whatever is done to the sheet.
2. Unfolding gives me back exactly the sheet that I folded.
3. I'm offered a mistake only if it gives my pages, in my order and the same way up.
4. A missing leaf is never explained away as misfolding.
5. If one of the mistakes that the program knows gives my pages, I'm told of it once, unless
   they're in order or just as the layout makes them.
6. Leaves that I'm told are joined were neighbours on the sheet, and meet in the spine. A joined
   leaf is never shown as single.
7. No mistake loses a leaf or repeats one, even when a strip changes gatherings.
8. A complete copy is never called incomplete, and the leaves named as missing are just the absent
   ones.
9. An explanation tells me all that the binder did otherwise than intended, and nothing else was
   done differently.

## Other rules
- A sheet has up to 16 leaves each way, a gathering up to 16 sheets, and the part being checked up
  to 2,048 leaves. Pages run from 1 to 99,999, and up to 8,192 can be listed.
- A comma separates pages as a space does, so page 1001 is typed without one.
- For an unnumbered, roman or misprinted page, she types the number that it should have. There's no
  wildcard.
- A sheet makes one gathering, and has one strip at most, which belongs in the middle of its sheet.
  For half-sheet work, she describes the half as the sheet.
- All the gatherings being checked have the same format, folds and pattern of pages.
- Each piece is folded down to one leaf, and its last fold is the spine. A flap is at most half of
  the paper. A leaf on a narrower flap may end up joined to nothing, and is shown as single.
- Two folds in a row are tried in each other's order only if they differ, and both still fit.
- The same slip in two gatherings is two mistakes.
- A folded piece is meant to go in with most of its heads up, or in a tie with the lower page in
  front. "The other way up" is the opposite of that, with its spine still in the spine.
- A slip in laying, cutting or folding is also tried with each piece that it spoils the other way
  up, or both, and that's still one mistake. A piece isn't spoiled if it has its intended pages, in
  their order and the same way up.
- Only a gathering of two or more pieces is tried inside out. Its halves are the leaves before and
  after its middle fold, even if a narrow flap has made them unequal.
- A strip is tried in the very middle of the gathering just before or after its own, among those
  being checked. It's folded as intended and the right way up, and the rest is nested as intended.
- A copy that lacks a leaf is offered no mistake.
- If a changed fold leaves another size of packet, the folds after it become the usual ones.
- Changing the sheet's size or its cut resets the folds and the layout. Changing the number of
  sheets resets the layout.
- A number that's refused changes nothing, and the cursor stays where it was typed.
- A page that's typed into the layout trades places with the one that was there.
- If a typed layout doesn't fold into order, the status line says what it gives. A copy that matches
  it is put down to the layout, and a copy in order is never put down to a mistake.
- Repeated pages, pages from elsewhere and pages that aren't backed as printed are reported, and no
  mistake is offered for such a copy. A spare page doesn't make the rest count as jumbled.
- She's told where to look for a missing leaf's stub only if the rest of the copy is as intended.
  Otherwise she's told what its join was meant to be, since a misfolding can change that.
