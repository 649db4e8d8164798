# Notes

## Open questions
- **Which mistakes count as single?** SPEC.md names only a reversed fold. We take one wrong action
  on one sheet or gathering, with every other step done as intended. README.md lists them. The same
  slip in two gatherings counts as two. So nothing explains a folio in sixes that was folded inside
  out after nesting (`7-12 1-6`), or a duodecimo's strip in the next gathering
  (`1-8 17-36 9-16 37-48`). Should either be a mistake of its own?
- **Would a binder notice a misfolded piece that came out upside down?** We assume so. He holds each
  folded piece with most of its heads up, or in a tie with the lower page in front. Putting it in
  upside down is a mistake of its own. So a quarto that was first folded from the wrong edge is
  explained as `5-8 1-4`, but not as `4-1v 8-5v`. We could instead try each misfolding both ways up.
- **What about pages with no number, or a misprinted one?** She types the number that the page
  should have. There's no wildcard, since one could stand in for a missing leaf.
- **Can a copy be both misfolded and short of a leaf?** It can, but no mistake reproduces such a
  copy, so we report the missing leaves and offer no mistake.
- **Does a sheet ever make more than one gathering?** Not here. For half-sheet work, she describes
  the half as the sheet. At most one strip is cut off, and it's nested in the middle of its sheet.

## Rules that must always hold
1. The two pages of a leaf stay back to back, whatever is done to the sheet.
2. Unfolding gives me back exactly the sheet that I folded.
3. I'm offered a mistake only if it gives my pages, in my order and the same way up.
4. A missing leaf is never explained away as misfolding.
5. If one of the mistakes that the program knows gives my pages, I'm told of it, unless they're in
   order or just as the layout makes them.
6. Leaves that I'm told are joined were neighbours on the sheet, and meet in the spine. A joined
   leaf is never shown as single.
7. No mistake loses a leaf or repeats one.
8. A complete copy is never called incomplete, and the leaves named as missing are just the absent
   ones.
9. A mistake changes the one action that I'm told of, and no other.

## Other rules
- A sheet has up to 16 leaves each way, a gathering up to 16 sheets, and the part being checked up
  to 2,048 leaves. Pages run from 1 to 99,999, and up to 8,192 can be listed.
- A comma separates pages as a space does, so page 1001 is typed without one.
- All the gatherings being checked have the same format, folds and pattern of pages.
- Each piece is folded down to one leaf, and its last fold is the spine. A flap is at most half of
  the paper. A leaf on a narrower flap may end up joined to nothing, and is shown as single.
- Two folds in a row are tried in each other's order only if they differ, and both still fit.
- If a changed fold leaves another size of packet, the folds after it become the usual ones.
- Changing the sheet's size or its cut resets the folds and the layout. Changing the number of
  sheets resets the layout.
- A number that's refused changes nothing, and the cursor stays where it was typed.
- A page that's typed into the layout trades places with the one that was there.
- If a typed layout doesn't fold into order, the status line says what it gives. A copy that matches
  it is put down to the layout, and a copy in order is never put down to a mistake.
- Repeated pages, pages from elsewhere and pages that aren't backed as printed are reported, and no
  mistake is offered for such a copy. A spare page doesn't make the rest count as jumbled.
- She's told where to look for a missing leaf's stub only if the rest of the copy is as intended.
  Otherwise she's told what its join was meant to be, since a misfolding can change that.
