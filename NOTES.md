# Notes

## Open questions
- **Which mistakes count as single?** SPEC.md names only a reversed fold. We take one wrong action
  on one sheet or gathering, with every other step done as intended.
- **What about pages with no number, or a misprinted one?** She types the number that the page
  should have. There's no wildcard, since one could stand in for a missing leaf.
- **Can a copy be both misfolded and short of a leaf?** It can, but no mistake reproduces such a
  copy, so we report the missing leaves and offer no mistake.

## Rules that must always hold
1. The two pages of a leaf stay back to back, whatever is done to the sheet.
2. Unfolding gives me back exactly the sheet that I folded.
3. I'm offered a mistake only if it gives my pages, in my order and the same way up.
4. A missing leaf is never explained away as misfolding.
5. If one of the mistakes that the program knows gives my pages, I'm told of it.
6. Leaves that I'm told are joined were neighbours on the sheet, and meet in the spine.
