// Divides a copy into stretches, and judges each.
import ./division { Boundary }
import ./pages { Page }
import ./plan { Plan }
import ./stretch { Stretch }

// Stretches that have been judged before, by their first gatherings.
pub type Known = Map<Int, Frozen<Stretch>>

pub fn collate(
  plan: Plan,
  folds_into_order: Bool,
  seen: [Page],
  known: Known,
) -> List<Frozen<Stretch>> {
  count = plan.shape.gatherings
  found: List<Boundary> = if folds_into_order {
    division.boundaries(seen.map(page => plan.shape.gathering_with(page.number)), count)
  } else {
    [Boundary { gatherings: 0, pages: 0 }, Boundary { gatherings: count, pages: seen.size }]
  }

  List.filled_by(found.size - 1, at => {
    (from, to) = (found[at], found[at + 1])
    judged(plan, from.gatherings, to.gatherings, seen[from.pages..to.pages], known)
  })
}

fn judged(book: Plan, first: Int, end: Int, seen: [Page], known: Known) -> Frozen<Stretch> {
  claim result.first == first and result.plan == book.excerpt(first, end) and result.seen == seen

  if known.get(first) is some(earlier)
      and earlier.first == first
      and earlier.seen == seen
      and earlier.plan == book.excerpt(first, end) {
    return earlier
  }

  Frozen.of(Stretch.new(book, first, end, seen))
}
