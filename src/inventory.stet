// Checks a copy's leaves against those that were printed, without regard to their order. What's
// wrong here can't have come from folding.
import ./bundle { BoundLeaf }
import ./pages { Page }
import ./shape { Shape }

// Leaves are given by their positions in the book as it should be.
pub data Inventory {
  missing_leaves: List<Int>,
  // These weren't listed, though the other sides of their leaves were.
  skipped_pages: List<Int>,
  foreign_pages: List<Int>,
  repeated_pages: List<Int>,
}

pub spec fn shows_every_page(shape: Shape, seen: [Page]) -> Bool {
  every number in shape.first_page..shape.last_page() + 1 {
    seen.any(page => page.number == number)
  }
}

pub fn Inventory.of(shape: Shape, intended: [BoundLeaf], seen: [Page]) -> Inventory {
  claim if result.is_complete() { shows_every_page(shape, seen) }

  var shown = Set<Int>(), repeated_pages = List<Int>()
  for at, page in seen {
    invariant every number in shown { seen[..at].any(earlier => earlier.number == number) }

    if shown.has(page.number) { repeated_pages.push_unique(page.number) }
    shown.add(page.number)
  }

  var missing_leaves = List<Int>(), accounted_for = Set<Int>()
  for at, BoundLeaf { leaf, .. } in intended {
    invariant if missing_leaves.is_empty() { accounted_for.is_empty() }

    if not shown.has(leaf.inner_page) and not shown.has(leaf.outer_page) {
      missing_leaves.push(at)
      accounted_for.extend([leaf.inner_page, leaf.outer_page])
    }
  }

  var skipped_pages = List<Int>()
  for number in shape.first_page..shape.last_page() + 1 {
    invariant if skipped_pages.is_empty() {
      every earlier in shape.first_page..number { shown.has(earlier) or accounted_for.has(earlier) }
    }

    if not shown.has(number) and not accounted_for.has(number) { skipped_pages.push(number) }
  }

  foreign_pages =
    shown.keys().filter(number => not (shape.first_page <= number <= shape.last_page()))
  Inventory { missing_leaves, skipped_pages, foreign_pages, repeated_pages }
}

pub fn Inventory.is_complete(self) -> Bool {
  @missing_leaves.is_empty()
    and @skipped_pages.is_empty()
    and @foreign_pages.is_empty()
    and @repeated_pages.is_empty()
}

// The pairs that are back to back in the copy but weren't printed so, with the same head.
pub fn wrongly_backed(intended: [BoundLeaf], seen: [Page]) -> List<(Page, Page)> {
  var backs = Map<Int, Int>()
  for bound in intended {
    backs[bound.leaf.inner_page] = bound.leaf.outer_page
    backs[bound.leaf.outer_page] = bound.leaf.inner_page
  }

  List
    .filled_by(seen.size / 2, at => (seen[2 * at], seen[2 * at + 1]))
    .filter(((recto, verso)) => backs.get(recto.number) != verso.number or recto.head != verso.head)
}
