// Checks a copy's leaves against those that were printed, without regard to their order. What's
// wrong here can't have come from folding.
part proofs/inventory

import ./bundle { BoundLeaf, as_printed, is_leaf }
import ./counting { has_each_once }
import ./pages { Page, numbers }
import ./paper { Leaf, have_pages, share_no_page }
import ./shape { Shape }

// Leaves are given by their positions in the book as it should be.
pub data Inventory {
  missing_leaves: List<Int>,
  // These weren't listed, though the other sides of their leaves were.
  skipped_pages: List<Int>,
  foreign_pages: List<Int>,
  repeated_pages: List<Int>,
}

// Whether the copy has each of these gatherings' pages once, and no others.
pub spec fn is_whole_copy(shape: Shape, seen: [Page]) -> Bool {
  has_each_once(numbers(seen), shape.first_page, shape.end())
}

pub spec fn is_absent(leaf: Leaf, seen: [Page]) -> Bool {
  every page in seen { not leaf.has_page(page.number) }
}

// Whether the leaves that are named as missing are just those with neither page in the copy, and
// are named once each, in order.
pub spec fn Inventory.names_absent_leaves(self, intended: [BoundLeaf], seen: [Page]) -> Bool {
  @missing_leaves == range_list(0, intended.size)
    .filter(at => intended.get(at) is some(bound) and is_absent(bound.leaf, seen))
}

spec fn Inventory.names_stray_pages(
  self,
  shape: Shape,
  intended: [BoundLeaf],
  seen: [Page],
) -> Bool {
  every number: Int {
    belongs = shape.first_page <= number < shape.end()
    is_accounted_for = is_listed(number, seen) or is_on_absent_leaf(number, intended, seen)
    @repeated_pages.has(number) == is_repeated(number, seen)
      and @foreign_pages.has(number) == (is_listed(number, seen) and not belongs)
      and @skipped_pages.has(number) == (belongs and not is_accounted_for)
  }
}

spec fn is_repeated(number: Int, seen: [Page]) -> Bool {
  any later in 0..seen.size {
    seen[later].number == number and is_listed(number, seen[..later])
  }
}

spec fn is_on_absent_leaf(number: Int, intended: [BoundLeaf], seen: [Page]) -> Bool {
  any bound in intended { bound.leaf.has_page(number) and is_absent(bound.leaf, seen) }
}

spec fn is_listed(number: Int, seen: [Page]) -> Bool {
  any page in seen { page.number == number }
}

pub fn Inventory.of(shape: Shape, intended: [BoundLeaf], seen: [Page]) -> Inventory {
  claim result.names_absent_leaves(intended, seen)
  claim result.names_stray_pages(shape, intended, seen)
  claim if have_pages(as_printed(intended), shape.first_page, shape.end()) {
    result.is_complete() == is_whole_copy(shape, seen)
  } by {
    complete_means_whole(result, shape, intended, seen)
  }

  var shown = Set<Int>(), repeated_pages = List<Int>()
  for at, page in seen {
    invariant every number: Int { shown.has(number) == is_listed(number, seen[..at]) }
    invariant every number: Int {
      repeated_pages.has(number) == is_repeated(number, seen[..at])
    }

    if shown.has(page.number) { repeated_pages.push_unique(page.number) }
    shown.add(page.number)
  }

  var missing_leaves = List<Int>(), accounted_for = Set<Int>()
  for at, BoundLeaf { leaf, .. } in intended {
    invariant missing_leaves == range_list(0, at)
      .filter(it => intended.get(it) is some(bound) and is_absent(bound.leaf, seen))
    invariant every number: Int {
      accounted_for.has(number) == is_on_absent_leaf(number, intended[..at], seen)
    }

    if not shown.has(leaf.front_page) and not shown.has(leaf.back_page) {
      missing_leaves.push(at)
      accounted_for.extend([leaf.front_page, leaf.back_page])
    }
  }

  var skipped_pages = List<Int>()
  for number in shape.first_page..shape.last_page() + 1 {
    invariant every earlier: Int {
      skipped_pages.has(earlier)
        == (shape.first_page <= earlier < number
          and not shown.has(earlier)
          and not accounted_for.has(earlier))
    }

    if not shown.has(number) and not accounted_for.has(number) { skipped_pages.push(number) }
  }

  foreign_pages =
    shown.keys().filter(number => not (shape.first_page <= number <= shape.last_page()))
  Inventory { missing_leaves, skipped_pages, foreign_pages, repeated_pages }
}

pub fn Inventory.is_complete(self) -> Bool {
  @missing_leaves.is_empty()
    and @skipped_pages.is_empty()
    and @foreign_pages.is_empty()
    and @repeated_pages.is_empty()
}

// Whether each two pages of the copy are the sides of one of these leaves, and the same way up.
pub spec fn is_backed_as(printed: [Leaf], seen: [Page]) -> Bool {
  every at in 0..seen.size / 2 { is_one_of(printed, seen[2 * at], seen[2 * at + 1]) }
}

pub spec fn is_one_of(printed: [Leaf], recto: Page, verso: Page) -> Bool {
  any leaf in printed { is_leaf(leaf, recto, verso) }
}

// The pairs that are back to back in the copy but weren't printed so, with the same head.
pub fn wrongly_backed(intended: [BoundLeaf], seen: [Page]) -> List<(Page, Page)> {
  spec printed = as_printed(intended)
  proved require share_no_page(printed)
  claim result.is_empty() == is_backed_as(printed, seen)

  var backs = Map<Int, Int>()
  for at, bound in intended {
    invariant every page, back in backs {
      any leaf in printed { leaf.has_sides(page, back) }
    }

    invariant every leaf in printed[..at] {
      backs.get(leaf.front_page) == leaf.back_page and backs.get(leaf.back_page) == leaf.front_page
    }

    backs[bound.leaf.front_page] = bound.leaf.back_page
    backs[bound.leaf.back_page] = bound.leaf.front_page
  }

  pairs = List.filled_by(seen.size / 2, at => (seen[2 * at], seen[2 * at + 1]))
  prove every (recto, verso) in pairs {
    is_one_of(printed, recto, verso)
      == (backs.get(recto.number) == verso.number and recto.head == verso.head)
  }

  prove is_backed_as(printed, seen)
    == every (recto, verso) in pairs { is_one_of(printed, recto, verso) }
  pairs.filter(
    ((recto, verso)) => backs.get(recto.number) != verso.number or recto.head != verso.head
  )
}
