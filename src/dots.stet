// Fills in the pages that the dots in a list stand for.
part proofs/dots

import ./bundle { BoundLeaf, Bundle }
import ./pages { Item, Page }
import ./shape { Shape }

pub fn fill(items: [Item], book: Shape, intended: Bundle) -> List<Page> {
  proved require book.is_in_range()

  // A list with no dots is left as it was typed.
  claim if not items.has(:dots) { result.map(page => Item.page(page)) == items }

  // Without the pages that the dots add, it's the list that was typed, in that order and way up.
  claim result.filter(page => is_typed(page.number, items)).map(page => Item.page(page))
    == items.filter(item => item is not :dots)

  // What they add is upright and of the book, and rises, so that none of it is repeated.
  claim are_rising(result, items, book.first_page, book.end())

  // Each set of dots is replaced by just the pages that NOTES.md gives it.
  spec leaves = intended.front + intended.back
  claim pages.numbers(result) == in_full(items, items.size, book, leaves)

  // A leaf that's absent from a place that she typed out in full stays missing.
  claim every low: Int, high: Int, number: Int {
    if is_gap(low, high, number, items, book) and is_unseen(number, items, leaves) {
      not pages.numbers(result).has(number)
    }
  } by {
    gap_stays_open(low, high, number, items, book, leaves)
  }

  if not items.has(:dots) {
    proof nothing_to_fill(items, items.size, book, leaves)
    return pages.typed(items)
  }

  typed = Set.of(pages.typed(items).map(page => page.number))
  prove every number: Int { typed.has(number) == is_typed(number, items) }
  present = on_typed_leaves(intended.leaves(), typed)
  prove every number: Int {
    present.has(number) == is_on_typed_leaf(number, items, leaves)
  }

  stops = stops_of(items, book)

  // Earlier dots have dealt with every page below `next`.
  var seen = List<Page>(), next = book.first_page
  for at, item in items {
    invariant seen.filter(page => is_typed(page.number, items)).map(page => Item.page(page))
      == items[..at].filter(it => it is not :dots)
    invariant are_rising(seen, items, book.first_page, next)
    invariant book.first_page <= next <= stop_of(items, at, book)
    invariant next == start_of(items, at, book)
      and pages.numbers(seen) == in_full(items, at, book, leaves)

    match item {
      :page(page) => seen.push(page)
      :dots => {
        run = run_between(next, stops[at], typed, present)
        prove run
            == range_list(next, stops[at]).filter(it => is_taken(it, stops[at], items, leaves)) by {
          filter_same(
            range_list(next, stops[at]),
            it => is_in_run(it, stops[at], typed, present),
            it => is_taken(it, stops[at], items, leaves),
          )
        }

        added = run.map(number => Page { number })
        proof filter_none(added, page => is_typed(page.number, items))
        proof filter_join(seen, added, page => is_typed(page.number, items))
        seen.append(added)
        next = stops[at]
      }
    }
  }

  seen
}

spec fn is_typed(number: Int, items: [Item]) -> Bool {
  any item in items { item is :page(page) and page.number == number }
}

spec fn is_on_typed_leaf(number: Int, items: [Item], leaves: [BoundLeaf]) -> Bool {
  any bound in leaves {
    bound.leaf.has_page(number)
      and (is_typed(bound.leaf.inner_page, items) or is_typed(bound.leaf.outer_page, items))
  }
}

// Whether she typed neither this page nor the other side of its leaf.
spec fn is_unseen(number: Int, items: [Item], leaves: [BoundLeaf]) -> Bool {
  not is_typed(number, items) and not is_on_typed_leaf(number, items, leaves)
}

// Whether she typed a lower page at `low` and a higher one at `high`, with no dots between them,
// and any dots after them lead only to pages that are higher still.
spec fn is_gap(low: Int, high: Int, number: Int, items: [Item], book: Shape) -> Bool {
  items.get(low) is some(:page(lower))
    and items.get(high) is some(:page(higher))
    and book.first_page <= lower.number < number < higher.number < book.end()
    and every at in min(low, high)..items.size {
      if items[at] is :dots {
        max(low, high) < at and every later in at..items.size {
          if items[later] is :page(page) and book.has_page(page.number) {
            higher.number < page.number
          }
        }
      }
    }
}

// The page numbers of the first `count` items, as they would be typed with no dots.
spec fn in_full(items: [Item], count: Int, book: Shape, leaves: [BoundLeaf]) -> [Int] {
  if not (0 < count <= items.size) { return [] }
  (at, stop) = (count - 1, stop_of(items, count - 1, book))
  in_full(items, at, book, leaves) + match items[at] {
    :page(page) => [page.number]
    :dots => range_list(start_of(items, at, book), stop)
      .filter(number => is_taken(number, stop, items, leaves))
  }
}

// Whether dots that come to this page, on their way to `stop`, stand for it.
spec fn is_taken(number: Int, stop: Int, items: [Item], leaves: [BoundLeaf]) -> Bool {
  is_passed_over = any higher in number + 1..stop { is_typed(higher, items) }
  not is_typed(number, items) and (not is_passed_over or is_on_typed_leaf(number, items, leaves))
}

// Where the last dots before `at` stopped, or else the book's first page.
spec fn start_of(items: [Item], at: Int, book: Shape) -> Int {
  if not (0 < at <= items.size) { return book.first_page }
  if items[at - 1] is :dots { stop_of(items, at - 1, book) } else { start_of(items, at - 1, book) }
}

// Whether the pages that weren't typed are upright, in `from..to` and in rising order.
spec fn are_rising(seen: [Page], items: [Item], from: Int, to: Int) -> Bool {
  every at, page in seen {
    if not is_typed(page.number, items) {
      page.head is :up and from <= page.number < to and every earlier in 0..at {
        is_typed(seen[earlier].number, items) or seen[earlier].number < page.number
      }
    }
  }
}

// The lowest of the book's pages that's typed from `at` on, or else the page after its last.
spec fn stop_of(items: [Item], at: Int, book: Shape) -> Int {
  claim min(book.first_page, book.end()) <= result <= book.end()
  decreases items.size - at

  if not (0 <= at < items.size) { return book.end() }
  later = stop_of(items, at + 1, book)
  if items[at] is :page(page) and book.has_page(page.number) {
    min(page.number, later)
  } else {
    later
  }
}

fn stops_of(items: [Item], book: Shape) -> List<Int> {
  proved require book.is_in_range()
  claim result.size == items.size
  claim every at, stop in result { stop == stop_of(items, at, book) }

  var lowest = book.last_page() + 1
  var stops = List.filled(items.size, lowest)
  for at, item in reverse items {
    invariant lowest == stop_of(items, at, book) and stops.size == items.size

    if item is :page(page) and book.first_page <= page.number < lowest { lowest = page.number }
    stops[at] = lowest
  }

  stops
}

// Both pages of each leaf that has either one typed.
fn on_typed_leaves(leaves: [BoundLeaf], typed: Set<Int>) -> Set<Int> {
  claim every number: Int { result.has(number) == is_on_one_of(number, leaves, typed) }

  var numbers = Set<Int>()
  for at, BoundLeaf { leaf, .. } in leaves {
    invariant every number: Int {
      numbers.has(number) == is_on_one_of(number, leaves[..at], typed)
    }

    if typed.has(leaf.inner_page) or typed.has(leaf.outer_page) {
      numbers.extend([leaf.inner_page, leaf.outer_page])
    }
  }

  numbers
}

spec fn is_on_one_of(number: Int, leaves: [BoundLeaf], typed: Set<Int>) -> Bool {
  any bound in leaves {
    bound.leaf.has_page(number)
      and (typed.has(bound.leaf.inner_page) or typed.has(bound.leaf.outer_page))
  }
}

// The numbers in `from..stop` that dots stand for.
fn run_between(from: Int, stop: Int, typed: Set<Int>, present: Set<Int>) -> List<Int> {
  proved require from <= stop
  claim result == range_list(from, stop).filter(number => is_in_run(number, stop, typed, present))
  claim every at, number in result {
    from <= number < stop
      and not typed.has(number)
      and every earlier in 0..at { result[earlier] < number }
  }

  // She has passed over the pages before the last unbroken run. A whole leaf there may be missing,
  // and if the dots supplied it, it could be explained away as a misfolding.
  var start = stop
  while start > from and not typed.has(start - 1) {
    invariant from <= start <= stop and every number in start..stop { not typed.has(number) }

    start -= 1
  }

  var run = List<Int>()
  for number in from..stop {
    invariant run == range_list(from, number).filter(it => is_in_run(it, stop, typed, present))
    invariant every at, it in run {
      from <= it < number and not typed.has(it) and every earlier in 0..at { run[earlier] < it }
    }

    if typed.has(number) { continue }
    if number >= start or present.has(number) { run.push(number) }
  }

  run
}

spec fn is_in_run(number: Int, stop: Int, typed: Set<Int>, present: Set<Int>) -> Bool {
  not typed.has(number)
    and (present.has(number) or every higher in number + 1..stop { not typed.has(higher) })
}
