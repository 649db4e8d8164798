// Fills in the pages that the dots in a list stand for.
import ./bundle { BoundLeaf, Bundle }
import ./pages { Item, Page }
import ./shape { Shape }

pub fn fill(items: [Item], book: Shape, intended: Bundle) -> List<Page> {
  proved require book.is_in_range()

  // A list with no dots is left as it was typed.
  claim if not items.has(:dots) { result.map(page => Item.page(page)) == items }

  // Without the pages that the dots add, it's the list that was typed, in that order and way up.
  claim result.filter(page => is_typed(page.number, items)).map(page => Item.page(page))
    == items.filter(item => item is not :dots)

  // What they add is upright and of the book, and rises, so that none of it is repeated.
  claim are_rising(result, items, book.first_page, book.end())

  if not items.has(:dots) { return pages.typed(items) }

  typed = Set.of(pages.typed(items).map(page => page.number))
  prove every number: Int { typed.has(number) == is_typed(number, items) }
  present = on_typed_leaves(intended.leaves(), typed)
  stops = stops_of(items, book)

  // Earlier dots have dealt with every page below `next`.
  var seen = List<Page>(), next = book.first_page
  for at, item in items {
    invariant seen.filter(page => is_typed(page.number, items)).map(page => Item.page(page))
      == items[..at].filter(it => it is not :dots)
    invariant are_rising(seen, items, book.first_page, next)
    invariant book.first_page <= next <= stop_of(items, at, book)

    match item {
      :page(page) => seen.push(page)
      :dots => {
        seen.append(run_between(next, stops[at], typed, present))
        next = stops[at]
      }
    }
  }

  seen
}

spec fn is_typed(number: Int, items: [Item]) -> Bool {
  any item in items { item is :page(page) and page.number == number }
}

// Whether the pages that weren't typed are upright, in `from..to` and in rising order.
spec fn are_rising(seen: [Page], items: [Item], from: Int, to: Int) -> Bool {
  every at, page in seen {
    if not is_typed(page.number, items) {
      page.head is :up and from <= page.number < to and every earlier in 0..at {
        is_typed(seen[earlier].number, items) or seen[earlier].number < page.number
      }
    }
  }
}

// The lowest of the book's pages that's typed from `at` on, or else the page after its last.
spec fn stop_of(items: [Item], at: Int, book: Shape) -> Int {
  claim min(book.first_page, book.end()) <= result <= book.end()
  decreases items.size - at

  if not (0 <= at < items.size) { return book.end() }
  later = stop_of(items, at + 1, book)
  if items[at] is :page(page) and book.has_page(page.number) {
    min(page.number, later)
  } else {
    later
  }
}

fn stops_of(items: [Item], book: Shape) -> List<Int> {
  proved require book.is_in_range()
  claim result.size == items.size
  claim every at, stop in result { stop == stop_of(items, at, book) }

  var lowest = book.last_page() + 1
  var stops = List.filled(items.size, lowest)
  for at, item in reverse items {
    invariant lowest == stop_of(items, at, book) and stops.size == items.size
    invariant every later in at..items.size { stops[later] == stop_of(items, later, book) }

    if item is :page(page) and book.first_page <= page.number < lowest { lowest = page.number }
    stops[at] = lowest
  }

  stops
}

// Both pages of each leaf that has either one typed.
fn on_typed_leaves(leaves: [BoundLeaf], typed: Set<Int>) -> Set<Int> {
  var numbers = Set<Int>()
  for BoundLeaf { leaf, .. } in leaves {
    if typed.has(leaf.inner_page) or typed.has(leaf.outer_page) {
      numbers.extend([leaf.inner_page, leaf.outer_page])
    }
  }

  numbers
}

// The pages of `from..stop` that dots stand for.
fn run_between(from: Int, stop: Int, typed: Set<Int>, present: Set<Int>) -> List<Page> {
  claim every at, page in result {
    page.head is :up
      and from <= page.number < stop
      and not typed.has(page.number)
      and every earlier in 0..at { result[earlier].number < page.number }
  }

  // She has passed over the pages before the last unbroken run. A whole leaf there may be missing,
  // and if the dots supplied it, it could be explained away as a misfolding.
  var start = stop
  while start > from and not typed.has(start - 1) { start -= 1 }

  var run = List<Page>()
  for number in from..stop {
    invariant every at, page in run {
      page.head is :up
        and from <= page.number < number
        and not typed.has(page.number)
        and every earlier in 0..at { run[earlier].number < page.number }
    }

    if typed.has(number) { continue }
    if number >= start or present.has(number) { run.push(Page { number }) }
  }

  run
}
