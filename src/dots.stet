// Fills in the pages that the dots in a list stand for.
import ./bundle { BoundLeaf, Bundle }
import ./pages { Item, Page }
import ./shape { Shape }

pub fn fill(items: [Item], book: Shape, intended: Bundle) -> List<Page> {
  if not items.has(:dots) { return pages.typed(items) }

  typed = Set.of(pages.typed(items).map(page => page.number))
  present = on_typed_leaves(intended.leaves(), typed)
  stops = stops_of(items, book)

  // Earlier dots have dealt with every page below `next`.
  var seen = List<Page>(), next = book.first_page
  for at, item in items {
    match item {
      :page(page) => seen.push(page)
      :dots => {
        // She has passed over the pages before the last unbroken run. A whole leaf there may be
        // missing, and if the dots supplied it, it could be explained away as a misfolding.
        start = run_start(typed, next, stops[at])
        for number in next..stops[at] {
          if typed.has(number) { continue }
          if number >= start or present.has(number) { seen.push(Page { number }) }
        }

        next = stops[at]
      }
    }
  }

  seen
}

// For each item, the lowest of the book's pages that's typed from there on, or else the page after
// its last.
fn stops_of(items: [Item], book: Shape) -> List<Int> {
  var lowest = book.last_page() + 1
  var stops = List.filled(items.size, lowest)
  for at, item in reverse items {
    if item is :page(page) and book.first_page <= page.number < lowest { lowest = page.number }
    stops[at] = lowest
  }

  stops
}

// Both pages of each leaf that has either one typed.
fn on_typed_leaves(leaves: [BoundLeaf], typed: Set<Int>) -> Set<Int> {
  var numbers = Set<Int>()
  for BoundLeaf { leaf, .. } in leaves {
    if typed.has(leaf.inner_page) or typed.has(leaf.outer_page) {
      numbers.extend([leaf.inner_page, leaf.outer_page])
    }
  }

  numbers
}

// Where the untyped pages at the end of `from..stop` begin.
fn run_start(typed: Set<Int>, from: Int, stop: Int) -> Int {
  var start = stop
  while start > from and not typed.has(start - 1) { start -= 1 }
  start
}
