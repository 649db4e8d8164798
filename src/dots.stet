// Fills in the pages that the dots in a list stand for.
import ./pages { Item, Page }
import ./shape { Shape }

pub fn fill(items: [Item], book: Shape) -> List<Page> {
  typed = Set.of(pages.typed(items).map(page => page.number))
  stops = stops_of(items, book)

  // Earlier dots have dealt with every page below `next`.
  var seen = List<Page>(), next = book.first_page
  for at, item in items {
    match item {
      :page(page) => seen.push(page)
      :dots => {
        for number in next..stops[at] {
          if not typed.has(number) { seen.push(Page { number }) }
        }

        next = stops[at]
      }
    }
  }

  seen
}

// For each item, the lowest of the book's pages that's typed from there on, or else the page after
// its last.
fn stops_of(items: [Item], book: Shape) -> List<Int> {
  var lowest = book.last_page() + 1
  var stops = List.filled(items.size, lowest)
  for at, item in reverse items {
    if item is :page(page) and book.first_page <= page.number < lowest { lowest = page.number }
    stops[at] = lowest
  }

  stops
}
