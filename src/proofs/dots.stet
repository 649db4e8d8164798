// Why nothing is added to a list with no dots, or to a gap whose two sides she has typed.
part of dots

proof fn nothing_to_fill(items: [Item], count: Int, book: Shape, leaves: [BoundLeaf]) {
  require 0 <= count <= items.size, not items.has(:dots)
  claim in_full(items, count, book, leaves).size == count
  claim every at, number in in_full(items, count, book, leaves) {
    items[at] is :page(page) and page.number == number
  }
}

proof fn stop_is_lowest(items: [Item], at: Int, book: Shape) {
  require 0 <= at <= items.size
  claim every later in at..items.size {
    if items[later] is :page(page) and book.has_page(page.number) {
      stop_of(items, at, book) <= page.number
    }
  }

  claim stop_of(items, at, book) == book.end() or any later in at..items.size {
    items[later] is :page(page)
      and page.number == stop_of(items, at, book)
      and book.has_page(page.number)
  }

  decreases items.size - at

  if at < items.size { stop_is_lowest(items, at + 1, book) }
}

proof fn is_never_taken(number: Int, items: [Item], count: Int, book: Shape, leaves: [BoundLeaf]) {
  require 0 <= count <= items.size, not is_typed(number, items)
  require every at in 0..items.size {
    if items[at] is :dots {
      stop_of(items, at, book) <= number
        or not is_taken(number, stop_of(items, at, book), items, leaves)
    }
  }

  claim not in_full(items, count, book, leaves).has(number)

  if count > 0 { is_never_taken(number, items, count - 1, book, leaves) }
}

proof fn gap_stays_open(
  low: Int,
  high: Int,
  number: Int,
  items: [Item],
  book: Shape,
  leaves: [BoundLeaf],
) {
  require is_gap(low, high, number, items, book), is_unseen(number, items, leaves)
  claim not in_full(items, items.size, book, leaves).has(number)

  // Dots before the gap stop short of its lower page, and those after it have passed its higher.
  :page(higher) = items[high] else return
  prove is_typed(higher.number, items)
  prove every at in 0..items.size {
    if items[at] is :dots {
      stop_of(items, at, book) <= number or higher.number < stop_of(items, at, book)
    }
  } by {
    stop_is_lowest(items, at, book)
  }

  is_never_taken(number, items, items.size, book, leaves)
}
