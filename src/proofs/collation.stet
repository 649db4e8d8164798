// Why the pages listed between two boundaries are those of the gatherings between them.
part of collation

proof fn boundaries_enclose_own_pages(
  book: Shape,
  seen: [Page],
  homes: [Int?],
  from: Boundary,
  to: Boundary,
) {
  require book.is_in_range(), are_homes(homes, book, seen)
  require from.separates(homes), to.separates(homes), from.pages <= to.pages

  spec first = book.start_of(from.gatherings)
  spec end = book.start_of(to.gatherings)
  claim every page in seen {
    if book.has_page(page.number) {
      seen[from.pages..to.pages].has(page) == (first <= page.number < end)
    }
  }

  prove every at, page in seen {
    if book.has_page(page.number) {
      (from.pages <= at < to.pages) == (first <= page.number < end)
    }
  }
}
