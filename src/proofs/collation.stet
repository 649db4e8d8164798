// Why the pages listed between two boundaries are those of the gatherings between them.
part of collation

proof fn boundaries_enclose_own_pages(
  shape: Shape,
  seen: [Page],
  homes: [Int?],
  from: Boundary,
  to: Boundary,
) {
  require shape.is_in_range(), are_homes(homes, shape, seen)
  require from.separates(homes), to.separates(homes), from.pages <= to.pages

  spec first = shape.start_of(from.gatherings)
  spec end = shape.start_of(to.gatherings)
  claim every page in seen {
    if shape.has_page(page.number) {
      seen[from.pages..to.pages].has(page) == (first <= page.number < end)
    }
  }

  prove every at, page in seen {
    if shape.has_page(page.number) {
      (from.pages <= at < to.pages) == (first <= page.number < end)
    }
  }
}
