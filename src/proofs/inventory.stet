// Why an inventory with nothing to report means a whole copy, and the other way round.
part of inventory

proof fn complete_means_whole(found: Inventory, shape: Shape, intended: [BoundLeaf], seen: [Page]) {
  require found.names_absent_leaves(intended, seen), found.names_stray_pages(shape, intended, seen)
  require have_pages(as_printed(intended), shape.first_page, shape.end())
  claim found.is_complete() == is_whole_copy(shape, seen)

  prove every at, page in seen { numbers(seen)[at] == page.number }
  prove if found.is_complete() { is_whole_copy(shape, seen) } by {
    prove every at, bound in intended { not is_absent(bound.leaf, seen) }

    prove every page in seen { shape.first_page <= page.number < shape.end() } by {
      prove is_listed(page.number, seen) and not found.foreign_pages.has(page.number)
    }

    prove every number in shape.first_page..shape.end() { numbers(seen).has(number) } by {
      prove paper.have_page(as_printed(intended), number)
    }

    prove every later in 0..seen.size {
      every earlier in 0..later { seen[earlier].number != seen[later].number }
    } by {
      prove not found.repeated_pages.has(seen[later].number)
    }
  }

  prove if is_whole_copy(shape, seen) { found.is_complete() } by {
    prove every at, bound in intended { not is_absent(bound.leaf, seen) } by {
      prove numbers(seen).has(bound.leaf.front_page)
    }

    if found.repeated_pages.first() is some(number) { prove is_repeated(number, seen) }
    if found.foreign_pages.first() is some(number) { prove is_listed(number, seen) }
    if found.skipped_pages.first() is some(number) { prove numbers(seen).has(number) }
  }
}
