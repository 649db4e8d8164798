// NOTES.md's rules for dots, as the claims state them. This must share no code with dots.stet,
// which it checks.
part of dots

spec fn is_typed(number: Int, items: [Item]) -> Bool {
  any item in items { item is :page(page) and page.number == number }
}

spec fn keeps_typed(seen: [Page], items: [Item]) -> Bool {
  seen.filter(page => is_typed(page.number, items)).map(page => Item.page(page))
    == items.filter(item => item is not :dots)
}

spec fn adds_each_once(seen: [Page], items: [Item], shape: Shape) -> Bool {
  every at, page in seen {
    if not is_typed(page.number, items) {
      page.head is :up
        and shape.has_page(page.number)
        and every earlier in 0..at { seen[earlier].number != page.number }
    }
  }
}

// Whether she didn't type this page, but typed a lower one at `low` and a higher one at `high`,
// with no dots between them. No dots lie between a page below it and one above it, and any dots
// after those two lead only to pages that are higher still.
spec fn is_passed_over(number: Int, low: Int, high: Int, items: [Item], shape: Shape) -> Bool {
  not is_typed(number, items)
    and items.get(low) is some(:page(lower))
    and items.get(high) is some(:page(higher))
    and shape.first_page <= lower.number < number < higher.number < shape.end()
    and every at, item in items {
      if item is :dots {
        not (page_before(at, items, shape) is some(before)
            and before < number < page_after(at, items, shape))
          and (at < min(low, high)
            or (max(low, high) < at and higher.number < lowest_from(at, items, shape)))
      }
    }
}

spec fn is_gap_at(found: Gap?, at: Int, items: [Item], shape: Shape) -> Bool {
  gap = found else return items.get(at) is not some(:dots) or page_before(at, items, shape) is none
  items.get(at) is some(:dots)
    and page_before(at, items, shape) == gap.before
    and page_after(at, items, shape) == gap.after
    and lowest_from(at, items, shape) == gap.lowest_after
}

// The last of the book's pages that's typed before `at`, or none if there are dots since.
spec fn page_before(at: Int, items: [Item], shape: Shape) -> Int? {
  claim if result is some(number) {
    number == shape.first_page - 1 or (shape.has_page(number) and is_typed(number, items))
  }

  if not (0 < at <= items.size) { return shape.first_page - 1 }
  :page(page) = items[at - 1] else return none
  if shape.has_page(page.number) { page.number } else { page_before(at - 1, items, shape) }
}

// The next of the book's pages that's typed from `at` on, or else the page after its last.
spec fn page_after(at: Int, items: [Item], shape: Shape) -> Int {
  claim result == shape.end() or (shape.has_page(result) and is_typed(result, items))
  decreases items.size - at

  if not (0 <= at < items.size) { return shape.end() }
  if items[at] is :page(page) and shape.has_page(page.number) { return page.number }
  page_after(at + 1, items, shape)
}

// The lowest of the book's pages that's typed from `at` on, or else the page after its last.
spec fn lowest_from(at: Int, items: [Item], shape: Shape) -> Int {
  claim min(shape.first_page, shape.end()) <= result <= shape.end()
  decreases items.size - at

  if not (0 <= at < items.size) { return shape.end() }
  later = lowest_from(at + 1, items, shape)
  if items[at] is :page(page) and shape.has_page(page.number) {
    min(page.number, later)
  } else {
    later
  }
}

// Whether the run joins the pages on both sides of the gap.
spec fn closes(run: Run?, gap: Gap?) -> Bool {
  run is some(it) and gap is some(sides) and it.from == sides.before + 1 and it.to == sides.after
}

// Whether the pages on each side of this gap don't rise, or one between them is typed or has gone
// to close an earlier gap.
spec fn is_blocked(at: Int, gaps: [Gap?], runs: [Run?], items: [Item]) -> Bool {
  some(some(gap)) = gaps.get(at) else return true
  gap.before >= gap.after or any number in gap.before + 1..gap.after {
    is_typed(number, items) or any earlier in 0..min(at, runs.size) {
      closes(runs[earlier], gaps[earlier]) and takes(runs[earlier], number)
    }
  }
}

// Whether this run ends just below the lowest page after its gap, and goes back to the book's first
// page, or to one that's typed or was taken before its turn.
spec fn goes_back(at: Int, gaps: [Gap?], runs: [Run?], items: [Item], shape: Shape) -> Bool {
  gaps.size == runs.size
    and gaps.get(at) is some(some(gap))
    and runs[at] is some(run)
    and run.to == gap.lowest_after
    and (run.from == shape.first_page
      or is_typed(run.from - 1, items)
      or any other in 0..runs.size {
        takes(runs[other], run.from - 1) and (other < at or closes(runs[other], gaps[other]))
      })
}

spec fn takes(run: Run?, number: Int) -> Bool { run is some(it) and it.from <= number < it.to }

// Whether they have only untyped pages of the book, and no two have the same page.
spec fn are_apart(runs: [Run?], items: [Item], shape: Shape) -> Bool {
  every at, found in runs {
    if found is some(run) {
      shape.first_page <= run.from <= run.to <= shape.end() and every number in run.from..run.to {
        not is_typed(number, items)
          and every other in 0..runs.size { other == at or not takes(runs[other], number) }
      }
    }
  }
}

// Whether it has just the pages that are typed or taken.
spec fn is_tally(listed: Set<Int>, runs: [Run?], items: [Item]) -> Bool {
  every number: Int {
    listed.has(number) == (is_typed(number, items) or any run in runs { takes(run, number) })
  }
}

// The page numbers of the first `count` items, as they would be typed with no dots.
spec fn in_full(items: [Item], runs: [Run?], count: Int) -> [Int] {
  if not (0 < count <= min(items.size, runs.size)) { return [] }
  in_full(items, runs, count - 1) + match (items[count - 1], runs[count - 1]) {
    (:page(page), _) => [page.number]
    (_, some(run)) => range_list(run.from, run.to)
    else => []
  }
}

// Whether each end of the run joins its typed page, or else lies between gatherings, beside a page
// that has both its neighbours.
spec fn is_clear(found: Gap?, taken: Run?, seen: [Page], shape: Shape) -> Bool {
  (some(gap), some(run)) = (found, taken) else return true
  (run.from == gap.before + 1
      or (shape.is_start(run.from) and has_neighbours(gap.before, seen, shape)))
    and (run.to == gap.after or (shape.is_start(run.to) and has_neighbours(gap.after, seen, shape)))
}

spec fn has_neighbours(page: Int, seen: [Page], shape: Shape) -> Bool {
  (pages.numbers(seen).has(page - 1) or not shape.has_page(page - 1))
    and (pages.numbers(seen).has(page + 1) or not shape.has_page(page + 1))
}
