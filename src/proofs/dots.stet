// Why nothing is added to a place whose two sides she has typed.
part of dots

proof fn lowest_is_lowest(at: Int, later: Int, items: [Item], shape: Shape) {
  require 0 <= at <= later < items.size
  claim if items[later] is :page(page) and shape.has_page(page.number) {
    lowest_from(at, items, shape) <= page.number
  }

  decreases later - at

  if at < later { lowest_is_lowest(at + 1, later, items, shape) }
}

proof fn passed_over_is_untaken(
  number: Int,
  low: Int,
  high: Int,
  items: [Item],
  shape: Shape,
  gaps: [Gap?],
  runs: [Run?],
) {
  require is_passed_over(number, low, high, items, shape), are_apart(runs, items, shape)
  require gaps.size == items.size, runs.size == items.size
  require every at, gap in gaps { is_gap_at(gap, at, items, shape) }
  require every at, gap in gaps {
    runs[at] is none or closes(runs[at], gap) or goes_back(at, gaps, runs, items, shape)
  }

  claim every run in runs { not takes(run, number) }

  // Dots before the place stop short of its lower page, and those after it can't pass its higher.
  :page(higher) = items[high] else return
  prove is_typed(higher.number, items)
  prove every at, run in runs { not takes(run, number) } by {
    if at <= low { lowest_is_lowest(at, low, items, shape) }
  }
}

proof fn is_never_added(number: Int, items: [Item], runs: [Run?], count: Int) {
  require not is_typed(number, items), every run in runs { not takes(run, number) }
  claim not in_full(items, runs, count).has(number)

  if count > 0 { is_never_added(number, items, runs, count - 1) }
}
