// Fills in the pages that the dots in a list stand for. `fill` finds the gap that each set of dots
// is in, takes a run of pages for each gap, splices the runs in and refuses any that's unclear.
part dots/rules, proofs/dots

import ./pages { Item, ListError, Page }
import ./shape { Shape }

// The book's pages that are typed around a set of dots. The list's start and end count as lying
// just outside the book.
data Gap { before: Int, after: Int, lowest_after: Int }

// The pages `from..to`, which a set of dots stands for.
data Run { from: Int, to: Int }

pub fn fill(items: [Item], shape: Shape) -> List<Page> {
  proved require shape.is_in_range()

  // A list with no dots is left as it was typed.
  claim if not items.has(:dots) { succeeds and result.map(page => Item.page(page)) == items }

  // Without the pages that the dots add, it's the list that was typed, in that order and way up.
  claim if succeeds { keeps_typed(result, items) }

  // What they add is upright and of the book, and none of it is repeated.
  claim if succeeds { adds_each_once(result, items, shape) }

  // Each set of dots is replaced by the run that NOTES.md gives it, unless one of them is unclear.
  claim if items.has(:dots) {
    gaps = gaps_in(items, shape)
    runs = take_runs(gaps, items, shape)
    seen = spliced(items, runs, shape)
    match first_unclear(gaps, runs, seen, shape) {
      some(page) => fails ListError.unclear_dots(beside) and beside == page
      none => succeeds and result == seen
    }
  }

  // A page that's absent from a place that she typed out in full stays missing.
  claim every low: Int, high: Int, number: Int {
    if succeeds and is_passed_over(number, low, high, items, shape) {
      not pages.numbers(result).has(number)
    }
  }

  if not items.has(:dots) { return pages.typed(items) }

  gaps = gaps_in(items, shape)
  runs = take_runs(gaps, items, shape)
  seen = spliced(items, runs, shape)
  if first_unclear(gaps, runs, seen, shape) is some(page) { fail ListError.unclear_dots(page) }

  prove every low: Int, high: Int, number: Int {
    if is_passed_over(number, low, high, items, shape) { not pages.numbers(seen).has(number) }
  } by {
    passed_over_is_untaken(number, low, high, items, shape, gaps, runs)
    is_never_added(number, items, runs, items.size)
  }

  seen
}

// For each item, the gap that it fills. Dots with no page of the book between them act as one, so
// only the first of them has a gap.
fn gaps_in(items: [Item], shape: Shape) -> List<Gap?> {
  proved require shape.is_in_range()
  claim result.size == items.size and every at, gap in result { is_gap_at(gap, at, items, shape) }

  var after = shape.last_page() + 1, lowest_after = after
  var ahead = List.filled(items.size, (after, lowest_after))
  for at, item in reverse items {
    invariant after == page_after(at, items, shape)
      and lowest_after == lowest_from(at, items, shape)
    invariant ahead.size == items.size and every done in at..items.size {
      ahead[done].0 == page_after(done, items, shape)
        and ahead[done].1 == lowest_from(done, items, shape)
    }

    if item is :page(page) and shape.includes(page.number) {
      (after, lowest_after) = (page.number, min(page.number, lowest_after))
    }

    ahead[at] = (after, lowest_after)
  }

  var gaps = List<Gap?>(), last: Int? = shape.first_page - 1
  for at, item in items {
    invariant last == page_before(at, items, shape)
    invariant gaps.size == at and every done, gap in gaps { is_gap_at(gap, done, items, shape) }

    if item is :page(page) and shape.includes(page.number) { last = page.number }
    if item is :dots and last is some(before) {
      gaps.push(Gap { before, after: ahead[at].0, lowest_after: ahead[at].1 })
      last = none
    } else {
      gaps.push(none)
    }
  }

  gaps
}

// The run that fills each gap.
fn take_runs(gaps: [Gap?], items: [Item], shape: Shape) -> List<Run?> {
  proved require shape.is_in_range() and every at, gap in gaps { is_gap_at(gap, at, items, shape) }
  claim result.size == gaps.size and are_apart(result, items, shape)
  claim every at, gap in gaps { (gap is none) == (result[at] is none) }

  // A run joins the pages on both sides of it, unless a page between them is spoken for.
  claim every at, gap in gaps {
    closes(result[at], gap) or is_blocked(at, gaps, result, items)
  }

  // Any other goes back from the lowest page that follows, as far as it can.
  claim every at, gap in gaps {
    result[at] is none or closes(result[at], gap) or goes_back(at, gaps, result, items, shape)
  }

  var listed = Set.of(pages.typed(items).map(page => page.number))
  var runs = List<Run?>.filled(gaps.size, none)

  // Runs that have both ends typed go first, so that no other dots can take their pages.
  for at, found in gaps {
    invariant runs.size == gaps.size and every later in at..runs.size { runs[later] is none }
    invariant are_apart(runs, items, shape) and is_tally(listed, runs, items)
    invariant every done in 0..at {
      closes(runs[done], gaps[done]) or (runs[done] is none and is_blocked(done, gaps, runs, items))
    }

    gap = found else continue
    run = free_run_below(gap.after, listed, shape)
    if run.from == gap.before + 1 { record(run, at, edit runs, edit listed) }
  }

  spec closed = runs
  for at, found in gaps {
    invariant runs.size == gaps.size
    invariant are_apart(runs, items, shape) and is_tally(listed, runs, items)
    invariant every other, gap in gaps {
      if other >= at or gap is none or closed[other] is not none {
        runs[other] == closed[other]
      } else {
        not closes(runs[other], gap) and goes_back(other, gaps, runs, items, shape)
      }
    }

    gap = found else continue
    if runs[at] is none {
      record(free_run_below(gap.lowest_after, listed, shape), at, edit runs, edit listed)
    }
  }

  runs
}

// The unbroken run of the book's unlisted pages that ends just below `to`. It may be empty.
fn free_run_below(to: Int, listed: Set<Int>, shape: Shape) -> Run {
  proved require shape.first_page <= to
  claim shape.first_page <= result.from <= to and result.to == to
  claim every number in result.from..to { not listed.has(number) }
  claim result.from == shape.first_page or listed.has(result.from - 1)

  var from = to
  while from > shape.first_page and not listed.has(from - 1) { from -= 1 }

  Run { from, to }
}

fn record(run: Run, at: Int, edit runs: List<Run?>, edit listed: Set<Int>) {
  proved require 0 <= at < runs.size and runs[at] is none and run.from <= run.to
  claim runs.size == (old runs).size
  claim every other, it in runs {
    if other == at { it == run } else { it == (old runs)[other] }
  }

  claim every number: Int {
    listed.has(number) == ((old listed).has(number) or run.from <= number < run.to)
  }

  runs[at] = run
  for number in run.from..run.to { listed.add(number) }
}

// The list with each run in the place of its dots.
fn spliced(items: [Item], runs: [Run?], shape: Shape) -> List<Page> {
  proved require runs.size == items.size and are_apart(runs, items, shape)
  claim keeps_typed(result, items) and adds_each_once(result, items, shape)
  claim pages.numbers(result) == in_full(items, runs, items.size)

  var seen = List<Page>()
  for at, item in items {
    invariant seen.filter(page => is_typed(page.number, items)).map(page => Item.page(page))
      == items[..at].filter(it => it is not :dots)
    invariant every page in seen {
      is_typed(page.number, items) or any earlier in 0..at { takes(runs[earlier], page.number) }
    }

    if item is :page(page) {
      seen.push(page)
    } else if runs[at] is some(Run { from, to }) {
      added = List.filled_by(to - from, index => Page { number: from + index })
      proof filter_none(added, page => is_typed(page.number, items))
      proof filter_join(seen, added, page => is_typed(page.number, items))
      seen.append(added)
    }
  }

  seen
}

// The first typed page that the run beside it doesn't join, and can't be trusted to part from.
fn first_unclear(gaps: [Gap?], runs: [Run?], seen: [Page], shape: Shape) -> Int? {
  proved require shape.is_in_range() and runs.size == gaps.size
  claim (result is none) == every at, gap in gaps { is_clear(gap, runs[at], seen, shape) }

  listed = Set.of(seen.map(page => page.number))
  prove every number: Int { listed.has(number) == pages.numbers(seen).has(number) }
  for at, found in gaps {
    invariant every earlier in 0..at { is_clear(gaps[earlier], runs[earlier], seen, shape) }

    (some(gap), some(run)) = (found, runs[at]) else continue
    if run.from != gap.before + 1 and not is_clean_break(run.from, gap.before, listed, shape) {
      return gap.before
    }

    if run.to != gap.after and not is_clean_break(run.to, gap.after, listed, shape) {
      return gap.after
    }
  }

  none
}

// Whether a run may begin or stop just below `edge`, though it doesn't join the page that's typed
// on that side. Inside a gathering it might be supplying a lost leaf, and if the typed page lacks a
// neighbour, she may have meant the dots to run on from there.
fn is_clean_break(edge: Int, typed: Int, listed: Set<Int>, shape: Shape) -> Bool {
  proved require shape.is_in_range()

  shape.starts_gathering(edge)
    and [typed - 1, typed + 1].all(number => listed.has(number) or not shape.includes(number))
}
