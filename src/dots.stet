// Fills in the pages that the dots in a list stand for.
import ./pages { Item, ListError, Page }
import ./shape { Shape }

// The book's pages that are typed around a set of dots. The list's start and end count as lying
// just outside the book.
data Gap { before: Int, after: Int, lowest_after: Int }

// The pages `from..to`, which a set of dots stands for.
data Run { from: Int, to: Int }

pub fn fill(items: [Item], book: Shape) -> List<Page> {
  proved require book.is_in_range()

  // A list with no dots is left as it was typed.
  claim if not items.has(:dots) { succeeds and result.map(page => Item.page(page)) == items }

  // Without the pages that the dots add, it's the list that was typed, in that order and way up.
  claim if succeeds { keeps_typed(result, items) }

  // What they add is upright and of the book, and none of it is repeated.
  claim if succeeds { adds_each_once(result, items, book) }

  if not items.has(:dots) { return pages.typed(items) }

  gaps = gaps_in(items, book)
  runs = take_runs(gaps, items, book)
  seen = spliced(items, runs, book)
  listed = Set.of(seen.map(page => page.number))
  for at, run in runs {
    if gaps[at] is some(gap) and run is some(taken) {
      if unclear_page(gap, taken, listed, book) is some(page) { fail ListError.unclear_dots(page) }
    }
  }

  seen
}

spec fn is_typed(number: Int, items: [Item]) -> Bool {
  any item in items { item is :page(page) and page.number == number }
}

spec fn keeps_typed(seen: [Page], items: [Item]) -> Bool {
  seen.filter(page => is_typed(page.number, items)).map(page => Item.page(page))
    == items.filter(item => item is not :dots)
}

spec fn adds_each_once(seen: [Page], items: [Item], book: Shape) -> Bool {
  every at, page in seen {
    if not is_typed(page.number, items) {
      page.head is :up
        and book.has_page(page.number)
        and every earlier in 0..at { seen[earlier].number != page.number }
    }
  }
}

// For each item, the gap that it fills. Dots with no page of the book between them act as one, so
// only the first of them has a gap.
fn gaps_in(items: [Item], book: Shape) -> List<Gap?> {
  proved require book.is_in_range()
  claim result.size == items.size and are_within(result, book)

  var after = book.last_page() + 1, lowest_after = after
  var ahead = List.filled(items.size, (after, lowest_after))
  for at, item in reverse items {
    invariant book.first_page <= lowest_after <= after <= book.end()
    invariant every (next, lowest) in ahead { book.first_page <= lowest <= next <= book.end() }

    if item is :page(page) and book.includes(page.number) {
      (after, lowest_after) = (page.number, min(page.number, lowest_after))
    }

    ahead[at] = (after, lowest_after)
  }

  var gaps = List<Gap?>.filled(items.size, none)
  var last: Int? = book.first_page - 1
  for at, item in items {
    invariant are_within(gaps, book)

    match item {
      :page(page) => if book.includes(page.number) { last = page.number }
      :dots => if last.take() is some(before) {
        gaps[at] = Gap { before, after: ahead[at].0, lowest_after: ahead[at].1 }
      }
    }
  }

  gaps
}

spec fn are_within(gaps: [Gap?], book: Shape) -> Bool {
  every found in gaps {
    if found is some(gap) {
      book.first_page <= gap.lowest_after <= gap.after <= book.end()
    }
  }
}

// The run that fills each gap.
fn take_runs(gaps: [Gap?], items: [Item], book: Shape) -> List<Run?> {
  proved require are_within(gaps, book)
  claim result.size == gaps.size and are_apart(result, items, book)

  var listed = Set.of(pages.typed(items).map(page => page.number))
  var runs = List<Run?>.filled(gaps.size, none)

  // Runs that have both ends typed go first, so that no other dots can take their pages.
  for at, found in gaps {
    invariant runs.size == gaps.size and every later in at..runs.size { runs[later] is none }
    invariant are_apart(runs, items, book) and is_tally(listed, runs, items)

    gap = found else continue
    run = free_run_below(gap.after, listed, book)
    if run.from == gap.before + 1 { record(run, at, edit runs, edit listed) }
  }

  for at, found in gaps {
    invariant runs.size == gaps.size
    invariant are_apart(runs, items, book) and is_tally(listed, runs, items)

    gap = found else continue
    if runs[at] is none {
      record(free_run_below(gap.lowest_after, listed, book), at, edit runs, edit listed)
    }
  }

  runs
}

spec fn takes(run: Run?, number: Int) -> Bool { run is some(it) and it.from <= number < it.to }

// Whether they have only untyped pages of the book, and no two have the same page.
spec fn are_apart(runs: [Run?], items: [Item], book: Shape) -> Bool {
  every at, found in runs {
    if found is some(run) {
      book.first_page <= run.from <= run.to <= book.end() and every number in run.from..run.to {
        not is_typed(number, items)
          and every other in 0..runs.size { other == at or not takes(runs[other], number) }
      }
    }
  }
}

// Whether it has just the pages that are typed or taken.
spec fn is_tally(listed: Set<Int>, runs: [Run?], items: [Item]) -> Bool {
  every number: Int {
    listed.has(number) == (is_typed(number, items) or any run in runs { takes(run, number) })
  }
}

// The unbroken run of the book's unlisted pages that ends just below `to`. It may be empty.
fn free_run_below(to: Int, listed: Set<Int>, book: Shape) -> Run {
  proved require book.first_page <= to
  claim book.first_page <= result.from <= to and result.to == to
  claim every number in result.from..to { not listed.has(number) }
  claim result.from == book.first_page or listed.has(result.from - 1)

  var from = to
  while from > book.first_page and not listed.has(from - 1) {
    invariant book.first_page <= from <= to and every number in from..to { not listed.has(number) }

    from -= 1
  }

  Run { from, to }
}

fn record(run: Run, at: Int, edit runs: List<Run?>, edit listed: Set<Int>) {
  proved require 0 <= at < runs.size and runs[at] is none and run.from <= run.to
  claim runs.size == (old runs).size
  claim every other, it in runs {
    if other == at { it == run } else { it == (old runs)[other] }
  }

  claim every number: Int {
    listed.has(number) == ((old listed).has(number) or run.from <= number < run.to)
  }

  runs[at] = run
  for number in run.from..run.to {
    invariant every other: Int {
      listed.has(other) == ((old listed).has(other) or run.from <= other < number)
    }

    listed.add(number)
  }
}

// The list with each run in the place of its dots.
fn spliced(items: [Item], runs: [Run?], book: Shape) -> List<Page> {
  proved require runs.size == items.size and are_apart(runs, items, book)
  claim keeps_typed(result, items) and adds_each_once(result, items, book)

  var seen = List<Page>()
  for at, item in items {
    invariant seen.filter(page => is_typed(page.number, items)).map(page => Item.page(page))
      == items[..at].filter(it => it is not :dots)
    invariant adds_each_once(seen, items, book)
    invariant every page in seen {
      is_typed(page.number, items) or any earlier in 0..at { takes(runs[earlier], page.number) }
    }

    if item is :page(page) {
      seen.push(page)
    } else if runs[at] is some(Run { from, to }) {
      added = List.filled_by(to - from, index => Page { number: from + index })
      proof filter_none(added, page => is_typed(page.number, items))
      proof filter_join(seen, added, page => is_typed(page.number, items))
      seen.append(added)
    }
  }

  seen
}

// The first of the two pages beside the dots that leaves their run in doubt.
fn unclear_page(gap: Gap, run: Run, listed: Set<Int>, book: Shape) -> Int? {
  if run.from != gap.before + 1 and not is_clean_break(run.from, gap.before, listed, book) {
    return gap.before
  }

  if run.to != gap.after and not is_clean_break(run.to, gap.after, listed, book) {
    return gap.after
  }

  none
}

// Whether a run may begin or stop just below `edge`, though it doesn't join the page that's typed
// on that side. Inside a gathering it might be supplying a lost leaf, and if the typed page lacks a
// neighbour, she may have meant the dots to run on from there.
fn is_clean_break(edge: Int, typed: Int, listed: Set<Int>, book: Shape) -> Bool {
  (edge - book.first_page) % book.gathering_pages() == 0
    and [typed - 1, typed + 1].all(number => listed.has(number) or not book.includes(number))
}
