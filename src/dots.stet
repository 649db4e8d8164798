// Fills in the pages that the dots in a list stand for.
import ./pages { Item, ListError, Page }
import ./shape { Shape }

// The book's pages that are typed around a set of dots. The list's start and end count as lying
// just outside the book.
data Gap { before: Int, after: Int, lowest_after: Int }

// The pages `from..to`, which a set of dots stands for.
data Run { from: Int, to: Int }

pub fn fill(items: [Item], book: Shape) -> List<Page> {
  proved require book.is_in_range()

  // A list with no dots is left as it was typed.
  claim if not items.has(:dots) { succeeds and result.map(page => Item.page(page)) == items }

  // Without the pages that the dots add, it's the list that was typed, in that order and way up.
  claim if succeeds {
    result.filter(page => is_typed(page.number, items)).map(page => Item.page(page))
      == items.filter(item => item is not :dots)
  }

  // What they add is upright and of the book, and none of it is repeated.
  claim if succeeds { adds_each_once(result, items, book) }

  if not items.has(:dots) { return pages.typed(items) }

  gaps = gaps_in(items, book)
  var listed = Set.of(pages.typed(items).map(page => page.number))
  runs = take_runs(gaps, edit listed, book)
  for at, run in runs {
    if gaps[at] is some(gap) and run is some(taken) {
      if unclear_page(gap, taken, listed, book) is some(page) { fail ListError.unclear_dots(page) }
    }
  }

  var seen = List<Page>()
  for at, item in items {
    if item is :page(page) { seen.push(page) }
    if runs[at] is some(Run { from, to }) {
      seen.append(List.filled_by(to - from, index => Page { number: from + index }))
    }
  }

  seen
}

spec fn is_typed(number: Int, items: [Item]) -> Bool {
  any item in items { item is :page(page) and page.number == number }
}

spec fn adds_each_once(seen: [Page], items: [Item], book: Shape) -> Bool {
  every at, page in seen {
    if not is_typed(page.number, items) {
      page.head is :up
        and book.has_page(page.number)
        and every earlier in 0..at { seen[earlier].number != page.number }
    }
  }
}

// For each item, the gap that it fills. Dots with no page of the book between them act as one, so
// only the first of them has a gap.
fn gaps_in(items: [Item], book: Shape) -> List<Gap?> {
  proved require book.is_in_range()

  var after = book.last_page() + 1, lowest_after = after
  var ahead = List.filled(items.size, (after, lowest_after))
  for at, item in reverse items {
    if item is :page(page) and book.includes(page.number) {
      (after, lowest_after) = (page.number, min(page.number, lowest_after))
    }

    ahead[at] = (after, lowest_after)
  }

  var gaps = List<Gap?>.filled(items.size, none)
  var last: Int? = book.first_page - 1
  for at, item in items {
    match item {
      :page(page) => if book.includes(page.number) { last = page.number }
      :dots => if last.take() is some(before) {
        gaps[at] = Gap { before, after: ahead[at].0, lowest_after: ahead[at].1 }
      }
    }
  }

  gaps
}

// The run that fills each gap. `listed` starts with the typed pages, and gains those that are
// taken.
fn take_runs(gaps: [Gap?], edit listed: Set<Int>, book: Shape) -> List<Run?> {
  var runs = List<Run?>.filled(gaps.size, none)

  // Runs that have both ends typed go first, so that no other dots can take their pages.
  for at, found in gaps {
    gap = found else continue
    run = free_run_below(gap.after, listed, book)
    if run.from == gap.before + 1 {
      run.add_to(edit listed)
      runs[at] = run
    }
  }

  for at, found in gaps {
    gap = found else continue
    if runs[at] is none {
      run = free_run_below(gap.lowest_after, listed, book)
      run.add_to(edit listed)
      runs[at] = run
    }
  }

  runs
}

// The unbroken run of the book's unlisted pages that ends just below `to`. It may be empty.
fn free_run_below(to: Int, listed: Set<Int>, book: Shape) -> Run {
  var from = to
  while from > book.first_page and not listed.has(from - 1) { from -= 1 }
  Run { from, to }
}

fn Run.add_to(self, edit listed: Set<Int>) {
  for number in @from..@to { listed.add(number) }
}

// The first of the two pages beside the dots that leaves their run in doubt.
fn unclear_page(gap: Gap, run: Run, listed: Set<Int>, book: Shape) -> Int? {
  if run.from != gap.before + 1 and not is_clean_break(run.from, gap.before, listed, book) {
    return gap.before
  }

  if run.to != gap.after and not is_clean_break(run.to, gap.after, listed, book) {
    return gap.after
  }

  none
}

// Whether a run may begin or stop just below `edge`, though it doesn't join the page that's typed
// on that side. Inside a gathering it might be supplying a lost leaf, and if the typed page lacks a
// neighbour, she may have meant the dots to run on from there.
fn is_clean_break(edge: Int, typed: Int, listed: Set<Int>, book: Shape) -> Bool {
  (edge - book.first_page) % book.gathering_pages() == 0
    and [typed - 1, typed + 1].all(number => listed.has(number) or not book.includes(number))
}
