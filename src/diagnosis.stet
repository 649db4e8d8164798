// Decides whether a single mistake of the binder's explains the pages that a copy shows.
part proofs/diagnosis

import ./bindery { Job, Placing, Stray, are_of_size, has_run, is_break, stacked }
import ./bundle { BoundLeaf, Bundle, are_pages_of, as_printed }
import ./counting
import ./intention { Intention }
import ./inventory { Inventory, is_backed_as, is_whole_copy, wrongly_backed }
import ./mistake { Mistake, suspects }
import ./pages { Page }
import ./paper { Leaf }
import ./plan { Plan }
import ./shape { Shape, Span }

pub type Verdict =
  | in_order
  | as_laid_out  // The copy is out of order, but just as the layout and the intended folds make it.
  | incomplete(Inventory)
  | wrongly_backed(List<(Page, Page)>)
  | explained(matches: List<Mistake>, tried: Int)
  | unexplained(tried: Int)

pub fn diagnose(plan: Plan, seen: [Page]) -> Verdict {
  // Each mistake that's offered is offered once, could be made in this book, and gives these very
  // pages, in this order and this way up. A slip that did a piece no harm isn't offered to explain
  // why that piece is upside down.
  claim if result is :explained(matches, _) {
    not matches.is_empty() and counting.has_no_repeats(matches) and every mistake in matches {
      mistake.is_known(plan)
        and mistake.job(plan).book(plan).pages() == seen
        and not mistake.upends_sound_piece(plan)
    }
  }

  // A copy is called incomplete just when it lacks a page, repeats one or has one from elsewhere.
  // Nothing is then put down to folding.
  claim (result is :incomplete(_)) == not is_whole_copy(plan.shape, seen)

  // The leaves that are named as missing are just the absent ones.
  claim if result is :incomplete(inventory) {
    inventory.names_absent_leaves(Job.intended(plan).book(plan).leaves(), seen)
  }

  // A jumbled copy is never passed as sound, and a sound one always is.
  claim (result is :in_order)
    == (seen.size == plan.shape.page_count() and every at, page in seen {
      page.number == plan.shape.first_page + at and page.head is :up
    })

  // Its pages are said to be wrongly backed only if they are.
  claim if result is :wrongly_backed(_) {
    not is_backed_as(as_printed(Job.intended(plan).book(plan).leaves()), seen)
  }

  // The layout is blamed only if the intended job gives these pages.
  claim if result is :as_laid_out { seen == Job.intended(plan).book(plan).pages() }

  // No known mistake is passed over in the gatherings that are disturbed. `is_always_found` shows
  // that there's no need to look in the others.
  claim if result is :explained(_, _) | :unexplained(_) {
    intended_pages = Job.intended(plan).book(plan).pages()
    seen != intended_pages and every mistake: Mistake {
      if mistake.is_known(plan)
          and mistake.span() == disturbed_gatherings(plan, intended_pages, seen)
          and not mistake.upends_sound_piece(plan)
          and mistake.job(plan).book(plan).pages() == seen {
        result is :explained(matches, _) and matches.has(mistake)
      }
    }
  }

  proof copy_in_order_is_whole(plan.shape, seen)
  intended = Intention.of(plan)
  inventory = Inventory.of(plan.shape, intended.leaves, seen)
  if not inventory.is_complete() { return :incomplete(inventory) }
  if plan.shape.is_in_order(seen) { return :in_order }
  if intended.blames_layout(seen) { return :as_laid_out }

  pairs = wrongly_backed(intended.leaves, seen)
  if not pairs.is_empty() { return :wrongly_backed(pairs) }

  tried = suspects(plan, disturbed_gatherings(plan, intended.pages, seen))
  matches = reproducing(plan, tried, seen)
  if matches.is_empty() { :unexplained(tried.size) } else { :explained(matches, tried.size) }
}

// Whether two lists of the book's pages differ in the place of this gathering.
pub spec fn differs_in(shape: Shape, gathering: Int, intended: [Page], seen: [Page]) -> Bool {
  start = 2 * (gathering * shape.slot_count())
  any at in start..start + 2 * shape.slot_count() { intended.get(at) != seen.get(at) }
}

pub spec fn differs_only_in(shape: Shape, span: Span, intended: [Page], seen: [Page]) -> Bool {
  every at in 0..shape.gatherings { span.has(at) or not differs_in(shape, at, intended, seen) }
}

pub spec fn is_disturbed_span(shape: Shape, span: Span, intended: [Page], seen: [Page]) -> Bool {
  Span { first, last } = span
  0 <= first <= last < shape.gatherings
    and differs_in(shape, first, intended, seen)
    and differs_in(shape, last, intended, seen)
    and differs_only_in(shape, span, intended, seen)
}

// From the first gathering in which two lists of the book's pages differ to the last.
pub fn disturbed_gatherings(plan: Plan, intended: [Page], seen: [Page]) -> Span {
  require intended.size == seen.size, seen.size == plan.shape.page_count()
  proved require intended != seen
  claim is_disturbed_span(plan.shape, result, intended, seen)

  size = plan.shape.gathering_pages()
  disturbed = bindery.in_turn(plan.shape.gatherings)
    .filter(at => intended.chunk(at, size) != seen.chunk(at, size))
  prove every at in 0..plan.shape.gatherings {
    differs_in(plan.shape, at, intended, seen)
      == (intended[at * size..at * size + size] != seen[at * size..at * size + size])
  } by {
    chunks_differ(plan.shape, at, size, intended, seen)
  }

  prove every at in 0..plan.shape.gatherings {
    disturbed.has(at) == differs_in(plan.shape, at, intended, seen)
  }

  prove every at in disturbed { disturbed[0] <= at <= disturbed[disturbed.size - 1] }
  prove every at in 0..seen.size {
    if disturbed.is_empty() { intended[at] == seen[at] }
  } by {
    prove 0 <= at / size < plan.shape.gatherings
    prove not differs_in(plan.shape, at / size, intended, seen)
    prove intended.get(at) == seen.get(at)
  }

  Span(disturbed[0], disturbed[disturbed.size - 1])
}

fn reproducing(plan: Plan, tried: [Mistake], seen: [Page]) -> List<Mistake> {
  claim every mistake in tried {
    result.has(mistake) == (mistake.job(plan).book(plan).pages() == seen)
  }

  claim every mistake in result { tried.has(mistake) }
  claim if counting.has_no_repeats(tried) { counting.has_no_repeats(result) }

  tried.filter(mistake => mistake.job(plan).book(plan).pages() == seen)
}
