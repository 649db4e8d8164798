// Decides whether a single mistake of the binder's explains the pages that a copy shows.
import ./bindery { Job }
import ./bundle { as_printed }
import ./counting
import ./inventory { Inventory, is_backed_as, is_whole_copy, shows_every_page, wrongly_backed }
import ./mistake { Mistake, suspects }
import ./pages { Page }
import ./plan { Plan }

pub type Verdict =
  | in_order
  | as_laid_out  // The copy is out of order, but just as the layout and the intended folds make it.
  | incomplete(Inventory)
  | wrongly_backed(List<(Page, Page)>)
  | explained(matches: List<Mistake>, tried: Int)
  | unexplained(tried: Int)

pub fn is_in_order(plan: Plan, shown: [Page]) -> Bool {
  shown
    == List.filled_by(plan.shape.page_count(), at => Page { number: plan.shape.first_page + at })
}

pub fn diagnose(plan: Plan, seen: [Page]) -> Verdict {
  // A mistake is offered only if it gives these very pages, in this order and this way up.
  claim if result is :explained(matches, _) {
    not matches.is_empty()
      and every mistake in matches { mistake.job(plan).book(plan).pages() == seen }
  }

  // If any page is absent, that's the verdict, and nothing is put down to folding.
  claim result is :incomplete(_) or shows_every_page(plan.shape, seen)

  // A copy is called incomplete just when it lacks a page, repeats one or has one from elsewhere.
  claim (result is :incomplete(_)) == not is_whole_copy(plan.shape, seen)
  claim if result is :incomplete(inventory) {
    inventory.names_absent_leaves(Job.intended(plan).book(plan).leaves(), seen)
  }

  // A jumbled copy is never passed as sound, and a sound one always is.
  claim (result is :in_order)
    == (seen.size == plan.shape.page_count() and every at, page in seen {
      page.number == plan.shape.first_page + at and page.head is :up
    })

  // Its pages are said to be wrongly backed only if they are.
  claim if result is :wrongly_backed(_) {
    not is_backed_as(as_printed(Job.intended(plan).book(plan).leaves()), seen)
  }

  prove if seen.size == plan.shape.end() - plan.shape.first_page
      and every at, page in seen { page.number == plan.shape.first_page + at } {
    is_whole_copy(plan.shape, seen)
  } by {
    counting.range_has_each_once(pages.numbers(seen), plan.shape.first_page)
  }

  intended = Job.intended(plan).book(plan)
  inventory = Inventory.of(plan.shape, intended.leaves(), seen)
  if not inventory.is_complete() { return :incomplete(inventory) }
  if is_in_order(plan, seen) { return :in_order }

  pairs = wrongly_backed(intended.leaves(), seen)
  if not pairs.is_empty() { return :wrongly_backed(pairs) }

  (first, last) = disturbed_gatherings(plan, intended.pages(), seen) else return :as_laid_out
  tried = suspects(plan, first, last)
  matches = reproducing(plan, tried, seen)
  if matches.is_empty() { :unexplained(tried.size) } else { :explained(matches, tried.size) }
}

// The first and the last gathering in which two lists of the book's pages differ.
pub fn disturbed_gatherings(plan: Plan, intended: [Page], seen: [Page]) -> (Int, Int)? {
  require intended.size == seen.size

  size = plan.shape.gathering_pages()
  disturbed = bindery.in_turn(plan.shape.gatherings)
    .filter(at => intended.chunk(at, size) != seen.chunk(at, size))
  (try disturbed.first(), try disturbed.last())
}

fn reproducing(plan: Plan, tried: [Mistake], seen: [Page]) -> List<Mistake> {
  claim every mistake in tried {
    result.has(mistake) == (mistake.job(plan).book(plan).pages() == seen)
  }

  claim every mistake in result { tried.has(mistake) }

  tried.filter(mistake => mistake.job(plan).book(plan).pages() == seen)
}
