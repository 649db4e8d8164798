// A run of consecutive gatherings, judged as though it were the whole copy.
import ./bindery { Job }
import ./bundle { Bundle }
import ./diagnosis { Verdict, diagnose }
import ./inventory { is_whole_copy }
import ./mistake { Mistake }
import ./pages { Page }
import ./plan { Plan }

pub type Stretch {
  // How many of the book's gatherings come before it. Its plan and verdict count its own from 0.
  pub readonly first: Int,
  pub readonly plan: Plan,
  pub readonly seen: List<Page>,
  pub readonly verdict: Verdict,
}
  claim @verdict == diagnose(@plan, @seen)

// Judges these pages as a copy of the book's gatherings `first..end`.
pub fn Stretch.new(book: Plan, first: Int, end: Int, seen: [Page]) -> Stretch {
  claim result.first == first and result.plan == book.excerpt(first, end) and result.seen == seen

  plan = book.excerpt(first, end)
  Stretch { first, verdict: diagnose(plan, seen), plan, seen: copy seen }
}

// The book's gathering after its last.
pub fn Stretch.end(self) -> Int { @first + @plan.shape.gatherings }

pub fn Stretch.is_fault(self) -> Bool { @verdict is not :in_order }

pub fn Stretch.intended(self) -> Bundle { Job.intended(@plan).book(@plan) }

// The mistakes that explain it, with their gatherings numbered as in the book.
pub fn Stretch.matches(self) -> List<Mistake> {
  // A mistake is offered only for a stretch that lacks nothing.
  claim result.is_empty() or (@verdict is :explained(_, _) and is_whole_copy(@plan.shape, @seen))

  // All that the search found is offered, and only what gives the pages that were listed.
  claim if @verdict is :explained(found, _) {
    result.size == found.size and every at, mistake in found {
      result[at] == mistake.shifted(@first) and mistake.job(@plan).book(@plan).pages() == @seen
    }
  }

  if @verdict is :explained(found, _) { found.map(mistake => mistake.shifted(@first)) } else { [] }
}
