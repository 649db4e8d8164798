// A run of consecutive gatherings, judged as though it were the whole copy.
import ./bindery { Job }
import ./bundle { Bundle }
import ./diagnosis { Verdict, diagnose }
import ./inventory { is_whole_copy }
import ./mistake { Mistake }
import ./pages { Page }
import ./plan { Plan }
import ./shape { Shape }

pub type Stretch {
  // How many of the book's gatherings come before it. Its plan and verdict count its own from 0.
  pub readonly first: Int,
  pub readonly plan: Plan,
  pub readonly seen: List<Page>,
  pub readonly verdict: Verdict,
}
  claim @verdict == diagnose(@plan, @seen)
  claim (@verdict is :in_order) == are_in_order(@plan.shape, @seen)

// Judges these pages as a copy of the book's gatherings `first..end`.
pub fn Stretch.new(whole: Plan, first: Int, end: Int, seen: [Page]) -> Stretch {
  claim result.first == first and result.plan.shape.gatherings == end - first
  claim result.plan.is_excerpt_of(whole, first) and result.seen == seen

  plan = whole.excerpt(first, end)
  Stretch { first, verdict: diagnose(plan, seen), plan, seen: copy seen }
}

// The book's gathering after its last.
pub fn Stretch.end(self) -> Int { @first + @plan.shape.gatherings }

pub spec fn Stretch.has(self, gathering: Int) -> Bool {
  @first <= gathering < @first + @plan.shape.gatherings
}

// Whether it has just the pages that were printed for it, upright and in order.
pub spec fn Stretch.is_sound(self) -> Bool { are_in_order(@plan.shape, @seen) }

spec fn are_in_order(shape: Shape, seen: [Page]) -> Bool {
  seen.size == shape.end() - shape.first_page
    and every at, page in seen { page.number == shape.first_page + at and page.head is :up }
}

pub fn Stretch.is_fault(self) -> Bool {
  claim result == not @is_sound()

  @verdict is not :in_order
}

pub fn Stretch.intended(self) -> Bundle { Job.intended(@plan).book(@plan) }

// The mistakes that explain it, with their gatherings numbered as in the book.
pub fn Stretch.matches(self) -> List<Mistake> {
  // A mistake is offered only for a stretch that lacks nothing.
  claim result.is_empty() or (@verdict is :explained(_, _) and is_whole_copy(@plan.shape, @seen))

  // All that the search found is offered, and only what gives the pages that were listed.
  claim if @verdict is :explained(found, _) {
    result.size == found.size and every at, mistake in found {
      result[at] == mistake.shifted(@first) and mistake.job(@plan).book(@plan).pages() == @seen
    }
  }

  if @verdict is :explained(found, _) { found.map(mistake => mistake.shifted(@first)) } else { [] }
}
