// A run of consecutive gatherings, judged as though it were the whole copy.
import ./diagnosis { Verdict, diagnose }
import ./inventory { is_whole_copy }
import ./mistake { Mistake }
import ./pages { Page }
import ./plan { Plan }
import ./shape { Shape, Span }

pub type Stretch {
  // Its gatherings, as the book numbers them. Its plan and verdict count them from 0.
  pub readonly span: Span,
  pub readonly plan: Plan,
  pub readonly seen: List<Page>,
  pub readonly verdict: Verdict,
}
  claim @plan.shape.gatherings == @span.last - @span.first + 1
  claim @verdict == diagnose(@plan, @seen)
  claim (@verdict is :in_order) == are_in_order(@plan.shape, @seen)

// Judges these pages as a copy of some of the book's gatherings.
pub fn Stretch.new(whole: Plan, span: Span, seen: [Page]) -> Stretch {
  claim result.span == span and result.plan.is_excerpt_of(whole, span) and result.seen == seen

  plan = whole.excerpt(span)
  Stretch { span, verdict: diagnose(plan, seen), plan, seen: copy seen }
}

// Whether it has just the pages that were printed for it, upright and in order.
pub spec fn Stretch.is_sound(self) -> Bool { are_in_order(@plan.shape, @seen) }

spec fn are_in_order(shape: Shape, seen: [Page]) -> Bool {
  seen.size == shape.end() - shape.first_page
    and every at, page in seen { page.number == shape.first_page + at and page.head is :up }
}

pub fn Stretch.is_fault(self) -> Bool {
  claim result == not @is_sound()

  @verdict is not :in_order
}

// The mistakes that explain it, with their gatherings numbered as in the book.
pub fn Stretch.matches(self) -> List<Mistake> {
  // A mistake is offered only for a stretch that lacks nothing.
  claim result.is_empty() or (@verdict is :explained(_, _) and is_whole_copy(@plan.shape, @seen))

  // All that the search found is offered, and only what gives the pages that were listed.
  claim if @verdict is :explained(found, _) {
    result.size == found.size and every at, mistake in found {
      result[at] == mistake.shifted(@span.first) and mistake.job(@plan).book(@plan).pages() == @seen
    }
  }

  if @verdict is :explained(found, _) {
    found.map(mistake => mistake.shifted(@span.first))
  } else {
    []
  }
}
