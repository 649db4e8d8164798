// What follows from the plan and the pages that the user has typed. It's kept between keys, since a
// search of a large book takes a moment.
import ./bindery { Job }
import ./bundle { Bundle }
import ./diagnosis
import ./division { Boundary }
import ./mistake { Mistake }
import ./pages { ListError, Page }
import ./plan { Plan }
import ./stretch { Stretch }

pub type Outcome = blank | unreadable(ListError) | judged(List<Frozen<Stretch>>)

pub type Examination {
  pub readonly plan: Plan,
  pub readonly listed: Text,
  pub readonly intended: Bundle,
  pub readonly outcome: Outcome,
}
  // What's kept is never out of date with the plan and the list that are kept beside it.
  claim @intended == Job.intended(@plan).book(@plan)
  claim @outcome == judge(@plan, @listed)

pub fn Examination.new(plan: Plan, listed: Str) -> Examination {
  claim result.plan == plan and result.listed == listed

  Examination {
    plan,
    listed,
    intended: Job.intended(plan).book(plan),
    outcome: judge(plan, listed),
  }
}

fn judge(plan: Plan, listed: Str) -> Outcome {
  claim if pages.parse(listed) returns read_pages {
    read_pages.is_empty() or result == :judged(collate(plan, read_pages))
  }

  // There's no verdict on a list that's blank or can't be read.
  claim if result is :judged(_) {
    pages.parse(listed) returns read_pages and read_pages.size > 0
  }

  seen = pages.parse(listed) catch problem { return :unreadable(problem) }
  if seen.is_empty() { :blank } else { :judged(collate(plan, seen)) }
}

fn collate(plan: Plan, seen: [Page]) -> List<Frozen<Stretch>> {
  count = plan.shape.gatherings
  found: List<Boundary> = if diagnosis.is_in_order(plan, Job.intended(plan).book(plan).pages()) {
    division.boundaries(seen.map(page => plan.shape.gathering_with(page.number)), count)
  } else {
    [Boundary { gatherings: 0, pages: 0 }, Boundary { gatherings: count, pages: seen.size }]
  }

  List.filled_by(found.size - 1, at => {
    (from, to) = (found[at], found[at + 1])
    Frozen.of(Stretch.new(plan, from.gatherings, to.gatherings, seen[from.pages..to.pages]))
  })
}

// The stretches that aren't complete and in order.
pub fn Examination.faults(self) -> List<Frozen<Stretch>> {
  if @outcome is :judged(stretches) { stretches.filter(it => it.is_fault()) } else { [] }
}

// The mistakes that are on offer, fault by fault.
pub fn Examination.matches(self) -> List<Mistake> { @faults().flat_map(fault => fault.matches()) }

// False if a typed layout doesn't suit the intended folds.
pub fn Examination.folds_into_order(self) -> Bool {
  diagnosis.is_in_order(@plan, @intended.pages())
}
