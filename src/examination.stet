// What follows from the plan and the pages that the user has typed. It's kept between keys, since a
// search of a large book takes a moment.
import ./bindery { Job }
import ./bundle { Bundle }
import ./diagnosis { Verdict, diagnose }
import ./mistake { Mistake }
import ./pages { ListError, Page }
import ./plan { Plan }

pub type Outcome = blank | unreadable(ListError) | judged(seen: List<Page>, Verdict)

pub type Examination {
  pub readonly plan: Plan,
  pub readonly listed: Text,
  pub readonly intended: Bundle,
  pub readonly outcome: Outcome,
}
  // What's kept is never out of date with the plan and the list that are kept beside it.
  claim @intended == Job.intended(@plan).book(@plan)
  claim @outcome == judge(@plan, @listed)

pub fn Examination.new(plan: Plan, listed: Str) -> Examination {
  claim result.plan == plan and result.listed == listed

  Examination {
    plan,
    listed,
    intended: Job.intended(plan).book(plan),
    outcome: judge(plan, listed),
  }
}

fn judge(plan: Plan, listed: Str) -> Outcome {
  claim if pages.parse(listed) returns read_pages {
    read_pages.is_empty() or result == :judged(read_pages, diagnose(plan, read_pages))
  }

  // There's no verdict on a list that's blank or can't be read.
  claim if result is :judged(judged_pages, _) {
    pages.parse(listed) returns read_pages and read_pages == judged_pages and read_pages.size > 0
  }

  seen = pages.parse(listed) catch problem { return :unreadable(problem) }
  if seen.is_empty() { :blank } else { :judged(seen, diagnose(plan, seen)) }
}

// The mistakes that explain the copy.
pub fn Examination.matches(self) -> List<Mistake> {
  // The screens offer all that the search found, and only what gives the pages that were listed.
  claim if @outcome is :judged(_, :explained(found, _)) { result == found }
  claim every mistake in result {
    @outcome is :judged(seen, _) and mistake.job(@plan).book(@plan).pages() == seen
  }

  if @outcome is :judged(_, :explained(found, _)) { found } else { [] }
}

// False if a typed layout doesn't suit the intended folds.
pub fn Examination.folds_into_order(self) -> Bool {
  diagnosis.is_in_order(@plan, @intended.pages())
}
