// What follows from the plan and the pages that the user has typed. It's kept between keys, since a
// search of a large book takes a moment.
import ./collation { Known, collate, have_each_gathering }
import ./dots
import ./intention { Intention }
import ./mistake { Mistake }
import ./pages { ListError }
import ./plan { Plan }
import ./stretch { Stretch }

pub type Outcome = blank | refused(ListError) | judged(List<Frozen<Stretch>>)

pub type Examination {
  pub readonly plan: Plan,
  pub readonly listed: Text,
  pub readonly intended: Intention,
  pub readonly outcome: Outcome,
  known: Known,
}
  // What's kept is never out of date with the plan and the list that are kept beside it.
  claim @intended == Intention.of(@plan)
  claim @outcome == judge(@plan, @intended, @listed, @known)
  claim if @outcome is :judged(stretches) { have_each_gathering(stretches, @plan.shape.gatherings) }

pub fn Examination.new(plan: Plan, listed: Str) -> Examination {
  claim result.plan == plan and result.listed == listed

  intended = Intention.of(plan)
  known: Known = Map()
  outcome = judge(plan, intended, listed, known)
  Examination { plan, listed, intended, outcome, known }
}

// Examines another list, without searching again in the stretches that haven't changed.
pub fn Examination.relist(edit self, listed: Str) {
  claim @plan == old @plan and @listed == listed

  // A half-typed number can run the whole copy into one incomplete stretch for a key or two. That's
  // quick to judge, and mustn't displace what has been searched.
  if @outcome is :judged(stretches) {
    for stretch in stretches {
      if stretch.verdict is not :incomplete(_) { @known[stretch.span.first] = stretch }
    }
  }

  @listed = listed
  @outcome = judge(@plan, @intended, listed, @known)
}

fn judge(plan: Plan, intended: Intention, listed: Str, known: Known) -> Outcome {
  claim if pages.parse(listed) returns items {
    if items.size > 0 and dots.fill(items, plan.shape) returns seen {
      result == :judged(collate(plan, intended, seen, known))
    }
  }

  // There's no verdict on a list that's blank, can't be read or has unclear dots.
  claim if result is :judged(_) {
    pages.parse(listed) returns items and items.size > 0 and dots.fill(items, plan.shape) returns _
  }

  claim if result is :judged(stretches) { have_each_gathering(stretches, plan.shape.gatherings) }

  items = pages.parse(listed) catch problem { return :refused(problem) }
  if items.is_empty() { return :blank }
  seen = dots.fill(items, plan.shape) catch problem { return :refused(problem) }
  :judged(collate(plan, intended, seen, known))
}

// The stretches that aren't complete and in order.
pub fn Examination.faults(self) -> List<Frozen<Stretch>> {
  // Each gathering is either in exactly one fault, or is in none and in a stretch that's sound.
  claim if @outcome is :judged(stretches) {
    every gathering in 0..@plan.shape.gatherings {
      result.count(it => it.span.has(gathering))
          + stretches.count(it => it.span.has(gathering) and it.is_sound())
        == 1
    }
  }

  :judged(stretches) = @outcome else return []
  var faults = List<Frozen<Stretch>>()
  for at, stretch in stretches {
    invariant every gathering: Int {
      faults.count(it => it.span.has(gathering))
          + stretches[..at].count(it => it.span.has(gathering) and it.is_sound())
        == stretches[..at].count(it => it.span.has(gathering))
    }

    if stretch.is_fault() { faults.push(stretch) }
  }

  faults
}

// The mistakes that are on offer, fault by fault.
pub fn Examination.matches(self) -> List<Mistake> {
  claim every mistake: Mistake {
    result.has(mistake) == any fault in @faults() { fault.matches().has(mistake) }
  }

  @faults().flat_map(fault => fault.matches())
}
