// The single mistakes that a binder can make. Each changes one thing in the intended job.
import ./bindery { GatheringWork, Job, Placing, in_turn, placings }
import ./paper { Turn }
import ./plan { Plan, extent_after }

// A change to the order of a gathering's sections, or of a book's gatherings.
pub type Shuffle = swapped(first: Int, second: Int) | moved(from: Int, to: Int)

// A mistake in one gathering. `section` counts from the outside, as in `Shape.sections`.
pub type Slip =
  | fold_reversed(section: Int, fold: Int)
  | wrong_flap(section: Int, fold: Int)
  | folds_swapped(section: Int, fold: Int)  // This fold and the next.
  | sheet_turned(sheet: Int, Turn)
  | wrong_cut(sheet: Int)
  | piece_turned(section: Int, Turn)
  | section_upside_down(section: Int)
  | misnested(Shuffle)
  | left_in_front(section: Int)
  | left_behind(section: Int)
  | not_nested
  | upside_down

pub type Mistake =
  | within(gathering: Int, Slip)
  | misgathered(Shuffle)
  | tucked(guest: Int, host: Int)

// The mistakes that disturb the gatherings `first` and `last`, and none outside them.
pub fn suspects(plan: Plan, first: Int, last: Int) -> List<Mistake> {
  if first == last { return slips(plan).map(slip => Mistake.within(first, slip)) }
  shuffles(first, last).map(shuffle => Mistake.misgathered(shuffle))
    + [:tucked(last, first), :tucked(first, last)]
}

fn shuffles(first: Int, last: Int) -> List<Shuffle> {
  // For neighbours, all three are the same.
  if last == first + 1 { return [:swapped(first, last)] }
  [:swapped(first, last), :moved(first, last), :moved(last, first)]
}

fn slips(plan: Plan) -> List<Slip> {
  folding_slips(plan)
    + laying_slips(plan)
    + nesting_slips(plan.shape.sections().size)
    + [:upside_down]
}

fn folding_slips(plan: Plan) -> List<Slip> {
  var found = List<Slip>()
  for index, section in plan.shape.sections() {
    folds = plan.folds(section.piece)
    for fold in 0..folds.size { found.push(:fold_reversed(index, fold)) }
    for fold in 0..folds.size { found.push(:wrong_flap(index, fold)) }
    for fold in 0..folds.size - 1 {
      var swapped = copy folds
      swapped.swap(fold, fold + 1)
      is_possible = extent_after(plan.shape.extent_of(section.piece), swapped) is not none
      if is_possible { found.push(:folds_swapped(index, fold)) }
    }
  }

  found
}

fn laying_slips(plan: Plan) -> List<Slip> {
  var found = List<Slip>()
  for sheet in 0..plan.shape.sheets {
    for turn in Turn.all { found.push(:sheet_turned(sheet, turn)) }
  }

  if plan.shape.strip is none { return found }
  for sheet in 0..plan.shape.sheets { found.push(:wrong_cut(sheet)) }
  for section in 0..plan.shape.sections().size {
    for turn in Turn.all { found.push(:piece_turned(section, turn)) }
  }

  found
}

fn nesting_slips(section_count: Int) -> List<Slip> {
  var found = List<Slip>()
  if section_count == 1 { return found }

  for section in 0..section_count {
    found.push(:section_upside_down(section))
    for inner in section + 1..section_count {
      found.append(shuffles(section, inner).map(shuffle => Slip.misnested(shuffle)))
    }

    // Of two sections, it's the inner one that's said to be left out.
    if section > 0 or section_count > 2 {
      found.extend([:left_in_front(section), :left_behind(section)])
    }
  }

  if section_count > 2 { found.push(:not_nested) }
  found
}

// The intended job, with this one thing done wrongly.
pub fn Mistake.job(self, plan: Plan) -> Job {
  var job = Job.intended(plan)
  count = plan.shape.gatherings
  match self {
    :within(gathering, slip) => slip.apply(edit job.gatherings[gathering])
    :misgathered(shuffle) => job.order = placings(shuffle.order(count), :after)
    :tucked(guest, host) => {
      job.order.remove(guest)
      job.order.insert(if host < guest { host + 1 } else { host }, Placing {
        index: guest,
        position: :inside,
      })
    }
  }

  job
}

fn Shuffle.order(self, count: Int) -> List<Int> {
  var order = in_turn(count)
  match self {
    :swapped(first, second) => order.swap(first, second)
    :moved(from, to) => {
      order.remove(from)
      order.insert(to, from)
    }
  }

  order
}

fn Slip.apply(self, edit work: GatheringWork) {
  count = work.sections.size
  match self {
    :fold_reversed(section, at) => {
      edit fold = work.sections[section].folds[at]
      fold = fold.reversed()
    }
    :wrong_flap(section, at) => {
      edit flap = work.sections[section].folds[at].flap
      flap = flap.opposite()
    }
    :folds_swapped(section, at) => work.sections[section].folds.swap(at, at + 1)
    :sheet_turned(sheet, turn) => work.sheets[sheet].turn = turn
    :wrong_cut(sheet) =>
      work.sheets[sheet].strip = work.sheets[sheet].strip.map(it => it.opposite())
    :piece_turned(section, turn) => work.sections[section].turn = turn
    :section_upside_down(section) => work.sections[section].is_upside_down = true
    :misnested(shuffle) => work.nesting = placings(shuffle.order(count), :inside)
    :left_in_front(section) =>
      work.nesting = placings([section], :after) + nested_without(section, count)
    :left_behind(section) =>
      work.nesting = nested_without(section, count) + placings([section], :after)
    :not_nested => work.nesting = placings(in_turn(count), :after)
    :upside_down => work.is_upside_down = true
  }
}

fn nested_without(section: Int, count: Int) -> List<Placing> {
  placings(in_turn(count).filter(other => other != section), :inside)
}
