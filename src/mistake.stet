// The single mistakes that a binder can make. Each changes one thing in the intended job.
import ./bindery { GatheringWork, Job, Placing, in_turn, placings }
import ./bundle { Piece }
import ./paper { Turn }
import ./plan { Plan, extent_after }
import ./shape { Shape }

// A change to the order of a gathering's sections, or of a book's gatherings.
pub type Shuffle = swapped(first: Int, second: Int) | moved(from: Int, to: Int)

// A mistake in one gathering. `section` counts from the outside, as in `Shape.sections`.
pub type Slip =
  | fold_reversed(section: Int, fold: Int)
  | wrong_flap(section: Int, fold: Int)
  | folds_swapped(section: Int, fold: Int)  // This fold and the next.
  | sheet_turned(sheet: Int, Turn)
  | wrong_cut(sheet: Int)
  | piece_turned(section: Int, Turn)
  | section_upside_down(section: Int)
  | misnested(Shuffle)
  | left_in_front(section: Int)
  | left_behind(section: Int)
  | not_nested
  | upside_down

pub type Mistake =
  | within(gathering: Int, Slip)
  | misgathered(Shuffle)
  | tucked(guest: Int, host: Int)

// Whether this is one of the mistakes that README.md lists, and could be made in this book.
pub spec fn Mistake.is_known(self, plan: Plan) -> Bool {
  count = plan.shape.gatherings
  match self {
    :within(gathering, slip) => 0 <= gathering < count and slip.is_known(plan)
    :misgathered(shuffle) => shuffle.is_known(count)
    :tucked(guest, host) => 0 <= guest < count and 0 <= host < count and guest != host
  }
}

// Each order has one name, so a move by one place is known as a swap.
pub spec fn Shuffle.is_known(self, count: Int) -> Bool {
  match self {
    :swapped(first, second) => 0 <= first < second < count
    :moved(from, to) => 0 <= from < count and 0 <= to < count and (from + 1 < to or to + 1 < from)
  }
}

pub spec fn Slip.is_known(self, plan: Plan) -> Bool {
  @is_in_folding(plan)
    or @is_in_laying(plan.shape)
    or @is_in_nesting(plan.shape.section_count())
    or self is :upside_down
}

spec fn Slip.is_in_folding(self, plan: Plan) -> Bool {
  match self {
    :fold_reversed(section, fold) | :wrong_flap(section, fold) => has_fold(plan, section, fold)
    :folds_swapped(section, fold) => has_fold(plan, section, fold)
      and has_fold(plan, section, fold + 1)
      and can_swap_folds(plan, plan.shape.section(section).piece, fold)
    else => false
  }
}

spec fn has_fold(plan: Plan, section: Int, fold: Int) -> Bool {
  0 <= section < plan.shape.section_count()
    and 0 <= fold < plan.folds(plan.shape.section(section).piece).size
}

spec fn Slip.is_in_laying(self, shape: Shape) -> Bool {
  match self {
    :sheet_turned(sheet, _) => 0 <= sheet < shape.sheets
    :wrong_cut(sheet) => shape.strip is not none and 0 <= sheet < shape.sheets
    :piece_turned(section, _) => shape.strip is not none and 0 <= section < shape.section_count()
    else => false
  }
}

// With fewer than three sections, some of these are other slips by another name, and are left out.
spec fn Slip.is_in_nesting(self, count: Int) -> Bool {
  match self {
    :section_upside_down(section) => count > 1 and 0 <= section < count
    :misnested(shuffle) => shuffle.is_known(count)
    :left_in_front(section) | :left_behind(section) =>
      0 <= section < count and (count > 2 or section == 1)
    :not_nested => count > 2
    else => false
  }
}

// The first and the last gathering that it involves.
pub spec fn Mistake.span(self) -> (Int, Int) {
  match self {
    :within(gathering, _) => (gathering, gathering)
    :misgathered(shuffle) => shuffle.span()
    :tucked(guest, host) => (min(guest, host), max(guest, host))
  }
}

pub spec fn Shuffle.span(self) -> (Int, Int) {
  match self {
    :swapped(one, other) | :moved(one, other) => (min(one, other), max(one, other))
  }
}

// The mistakes that disturb the gatherings `first` and `last`, and none outside them.
pub fn suspects(plan: Plan, first: Int, last: Int) -> List<Mistake> {
  require 0 <= first <= last < plan.shape.gatherings
  claim every mistake: Mistake {
    result.has(mistake) == (mistake.is_known(plan) and mistake.span() == (first, last))
  }

  if first == last { return slips(plan).map(slip => Mistake.within(first, slip)) }
  shuffles(first, last).map(shuffle => Mistake.misgathered(shuffle))
    + [:tucked(last, first), :tucked(first, last)]
}

fn shuffles(first: Int, last: Int) -> List<Shuffle> {
  proved require 0 <= first < last
  claim every shuffle: Shuffle {
    result.has(shuffle) == (shuffle.is_known(last + 1) and shuffle.span() == (first, last))
  }

  // For neighbours, all three are the same.
  if last == first + 1 { return [:swapped(first, last)] }
  [:swapped(first, last), :moved(first, last), :moved(last, first)]
}

fn slips(plan: Plan) -> List<Slip> {
  folding_slips(plan)
    + laying_slips(plan)
    + nesting_slips(plan.shape.sections().size)
    + [:upside_down]
}

fn folding_slips(plan: Plan) -> List<Slip> {
  claim every slip: Slip { result.has(slip) == slip.is_in_folding(plan) }

  var found = List<Slip>()
  for index, section in plan.shape.sections() {
    invariant every slip: Slip {
      found.has(slip) == (slip.is_in_folding(plan) and slip.outermost_section() < index)
    }

    found.append(folding_slips_of(plan, index, section.piece))
  }

  found
}

fn folding_slips_of(plan: Plan, section: Int, piece: Piece) -> List<Slip> {
  proved require 0 <= section < plan.shape.section_count()
  proved require piece == plan.shape.section(section).piece
  claim every slip: Slip {
    result.has(slip) == (slip.is_in_folding(plan) and slip.outermost_section() == section)
  }

  count = plan.folds(piece).size
  var found = List<Slip>()
  for fold in 0..count {
    invariant every slip: Slip {
      found.has(slip) == (slip is :fold_reversed(part, at) and part == section and 0 <= at < fold)
    }

    found.push(:fold_reversed(section, fold))
  }

  spec reversals = found
  for fold in 0..count {
    invariant every slip: Slip {
      found.has(slip)
        == (reversals.has(slip)
          or (slip is :wrong_flap(part, at) and part == section and 0 <= at < fold))
    }

    found.push(:wrong_flap(section, fold))
  }

  spec unswapped = found
  for fold in 0..count - 1 {
    invariant every slip: Slip {
      found.has(slip) == match slip {
        :folds_swapped(part, at) => part == section and at < fold and slip.is_in_folding(plan)
        else => unswapped.has(slip)
      }
    }

    if can_swap_folds(plan, piece, fold) { found.push(:folds_swapped(section, fold)) }
  }

  found
}

// The search lists slips in folding and nesting by this.
spec fn Slip.outermost_section(self) -> Int {
  match self {
    :fold_reversed(section, _) | :wrong_flap(section, _) | :folds_swapped(section, _) => section
    :section_upside_down(section) | :left_in_front(section) | :left_behind(section) => section
    :misnested(shuffle) => shuffle.span().0
    else => 0
  }
}

// Whether a fold could be made after the one that should follow it.
fn can_swap_folds(plan: Plan, piece: Piece, fold: Int) -> Bool {
  var swapped = copy plan.folds(piece)
  swapped.swap(fold, fold + 1)
  extent_after(plan.shape.extent_of(piece), swapped) is not none
}

fn laying_slips(plan: Plan) -> List<Slip> {
  claim every slip: Slip { result.has(slip) == slip.is_in_laying(plan.shape) }

  var found = List<Slip>()
  for sheet in 0..plan.shape.sheets {
    invariant every slip: Slip {
      found.has(slip) == (slip is :sheet_turned(turned, _) and 0 <= turned < sheet)
    }

    for turn in Turn.all { found.push(:sheet_turned(sheet, turn)) }
  }

  if plan.shape.strip is none { return found }
  spec turnings = found
  for sheet in 0..plan.shape.sheets {
    invariant every slip: Slip {
      found.has(slip) == (turnings.has(slip) or (slip is :wrong_cut(cut) and 0 <= cut < sheet))
    }

    found.push(:wrong_cut(sheet))
  }

  for section in 0..plan.shape.sections().size {
    invariant every slip: Slip {
      found.has(slip)
        == (slip.is_in_laying(plan.shape)
          and not (slip is :piece_turned(later, _) and later >= section))
    }

    for turn in Turn.all { found.push(:piece_turned(section, turn)) }
  }

  found
}

fn nesting_slips(section_count: Int) -> List<Slip> {
  claim every slip: Slip { result.has(slip) == slip.is_in_nesting(section_count) }

  var found = List<Slip>()
  if section_count == 1 { return found }

  for section in 0..section_count {
    invariant every slip: Slip {
      found.has(slip)
        == (slip.is_in_nesting(section_count)
          and slip is not :not_nested
          and slip.outermost_section() < section)
    }

    found.push(:section_upside_down(section))
    spec earlier = found
    for inner in section + 1..section_count {
      invariant every slip: Slip {
        found.has(slip)
          == (earlier.has(slip)
            or (slip is :misnested(how) and how.is_known(inner) and how.span().0 == section))
      }

      found.append(shuffles(section, inner).map(shuffle => Slip.misnested(shuffle)))
    }

    // Of two sections, it's the inner one that's said to be left out.
    if section > 0 or section_count > 2 {
      found.extend([:left_in_front(section), :left_behind(section)])
    }
  }

  if section_count > 2 { found.push(:not_nested) }
  found
}

// The intended job, with this one thing done wrongly.
pub fn Mistake.job(self, plan: Plan) -> Job {
  var job = Job.intended(plan)
  count = plan.shape.gatherings
  match self {
    :within(gathering, slip) => slip.apply(edit job.gatherings[gathering])
    :misgathered(shuffle) => job.order = placings(shuffle.order(count), :after)
    :tucked(guest, host) => {
      job.order.remove(guest)
      job.order.insert(if host < guest { host + 1 } else { host }, Placing {
        index: guest,
        position: :inside,
      })
    }
  }

  job
}

fn Shuffle.order(self, count: Int) -> List<Int> {
  var order = in_turn(count)
  match self {
    :swapped(first, second) => order.swap(first, second)
    :moved(from, to) => {
      order.remove(from)
      order.insert(to, from)
    }
  }

  order
}

fn Slip.apply(self, edit work: GatheringWork) {
  count = work.sections.size
  match self {
    :fold_reversed(section, at) => {
      edit fold = work.sections[section].folds[at]
      fold = fold.reversed()
    }
    :wrong_flap(section, at) => {
      edit flap = work.sections[section].folds[at].flap
      flap = flap.opposite()
    }
    :folds_swapped(section, at) => work.sections[section].folds.swap(at, at + 1)
    :sheet_turned(sheet, turn) => work.sheets[sheet].turn = turn
    :wrong_cut(sheet) =>
      work.sheets[sheet].strip = work.sheets[sheet].strip.map(it => it.opposite())
    :piece_turned(section, turn) => work.sections[section].turn = turn
    :section_upside_down(section) => work.sections[section].is_upside_down = true
    :misnested(shuffle) => work.nesting = placings(shuffle.order(count), :inside)
    :left_in_front(section) =>
      work.nesting = placings([section], :after) + nested_without(section, count)
    :left_behind(section) =>
      work.nesting = nested_without(section, count) + placings([section], :after)
    :not_nested => work.nesting = placings(in_turn(count), :after)
    :upside_down => work.is_upside_down = true
  }
}

fn nested_without(section: Int, count: Int) -> List<Placing> {
  placings(in_turn(count).filter(other => other != section), :inside)
}
