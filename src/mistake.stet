// The single mistakes that a binder can make. Each changes one thing in the intended job, and a
// piece that it spoils may then go in either way up.
part mistake/suspects, mistake/making, mistake/changes, proofs/mistake

import ./bindery {
  GatheringWork, Job, Placing, SectionWork, SheetWork, Stray, in_turn, places_each, placings,
}
import ./bundle { Piece }
import ./counting { has_no_repeats }
import ./folding { extent_after }
import ./paper { Fold, Turn, taken_by }
import ./plan { Plan }
import ./shape { Shape, Span }

// A change to the order of a gathering's sections, or of a book's gatherings.
pub type Shuffle = swapped(first: Int, second: Int) | moved(from: Int, to: Int)

// A mistake in one gathering. `section` counts from the outside, as in `Shape.sections`.
pub type Slip =
  | fold_reversed(section: Int, fold: Int)
  | wrong_flap(section: Int, fold: Int)
  | folds_swapped(section: Int, fold: Int)  // This fold and the next.
  | sheet_turned(sheet: Int, Turn)
  | wrong_cut(sheet: Int)
  | piece_turned(section: Int, Turn)
  | section_upside_down(section: Int)
  | misnested(Shuffle)
  | left_in_front(section: Int)
  | left_behind(section: Int)
  | not_nested
  | inside_out
  | upside_down

// One of a gathering's sections, or the two that were cut from one sheet.
pub type Sections = one(section: Int) | both(main: Int, strip: Int)

pub spec fn Sections.has(self, section: Int) -> Bool {
  match self {
    :one(only) => section == only
    :both(main, strip) => section == main or section == strip
  }
}

pub fn Sections.indexes(self) -> List<Int> {
  claim every section: Int { result.has(section) == @has(section) }

  match self {
    :one(section) => [section]
    :both(main, strip) => [main, strip]
  }
}

pub type Mistake =
  | within(gathering: Int, Slip)
  | upended(gathering: Int, Slip, Sections)  // After the slip, these went in the other way up.
  | misgathered(Shuffle)
  | tucked(guest: Int, host: Int)
  | strayed(Stray)

// Whether this is one of the mistakes that README.md lists, and could be made in this book.
pub spec fn Mistake.is_known(self, plan: Plan) -> Bool {
  count = plan.shape.gatherings
  match self {
    :within(gathering, slip) => 0 <= gathering < count and slip.is_known(plan)
    :upended(gathering, slip, sections) =>
      0 <= gathering < count and slip.is_known(plan) and slip.may_spoil(plan.shape, sections)
    :misgathered(shuffle) => shuffle.is_known(count)
    :tucked(guest, host) => 0 <= guest < count and 0 <= host < count and guest != host
    :strayed(Stray { home, section, host }) => 0 <= home < count
      and 0 <= host < count
      and (host == home - 1 or host == home + 1)
      and 0 <= section < plan.shape.section_count()
      and plan.shape.section(section).piece is :strip
  }
}

// Each order has one name, so a move by one place is known as a swap.
pub spec fn Shuffle.is_known(self, count: Int) -> Bool {
  match self {
    :swapped(first, second) => 0 <= first < second < count
    :moved(from, to) => 0 <= from < count and 0 <= to < count and (from + 1 < to or to + 1 < from)
  }
}

pub spec fn Slip.is_known(self, plan: Plan) -> Bool {
  @is_in_folding(plan)
    or @is_in_laying(plan.shape)
    or @is_in_nesting(plan.shape.section_count())
    or self is :upside_down
}

spec fn Slip.is_in_folding(self, plan: Plan) -> Bool {
  match self {
    :fold_reversed(section, fold) | :wrong_flap(section, fold) => has_fold(plan, section, fold)
    :folds_swapped(section, fold) =>
      has_fold(plan, section, fold) and are_swappable(plan, plan.shape.section(section).piece, fold)
    else => false
  }
}

spec fn has_fold(plan: Plan, section: Int, fold: Int) -> Bool {
  0 <= section < plan.shape.section_count()
    and 0 <= fold < plan.folds(plan.shape.section(section).piece).size
}

// Whether a fold could be made after the one that should follow it, and isn't just like that one.
spec fn are_swappable(plan: Plan, piece: Piece, fold: Int) -> Bool {
  folds = plan.folds(piece)
  0 <= fold < folds.size - 1
    and folds[fold] != folds[fold + 1]
    and plan.shape.extent_of(piece).has_room_for(folds.swapped(fold, fold + 1))
}

spec fn Slip.is_in_laying(self, shape: Shape) -> Bool {
  match self {
    :sheet_turned(sheet, _) => 0 <= sheet < shape.sheets
    :wrong_cut(sheet) => shape.strip is not none and 0 <= sheet < shape.sheets
    :piece_turned(section, _) => shape.strip is not none and 0 <= section < shape.section_count()
    else => false
  }
}

// With fewer than three sections, some of these are other slips by another name, and are left out.
spec fn Slip.is_in_nesting(self, count: Int) -> Bool {
  match self {
    :section_upside_down(section) => count > 1 and 0 <= section < count
    :misnested(shuffle) => shuffle.is_known(count)
    :left_in_front(section) | :left_behind(section) =>
      0 <= section < count and (count > 2 or section == 1)
    :not_nested => count > 2
    :inside_out => count > 1
    else => false
  }
}

// Whether it's a slip in laying, cutting or folding these sections.
spec fn Slip.may_spoil(self, shape: Shape, sections: Sections) -> Bool {
  match self {
    :fold_reversed(at, _) | :wrong_flap(at, _) | :folds_swapped(at, _) | :piece_turned(at, _) =>
      sections is :one(section) and section == at
    :sheet_turned(at, _) | :wrong_cut(at) => match sections {
      :one(section) => 0 <= section < shape.section_count() and shape.section(section).sheet == at
      :both(main, strip) => shape.strip is not none
        and main == shape.section_number(at, :main)
        and strip == shape.section_number(at, :strip)
    }
    else => false
  }
}

// From the first gathering that it involves to the last.
pub spec fn Mistake.span(self) -> Span {
  match self {
    :within(gathering, _) | :upended(gathering, _, _) => Span { first: gathering, last: gathering }
    :misgathered(shuffle) => Span { first: shuffle.lower(), last: shuffle.higher() }
    :tucked(guest, host) => Span { first: min(guest, host), last: max(guest, host) }
    :strayed(Stray { home, host, .. }) => Span { first: min(home, host), last: max(home, host) }
  }
}

// The lower and the higher of the two places that it names.
pub spec fn Shuffle.lower(self) -> Int {
  match self {
    :swapped(one, other) | :moved(one, other) => min(one, other)
  }
}

pub spec fn Shuffle.higher(self) -> Int {
  match self {
    :swapped(one, other) | :moved(one, other) => max(one, other)
  }
}

// The same mistake, made so many gatherings further on.
pub fn Mistake.shifted(self, count: Int) -> Mistake {
  claim result.span().first == @span().first + count and result.span().last == @span().last + count

  match self {
    :within(gathering, slip) => :within(gathering + count, slip)
    :upended(gathering, slip, sections) => :upended(gathering + count, slip, sections)
    :misgathered(:swapped(first, second)) => :misgathered(:swapped(first + count, second + count))
    :misgathered(:moved(from, to)) => :misgathered(:moved(from + count, to + count))
    :tucked(guest, host) => :tucked(guest + count, host + count)
    :strayed(Stray { home, section, host }) =>
      :strayed(Stray { home: home + count, section, host: host + count })
  }
}
