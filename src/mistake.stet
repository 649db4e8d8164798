// The single mistakes that a binder can make. Each changes one thing in the intended job, and a
// piece that it spoils may then go in either way up.
part proofs/mistake

import ./bindery {
  GatheringWork, Job, Placing, SectionWork, SheetWork, Stray, in_turn, places_each, placings,
}
import ./bundle { Piece }
import ./counting { has_no_repeats }
import ./paper { Fold, Turn, taken_by }
import ./plan { Plan, extent_after }
import ./shape { Shape }

// A change to the order of a gathering's sections, or of a book's gatherings.
pub type Shuffle = swapped(first: Int, second: Int) | moved(from: Int, to: Int)

// A mistake in one gathering. `section` counts from the outside, as in `Shape.sections`.
pub type Slip =
  | fold_reversed(section: Int, fold: Int)
  | wrong_flap(section: Int, fold: Int)
  | folds_swapped(section: Int, fold: Int)  // This fold and the next.
  | sheet_turned(sheet: Int, Turn)
  | wrong_cut(sheet: Int)
  | piece_turned(section: Int, Turn)
  | section_upside_down(section: Int)
  | misnested(Shuffle)
  | left_in_front(section: Int)
  | left_behind(section: Int)
  | not_nested
  | inside_out
  | upside_down

// One of a gathering's sections, or the two that were cut from one sheet.
pub type Sections = one(section: Int) | both(main: Int, strip: Int)

pub spec fn Sections.has(self, section: Int) -> Bool {
  match self {
    :one(only) => section == only
    :both(main, strip) => section == main or section == strip
  }
}

pub fn Sections.indexes(self) -> List<Int> {
  claim every section: Int { result.has(section) == @has(section) }

  match self {
    :one(section) => [section]
    :both(main, strip) => [main, strip]
  }
}

pub type Mistake =
  | within(gathering: Int, Slip)
  | upended(gathering: Int, Slip, Sections)  // After the slip, these went in the other way up.
  | misgathered(Shuffle)
  | tucked(guest: Int, host: Int)
  | strayed(Stray)

// Whether this is one of the mistakes that README.md lists, and could be made in this book.
pub spec fn Mistake.is_known(self, plan: Plan) -> Bool {
  count = plan.shape.gatherings
  match self {
    :within(gathering, slip) => 0 <= gathering < count and slip.is_known(plan)
    :upended(gathering, slip, sections) =>
      0 <= gathering < count and slip.is_known(plan) and slip.may_spoil(plan.shape, sections)
    :misgathered(shuffle) => shuffle.is_known(count)
    :tucked(guest, host) => 0 <= guest < count and 0 <= host < count and guest != host
    :strayed(Stray { home, section, host }) => 0 <= home < count
      and 0 <= host < count
      and (host == home - 1 or host == home + 1)
      and 0 <= section < plan.shape.section_count()
      and plan.shape.section(section).piece is :strip
  }
}

// Each order has one name, so a move by one place is known as a swap.
pub spec fn Shuffle.is_known(self, count: Int) -> Bool {
  match self {
    :swapped(first, second) => 0 <= first < second < count
    :moved(from, to) => 0 <= from < count and 0 <= to < count and (from + 1 < to or to + 1 < from)
  }
}

pub spec fn Slip.is_known(self, plan: Plan) -> Bool {
  @is_in_folding(plan)
    or @is_in_laying(plan.shape)
    or @is_in_nesting(plan.shape.section_count())
    or self is :upside_down
}

spec fn Slip.is_in_folding(self, plan: Plan) -> Bool {
  match self {
    :fold_reversed(section, fold) | :wrong_flap(section, fold) => has_fold(plan, section, fold)
    :folds_swapped(section, fold) =>
      has_fold(plan, section, fold) and are_swappable(plan, plan.shape.section(section).piece, fold)
    else => false
  }
}

spec fn has_fold(plan: Plan, section: Int, fold: Int) -> Bool {
  0 <= section < plan.shape.section_count()
    and 0 <= fold < plan.folds(plan.shape.section(section).piece).size
}

// Whether a fold could be made after the one that should follow it, and isn't just like that one.
spec fn are_swappable(plan: Plan, piece: Piece, fold: Int) -> Bool {
  folds = plan.folds(piece)
  0 <= fold < folds.size - 1
    and folds[fold] != folds[fold + 1]
    and plan.shape.extent_of(piece).has_room_for(folds.swapped(fold, fold + 1))
}

spec fn Slip.is_in_laying(self, shape: Shape) -> Bool {
  match self {
    :sheet_turned(sheet, _) => 0 <= sheet < shape.sheets
    :wrong_cut(sheet) => shape.strip is not none and 0 <= sheet < shape.sheets
    :piece_turned(section, _) => shape.strip is not none and 0 <= section < shape.section_count()
    else => false
  }
}

// With fewer than three sections, some of these are other slips by another name, and are left out.
spec fn Slip.is_in_nesting(self, count: Int) -> Bool {
  match self {
    :section_upside_down(section) => count > 1 and 0 <= section < count
    :misnested(shuffle) => shuffle.is_known(count)
    :left_in_front(section) | :left_behind(section) =>
      0 <= section < count and (count > 2 or section == 1)
    :not_nested => count > 2
    :inside_out => count > 1
    else => false
  }
}

// Whether it's a slip in laying, cutting or folding these sections.
spec fn Slip.may_spoil(self, shape: Shape, sections: Sections) -> Bool {
  match self {
    :fold_reversed(at, _) | :wrong_flap(at, _) | :folds_swapped(at, _) | :piece_turned(at, _) =>
      sections is :one(section) and section == at
    :sheet_turned(at, _) | :wrong_cut(at) => match sections {
      :one(section) => 0 <= section < shape.section_count() and shape.section(section).sheet == at
      :both(main, strip) => shape.strip is not none
        and main == shape.section_number(at, :main)
        and strip == shape.section_number(at, :strip)
    }
    else => false
  }
}

// Whether a piece that it puts the other way up still read as intended after the slip. Such a piece
// is merely upside down, so the search leaves this mistake out.
pub fn Mistake.upends_sound_piece(self, plan: Plan) -> Bool {
  claim result
    == (self is :upended(index, made, turned) and any at in turned.indexes() {
      Mistake.within(index, made).job(plan).gatherings[index].section(plan, index, at).pages()
        == Job.intended(plan).gatherings[index].section(plan, index, at).pages()
    })

  :upended(gathering, slip, sections) = self else return false
  (intended, slipped) = (Job.intended(plan), Mistake.within(gathering, slip).job(plan))
  sections.indexes().any(at => {
    slipped.gatherings[gathering].section(plan, gathering, at).pages()
      == intended.gatherings[gathering].section(plan, gathering, at).pages()
  })
}

// The first and the last gathering that it involves.
pub spec fn Mistake.span(self) -> (Int, Int) {
  match self {
    :within(gathering, _) | :upended(gathering, _, _) => (gathering, gathering)
    :misgathered(shuffle) => shuffle.span()
    :tucked(guest, host) => (min(guest, host), max(guest, host))
    :strayed(Stray { home, host, .. }) => (min(home, host), max(home, host))
  }
}

pub spec fn Shuffle.span(self) -> (Int, Int) {
  match self {
    :swapped(one, other) | :moved(one, other) => (min(one, other), max(one, other))
  }
}

// The same mistake, made so many gatherings further on.
pub fn Mistake.shifted(self, count: Int) -> Mistake {
  claim result.span() == (@span().0 + count, @span().1 + count)

  match self {
    :within(gathering, slip) => :within(gathering + count, slip)
    :upended(gathering, slip, sections) => :upended(gathering + count, slip, sections)
    :misgathered(:swapped(first, second)) => :misgathered(:swapped(first + count, second + count))
    :misgathered(:moved(from, to)) => :misgathered(:moved(from + count, to + count))
    :tucked(guest, host) => :tucked(guest + count, host + count)
    :strayed(Stray { home, section, host }) =>
      :strayed(Stray { home: home + count, section, host: host + count })
  }
}

// The mistakes that disturb the gatherings `first` and `last`, and none outside them.
pub fn suspects(plan: Plan, first: Int, last: Int) -> List<Mistake> {
  require 0 <= first <= last < plan.shape.gatherings
  claim has_no_repeats(result)
  claim every mistake: Mistake {
    result.has(mistake)
      == (mistake.is_known(plan)
        and mistake.span() == (first, last)
        and not mistake.upends_sound_piece(plan))
  }

  if first == last {
    known = slips(plan)
    return known.map(slip => Mistake.within(first, slip))
      + upendings(plan, first, known).filter(mistake => not mistake.upends_sound_piece(plan))
  }

  shuffles(first, last).map(shuffle => Mistake.misgathered(shuffle))
    + [:tucked(last, first), :tucked(first, last)]
    + strayings(plan, first, last)
}

// Each strip of either gathering in the other, if they're neighbours.
fn strayings(plan: Plan, first: Int, last: Int) -> List<Mistake> {
  proved require 0 <= first < last < plan.shape.gatherings
  claim has_no_repeats(result)
  claim every mistake: Mistake {
    result.has(mistake)
      == (mistake is :strayed(_) and mistake.is_known(plan) and mistake.span() == (first, last))
  }

  var found = List<Mistake>()
  if last != first + 1 { return found }

  for at, section in plan.shape.sections() {
    invariant every mistake: Mistake {
      found.has(mistake)
        == (mistake is :strayed(stray)
          and stray.section < at
          and mistake.is_known(plan)
          and mistake.span() == (first, last))
    }

    if section.piece is :strip {
      found.push(:strayed(Stray { home: first, section: at, host: last }))
      found.push(:strayed(Stray { home: last, section: at, host: first }))
    }
  }

  found
}

// Each of these slips, with each choice of the sections that it may have spoiled.
fn upendings(plan: Plan, gathering: Int, known: [Slip]) -> List<Mistake> {
  proved require has_no_repeats(known), every slip in known { slip.is_known(plan) }
  claim has_no_repeats(result)
  claim every mistake: Mistake {
    result.has(mistake) == mistake.upends_after(plan.shape, gathering, known)
  }

  var found = List<Mistake>()
  for at, slip in known {
    invariant every mistake: Mistake {
      found.has(mistake) == mistake.upends_after(plan.shape, gathering, known[..at])
    }

    found.append(
      slip.at_risk(plan.shape).map(sections => Mistake.upended(gathering, slip, sections))
    )
  }

  found
}

spec fn Mistake.upends_after(self, shape: Shape, gathering: Int, known: [Slip]) -> Bool {
  self is :upended(at, slip, sections)
    and at == gathering
    and known.has(slip)
    and slip.may_spoil(shape, sections)
}

fn Slip.at_risk(self, shape: Shape) -> List<Sections> {
  proved require shape.is_in_range()
  proved require if self is :sheet_turned(at, _) | :wrong_cut(at) { 0 <= at < shape.sheets }
  claim every sections: Sections { result.has(sections) == @may_spoil(shape, sections) }

  match self {
    :fold_reversed(at, _) | :wrong_flap(at, _) | :folds_swapped(at, _) | :piece_turned(at, _) => [
      :one(at),
    ]
    :sheet_turned(at, _) | :wrong_cut(at) => {
      main = shape.index_of(at, :main)
      if shape.strip is none { return [:one(main)] }
      strip = shape.index_of(at, :strip)
      [:one(main), :one(strip), :both(main, strip)]
    }
    else => []
  }
}

fn shuffles(first: Int, last: Int) -> List<Shuffle> {
  proved require 0 <= first < last
  claim has_no_repeats(result)
  claim every shuffle: Shuffle {
    result.has(shuffle) == (shuffle.is_known(last + 1) and shuffle.span() == (first, last))
  }

  // For neighbours, all three are the same.
  if last == first + 1 { return [:swapped(first, last)] }
  [:swapped(first, last), :moved(first, last), :moved(last, first)]
}

fn slips(plan: Plan) -> List<Slip> {
  claim has_no_repeats(result)
  claim every slip: Slip { result.has(slip) == slip.is_known(plan) }

  folding_slips(plan)
    + laying_slips(plan)
    + nesting_slips(plan.shape.sections().size)
    + [:upside_down]
}

fn folding_slips(plan: Plan) -> List<Slip> {
  claim has_no_repeats(result)
  claim every slip: Slip { result.has(slip) == slip.is_in_folding(plan) }

  var found = List<Slip>()
  for index, section in plan.shape.sections() {
    invariant every slip: Slip {
      found.has(slip) == (slip.is_in_folding(plan) and slip.outermost_section() < index)
    }

    found.append(folding_slips_of(plan, index, section.piece))
  }

  found
}

fn folding_slips_of(plan: Plan, section: Int, piece: Piece) -> List<Slip> {
  proved require 0 <= section < plan.shape.section_count()
  proved require piece == plan.shape.section(section).piece
  claim has_no_repeats(result)
  claim every slip: Slip {
    result.has(slip) == (slip.is_in_folding(plan) and slip.outermost_section() == section)
  }

  count = plan.folds(piece).size
  var found = List<Slip>()
  for fold in 0..count {
    invariant every slip: Slip {
      found.has(slip)
        == (slip is :fold_reversed(folded, at) and folded == section and 0 <= at < fold)
    }

    found.push(:fold_reversed(section, fold))
  }

  spec reversals = found
  for fold in 0..count {
    invariant every slip: Slip {
      found.has(slip)
        == (reversals.has(slip)
          or (slip is :wrong_flap(folded, at) and folded == section and 0 <= at < fold))
    }

    found.push(:wrong_flap(section, fold))
  }

  spec unswapped = found
  for fold in 0..count - 1 {
    invariant every slip: Slip {
      found.has(slip) == match slip {
        :folds_swapped(folded, at) => folded == section and at < fold and slip.is_in_folding(plan)
        else => unswapped.has(slip)
      }
    }

    if can_swap_folds(plan, piece, fold) { found.push(:folds_swapped(section, fold)) }
  }

  found
}

// The search lists slips in folding and nesting by this.
spec fn Slip.outermost_section(self) -> Int {
  match self {
    :fold_reversed(section, _) | :wrong_flap(section, _) | :folds_swapped(section, _) => section
    :section_upside_down(section) | :left_in_front(section) | :left_behind(section) => section
    :misnested(shuffle) => shuffle.span().0
    else => 0
  }
}

fn can_swap_folds(plan: Plan, piece: Piece, fold: Int) -> Bool {
  claim result == are_swappable(plan, piece, fold)

  var swapped = copy plan.folds(piece)
  swapped.swap(fold, fold + 1)
  swapped[fold] != swapped[fold + 1]
    and extent_after(plan.shape.extent_of(piece), swapped) is not none
}

fn laying_slips(plan: Plan) -> List<Slip> {
  claim has_no_repeats(result)
  claim every slip: Slip { result.has(slip) == slip.is_in_laying(plan.shape) }

  var found = List<Slip>()
  for sheet in 0..plan.shape.sheets {
    invariant has_no_repeats(found)
    invariant every slip: Slip {
      found.has(slip) == (slip is :sheet_turned(turned, _) and 0 <= turned < sheet)
    }

    found.append(Turn.all.map(turn => Slip.sheet_turned(sheet, turn)))
  }

  if plan.shape.strip is none { return found }
  spec turnings = found
  for sheet in 0..plan.shape.sheets {
    invariant has_no_repeats(found)
    invariant every slip: Slip {
      found.has(slip) == (turnings.has(slip) or (slip is :wrong_cut(cut) and 0 <= cut < sheet))
    }

    found.push(:wrong_cut(sheet))
  }

  for section in 0..plan.shape.sections().size {
    invariant has_no_repeats(found)
    invariant every slip: Slip {
      found.has(slip)
        == (slip.is_in_laying(plan.shape)
          and not (slip is :piece_turned(later, _) and later >= section))
    }

    found.append(Turn.all.map(turn => Slip.piece_turned(section, turn)))
  }

  found
}

fn nesting_slips(section_count: Int) -> List<Slip> {
  claim has_no_repeats(result)
  claim every slip: Slip { result.has(slip) == slip.is_in_nesting(section_count) }

  var found = List<Slip>()
  if section_count < 2 { return found }

  for section in 0..section_count {
    invariant every slip: Slip {
      found.has(slip)
        == (slip.is_in_nesting(section_count)
          and slip is not :not_nested | :inside_out
          and slip.outermost_section() < section)
    }

    found.push(:section_upside_down(section))
    spec earlier = found
    for inner in section + 1..section_count {
      invariant has_no_repeats(found)
      invariant every slip: Slip {
        found.has(slip)
          == (earlier.has(slip)
            or (slip is :misnested(how) and how.is_known(inner) and how.span().0 == section))
      }

      found.append(shuffles(section, inner).map(shuffle => Slip.misnested(shuffle)))
    }

    // Of two sections, it's the inner one that's said to be left out.
    if section > 0 or section_count > 2 {
      found.extend([:left_in_front(section), :left_behind(section)])
    }
  }

  if section_count > 2 { found.push(:not_nested) }
  found.push(:inside_out)
  found
}

// Whether `done` is the intended job with all that this mistake names changed, and nothing else.
pub spec fn Mistake.is_only_change(self, intended: Job, done: Job) -> Bool {
  count = intended.gatherings.size
  if self is not :strayed(_) and done.stray != intended.stray { return false }

  match self {
    :within(gathering, slip) | :upended(gathering, slip, _) => done.order == intended.order
      and done.gatherings.size == count
      and every at, work in done.gatherings {
        if at == gathering {
          slip.is_only_change(intended.gatherings[at], work, @upended_sections())
        } else {
          work == intended.gatherings[at]
        }
      }
    :misgathered(shuffle) => done.gatherings == intended.gatherings
      and shuffle.gives(done.order, count)
      and every placing in done.order { placing.position is :after }
    :tucked(guest, host) => {
      behind_host = if host < guest { host + 1 } else { host }
      done.gatherings == intended.gatherings
        and Shuffle.moved(guest, behind_host).gives(done.order, count)
        and every at, placing in done.order { (placing.position is :inside) == (at == behind_host) }
    }
    :strayed(stray) => done.stray == stray
      and done.order == intended.order
      and done.gatherings.size == count
      and every at, work in done.gatherings {
        meant = intended.gatherings[at]
        if at == stray.home {
          0 <= stray.section < meant.nesting.size
            and work == GatheringWork { ..meant, nesting: meant.nesting.without(stray.section) }
        } else {
          work == meant
        }
      }
  }
}

spec fn Mistake.upended_sections(self) -> Sections? {
  if self is :upended(_, _, sections) { sections } else { none }
}

pub spec fn Slip.is_only_change(
  self,
  intended: GatheringWork,
  done: GatheringWork,
  upended: Sections?,
) -> Bool {
  done.sheets.size == intended.sheets.size
    and done.sections.size == intended.sections.size
    and done.is_inside_out == (intended.is_inside_out != (self is :inside_out))
    and done.is_upside_down == (intended.is_upside_down != (self is :upside_down))
    and @accounts_for_nesting(intended.nesting, done.nesting)
    and (every at, work in done.sheets { @accounts_for_sheet(at, intended.sheets[at], work) })
    and (every at, work in done.sections {
      meant = intended.sections[at]
      is_upside_down = meant.is_upside_down or (upended is some(sections) and sections.has(at))
      @accounts_for_section(at, SectionWork { ..meant, is_upside_down }, work)
    })
}

spec fn Slip.accounts_for_sheet(self, sheet: Int, intended: SheetWork, done: SheetWork) -> Bool {
  match self {
    :sheet_turned(at, turn) if at == sheet => done == SheetWork { ..intended, turn }
    :wrong_cut(at) if at == sheet => intended.strip is some(strip)
      and done == SheetWork { ..intended, strip: strip.opposite() }
    else => done == intended
  }
}

spec fn Slip.accounts_for_section(
  self,
  section: Int,
  intended: SectionWork,
  done: SectionWork,
) -> Bool {
  folds = intended.folds
  match self {
    :fold_reversed(at, fold) if at == section => folds.get(fold) is some(was)
      and done == SectionWork { ..intended, folds: folds.with_item_at(fold, was.reversed()) }
    :wrong_flap(at, fold) if at == section => folds.get(fold) is some(was)
      and done == SectionWork {
        ..intended,
        folds: folds.with_item_at(fold, Fold { ..was, flap: was.flap.opposite() }),
      }
    :folds_swapped(at, fold) if at == section => 0 <= fold < folds.size - 1
      and done == SectionWork { ..intended, folds: folds.swapped(fold, fold + 1) }
    :piece_turned(at, turn) if at == section => done == SectionWork { ..intended, turn }
    :section_upside_down(at) if at == section => done
      == SectionWork { ..intended, is_upside_down: true }
    else => done == intended
  }
}

spec fn Slip.accounts_for_nesting(self, intended: [Placing], done: [Placing]) -> Bool {
  count = intended.size
  match self {
    :misnested(shuffle) => shuffle.gives(done, count) and is_nested_except(done, 0)
    :left_in_front(section) =>
      Shuffle.moved(section, 0).gives(done, count) and is_nested_except(done, 1)
    :left_behind(section) =>
      Shuffle.moved(section, count - 1).gives(done, count) and is_nested_except(done, count - 1)
    :not_nested => done.size == count
      and every at, placing in done { placing.index == at and placing.position is :after }
    else => done == intended
  }
}

// Each goes inside the one before it, apart from the first and the one at `loose`.
spec fn is_nested_except(nesting: [Placing], loose: Int) -> Bool {
  every at, placing in nesting { (placing.position is :after) == (at == 0 or at == loose) }
}

pub spec fn Shuffle.gives(self, order: [Placing], count: Int) -> Bool {
  order.size == count and every at, placing in order { placing.index == @source(at) }
}

// Where the one that ends up here should have been.
pub spec fn Shuffle.source(self, at: Int) -> Int {
  match self {
    :swapped(first, second) if at == first => second
    :swapped(first, second) if at == second => first
    :moved(from, to) if at == to => from
    :moved(from, to) if from <= at < to => at + 1
    :moved(from, to) if to < at <= from => at - 1
    else => at
  }
}

// The intended job, with this mistake made in it.
pub fn Mistake.job(self, plan: Plan) -> Job {
  claim if @is_known(plan) { @is_only_change(Job.intended(plan), result) }
  claim if @is_known(plan) { result != Job.intended(plan) }
  claim if @is_known(plan) { result.is_thorough(plan.shape) }

  var job = Job.intended(plan)
  spec intended = job
  count = plan.shape.gatherings
  match self {
    :within(gathering, slip) => slip.apply(edit job.gatherings[gathering])
    :upended(gathering, slip, sections) => {
      sections.upend(edit job.gatherings[gathering].sections)
      slip.apply(edit job.gatherings[gathering])
    }
    :misgathered(shuffle) => job.order = placings(shuffle.order(count), :after)
    :tucked(guest, host) => {
      job.order.remove(guest)
      job.order.insert(if host < guest { host + 1 } else { host }, Placing {
        index: guest,
        position: :inside,
      })
    }
    :strayed(stray) => {
      job.gatherings[stray.home].nesting.remove(stray.section)
      job.stray = stray
    }
  }

  prove if @is_known(plan) { @is_only_change(intended, job) }
  proof if @is_known(plan) and self is :within(at, slip) | :upended(at, slip, _) {
    slip_is_a_change(plan, slip, intended.gatherings[at], job.gatherings[at], @upended_sections())
  }

  prove if @is_known(plan) { job.is_thorough(plan.shape) } by {
    mistake_is_thorough(plan, self, intended, job)
  }

  job
}

fn Sections.upend(self, edit sections: List<SectionWork>) {
  claim sections.size == (old sections).size
  claim every at, was in old sections {
    sections[at] == SectionWork { ..was, is_upside_down: was.is_upside_down or @has(at) }
  }

  for section in @indexes() { sections[section].is_upside_down = true }
}

fn Shuffle.order(self, count: Int) -> List<Int> {
  claim result.size == count and every at, index in result { index == @source(at) }

  var order = in_turn(count)
  match self {
    :swapped(first, second) => order.swap(first, second)
    :moved(from, to) => {
      order.remove(from)
      order.insert(to, from)
    }
  }

  order
}

fn Slip.apply(self, edit work: GatheringWork) {
  proved require work.nesting.size == work.sections.size
  proved require not work.is_inside_out and not work.is_upside_down
  spec has_strips = every sheet in (old work).sheets { sheet.strip is not none }
  claim if has_strips or self is not :wrong_cut(_) { @is_only_change(old work, work, none) }

  count = work.sections.size
  match self {
    :fold_reversed(section, at) => {
      edit fold = work.sections[section].folds[at]
      fold = fold.reversed()
    }
    :wrong_flap(section, at) => {
      edit flap = work.sections[section].folds[at].flap
      flap = flap.opposite()
    }
    :folds_swapped(section, at) => work.sections[section].folds.swap(at, at + 1)
    :sheet_turned(sheet, turn) => work.sheets[sheet].turn = turn
    :wrong_cut(sheet) =>
      work.sheets[sheet].strip = work.sheets[sheet].strip.map(it => it.opposite())
    :piece_turned(section, turn) => work.sections[section].turn = turn
    :section_upside_down(section) => work.sections[section].is_upside_down = true
    :misnested(shuffle) => work.nesting = placings(shuffle.order(count), :inside)
    :left_in_front(section) =>
      work.nesting = placings([section], :after) + nested_without(section, count)
    :left_behind(section) =>
      work.nesting = nested_without(section, count) + placings([section], :after)
    :not_nested => work.nesting = placings(in_turn(count), :after)
    :inside_out => work.is_inside_out = true
    :upside_down => work.is_upside_down = true
  }
}

fn nested_without(section: Int, count: Int) -> List<Placing> {
  var others = in_turn(count)
  others.remove(section)
  placings(others, :inside)
}
