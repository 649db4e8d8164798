// What each mistake changes in a job, as the claims state it. This must share no code with
// making.stet, which it checks.
part of mistake

// Whether `done` is the intended job with all that this mistake names changed, and nothing else.
pub spec fn Mistake.is_only_change(self, intended: Job, done: Job) -> Bool {
  count = intended.gatherings.size
  if self is not :strayed(_) and done.stray != intended.stray { return false }

  match self {
    :within(gathering, slip) | :upended(gathering, slip, _) => done.order == intended.order
      and done.gatherings.size == count
      and every at, work in done.gatherings {
        if at == gathering {
          slip.is_only_change(intended.gatherings[at], work, @upended_sections())
        } else {
          work == intended.gatherings[at]
        }
      }
    :misgathered(shuffle) => done.gatherings == intended.gatherings
      and shuffle.gives(done.order, count)
      and every placing in done.order { placing.position is :after }
    :tucked(guest, host) => {
      behind_host = if host < guest { host + 1 } else { host }
      done.gatherings == intended.gatherings
        and Shuffle.moved(guest, behind_host).gives(done.order, count)
        and every at, placing in done.order { (placing.position is :inside) == (at == behind_host) }
    }
    :strayed(stray) => done.stray == stray
      and done.order == intended.order
      and done.gatherings.size == count
      and every at, work in done.gatherings {
        meant = intended.gatherings[at]
        if at == stray.home {
          0 <= stray.section < meant.nesting.size
            and work == GatheringWork { ..meant, nesting: meant.nesting.without(stray.section) }
        } else {
          work == meant
        }
      }
  }
}

spec fn Mistake.upended_sections(self) -> Sections? {
  if self is :upended(_, _, sections) { sections } else { none }
}

pub spec fn Slip.is_only_change(
  self,
  intended: GatheringWork,
  done: GatheringWork,
  upended: Sections?,
) -> Bool {
  done.sheets.size == intended.sheets.size
    and done.sections.size == intended.sections.size
    and done.is_inside_out == (intended.is_inside_out != (self is :inside_out))
    and done.is_upside_down == (intended.is_upside_down != (self is :upside_down))
    and @accounts_for_nesting(intended.nesting, done.nesting)
    and (every at, work in done.sheets { @accounts_for_sheet(at, intended.sheets[at], work) })
    and (every at, work in done.sections {
      meant = intended.sections[at]
      is_upside_down = meant.is_upside_down or (upended is some(sections) and sections.has(at))
      @accounts_for_section(at, SectionWork { ..meant, is_upside_down }, work)
    })
}

spec fn Slip.accounts_for_sheet(self, sheet: Int, intended: SheetWork, done: SheetWork) -> Bool {
  match self {
    :sheet_turned(at, turn) if at == sheet => done == SheetWork { ..intended, turn }
    :wrong_cut(at) if at == sheet => intended.strip is some(strip)
      and done == SheetWork { ..intended, strip: strip.opposite() }
    else => done == intended
  }
}

spec fn Slip.accounts_for_section(
  self,
  section: Int,
  intended: SectionWork,
  done: SectionWork,
) -> Bool {
  folds = intended.folds
  match self {
    :fold_reversed(at, fold) if at == section => folds.get(fold) is some(was)
      and done == SectionWork { ..intended, folds: folds.with_item_at(fold, was.reversed()) }
    :wrong_flap(at, fold) if at == section => folds.get(fold) is some(was)
      and done == SectionWork {
        ..intended,
        folds: folds.with_item_at(fold, Fold { ..was, flap: was.flap.opposite() }),
      }
    :folds_swapped(at, fold) if at == section => 0 <= fold < folds.size - 1
      and done == SectionWork { ..intended, folds: folds.swapped(fold, fold + 1) }
    :piece_turned(at, turn) if at == section => done == SectionWork { ..intended, turn }
    :section_upside_down(at) if at == section => done
      == SectionWork { ..intended, is_upside_down: true }
    else => done == intended
  }
}

spec fn Slip.accounts_for_nesting(self, intended: [Placing], done: [Placing]) -> Bool {
  count = intended.size
  match self {
    :misnested(shuffle) => shuffle.gives(done, count) and is_nested_except(done, 0)
    :left_in_front(section) =>
      Shuffle.moved(section, 0).gives(done, count) and is_nested_except(done, 1)
    :left_behind(section) =>
      Shuffle.moved(section, count - 1).gives(done, count) and is_nested_except(done, count - 1)
    :not_nested => done.size == count
      and every at, placing in done { placing.index == at and placing.position is :after }
    else => done == intended
  }
}

// Each goes inside the one before it, apart from the first and the one at `loose`.
spec fn is_nested_except(nesting: [Placing], loose: Int) -> Bool {
  every at, placing in nesting { (placing.position is :after) == (at == 0 or at == loose) }
}

pub spec fn Shuffle.gives(self, order: [Placing], count: Int) -> Bool {
  order.size == count and every at, placing in order { placing.index == @source(at) }
}

// Where the one that ends up here should have been.
pub spec fn Shuffle.source(self, at: Int) -> Int {
  match self {
    :swapped(first, second) if at == first => second
    :swapped(first, second) if at == second => first
    :moved(from, to) if at == to => from
    :moved(from, to) if from <= at < to => at + 1
    :moved(from, to) if to < at <= from => at - 1
    else => at
  }
}
