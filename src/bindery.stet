// What the binder does with the printed sheets, rightly or wrongly, and the book that results.
part proofs/bindery

import ./bundle { BoundLeaf, Bundle, Position, as_printed }
import ./counting { has_each_once, has_no_repeats }
import ./folding { fold_up, piece_of, piece_with }
import ./paper { Fold, Leaf, Packet, Strip, Turn, have_pages, one_leaf }
import ./plan { Plan, printed_leaves_have_pages }
import ./shape { Section, Shape }

// The sheet is turned, if it's turned at all, before it's cut.
pub data SheetWork { turn: Turn? = none, strip: Strip? }

// A piece may be turned again after the cut. Once it's folded it's set heads up, or upside down.
pub data SectionWork {
  section: Section,
  turn: Turn? = none,
  folds: List<Fold>,
  is_upside_down: Bool = false,
}

// Where one section goes in its gathering, or one gathering in the book.
pub data Placing { index: Int, position: Position }

pub data GatheringWork {
  sheets: List<SheetWork>,
  sections: List<SectionWork>,
  nesting: List<Placing>,
  is_inside_out: Bool = false,
  is_upside_down: Bool = false,
}

// A section that's left out of its own gathering's nesting, and put in the middle of another.
pub data Stray { home: Int, section: Int, host: Int }

pub data Job { gatherings: List<GatheringWork>, stray: Stray? = none, order: List<Placing> }

// Whether the job uses all of the paper: each sheet is cut to size, each piece is folded down to a
// leaf, and each section and gathering is put in once. It needn't do any of that rightly.
pub spec fn Job.is_thorough(self, shape: Shape) -> Bool {
  @gatherings.size == shape.gatherings
    and places_each(@order, shape.gatherings)
    and (if @stray is some(stray) { stray.is_in(shape) } else { true })
    and every at, work in @gatherings {
      work.is_thorough(shape) and every section in 0..shape.section_count() {
        work.nests(section) != @strays(at, section)
      }
    }
}

pub spec fn Stray.is_in(self, shape: Shape) -> Bool {
  0 <= @home < shape.gatherings
    and 0 <= @host < shape.gatherings
    and @home != @host
    and 0 <= @section < shape.section_count()
}

pub spec fn Job.strays(self, gathering: Int, section: Int) -> Bool {
  @stray is some(stray) and stray.home == gathering and stray.section == section
}

pub spec fn GatheringWork.nests(self, section: Int) -> Bool { indexes(@nesting).has(section) }

pub spec fn GatheringWork.is_thorough(self, shape: Shape) -> Bool {
  shape.is_in_range()
    and @sheets.size == shape.sheets
    and @sections.size == shape.section_count()
    and places_some(@nesting, @sections.size)
    and (every work in @sheets { work.is_thorough(shape) })
    and (every at, work in @sections {
      work.section == shape.section(at) and work.is_thorough(shape)
    })
}

pub spec fn SheetWork.is_thorough(self, shape: Shape) -> Bool {
  @strip == shape.strip or (shape.strip is some(strip) and @strip == strip.opposite())
}

pub spec fn SectionWork.is_thorough(self, shape: Shape) -> Bool {
  shape.is_in_range() and shape.extent_of(@section.piece).shrinks_to(one_leaf, @folds)
}

pub spec fn places_each(order: [Placing], count: Int) -> Bool {
  order.size == count and has_each_once(indexes(order), 0, count)
}

pub spec fn places_some(order: [Placing], count: Int) -> Bool {
  order.size > 0
    and has_no_repeats(indexes(order))
    and every index in indexes(order) { 0 <= index < count }
}

pub spec fn indexes(order: [Placing]) -> [Int] { order.map(placing => placing.index) }

// The first goes on the empty table.
pub fn placings(order: [Int], position: Position) -> List<Placing> {
  List.filled_by(order.size, at => {
    Placing { index: order[at], position: if at == 0 { :after } else { position } }
  })
}

pub fn in_turn(count: Int) -> List<Int> {
  claim result == range_list(0, count)
  claim every index in 0..count { result.has(index) }

  List.filled_by(count, index => index)
}

// Whether it has the plan's cut and folds, turns nothing, and nests from the outside in.
pub spec fn GatheringWork.follows(self, plan: Plan) -> Bool {
  not @is_upside_down
    and not @is_inside_out
    and (every work in @sheets { work.turn is none and work.strip == plan.shape.strip })
    and (every work in @sections {
      work.turn is none and not work.is_upside_down and work.folds == plan.folds(work.section.piece)
    })
    and (every at, placing in @nesting {
      placing.index == at and (placing.position is :inside) == (at > 0)
    })
}

pub fn Job.intended(plan: Plan) -> Job {
  claim every work in result.gatherings { work.follows(plan) }
  claim result.is_thorough(plan.shape) and result.stray is none
  claim every at, placing in result.order { placing.index == at and placing.position is :after }

  sections = plan.shape.sections()
  work = GatheringWork {
    sheets: List.filled(plan.shape.sheets, SheetWork { strip: plan.shape.strip }),
    sections: sections.map(section => SectionWork {
      section,
      folds: copy plan.folds(section.piece),
    }),
    nesting: placings(in_turn(sections.size), :inside),
  }

  Job {
    gatherings: List.filled(plan.shape.gatherings, work),
    order: placings(in_turn(plan.shape.gatherings), :after),
  }
}

fn laid(take packet: Packet, turn: Turn?) -> Packet { packet.turned(turn else return packet) }

pub fn GatheringWork.laid_sheet(self, plan: Plan, gathering: Int, sheet: Int) -> Packet {
  claim every leaf in result.printed() {
    plan.prints(gathering, leaf) and plan.sheet_with(gathering, leaf) == sheet
  }

  claim every leaf: Leaf {
    result.copies(leaf)
      == Int(plan.prints(gathering, leaf) and plan.sheet_with(gathering, leaf) == sheet)
  }

  claim result.extent == plan.shape.extent and result.fills_extent() and result.folds.is_empty()
  claim result.is_laid(@sheets[sheet].turn) and result.is_untorn()

  laid(plan.sheet(gathering, sheet), @sheets[sheet].turn)
}

// A section's paper, cut and ready to fold.
pub fn GatheringWork.laid_piece(self, plan: Plan, gathering: Int, index: Int) -> Packet {
  claim every leaf in result.printed() { plan.prints(gathering, leaf) }
  claim result.fills_extent() and result.folds.is_empty() and result.is_untorn()
  claim if @is_thorough(plan.shape) {
    result.extent == plan.shape.extent_of(@sections[index].section.piece) and every leaf: Leaf {
      result.copies(leaf) == Int(@section_with(plan, gathering, leaf) == index)
    }
  }

  claim every leaf in result.printed() {
    plan.sheet_with(gathering, leaf) == @sections[index].section.sheet
  }

  work = @sections[index]
  Section { sheet, piece } = work.section
  laid(piece_of(@laid_sheet(plan, gathering, sheet), @sheets[sheet].strip, piece), work.turn)
}

// The section that a leaf ends up in, if it's one of this gathering's.
spec fn GatheringWork.section_with(self, plan: Plan, gathering: Int, leaf: Leaf) -> Int? {
  if not plan.prints(gathering, leaf) { return none }
  sheet = plan.sheet_with(gathering, leaf)
  SheetWork { turn, strip } = try @sheets.get(sheet)
  plan.shape.section_number(sheet, piece_with(leaf, plan.shape.extent, turn, strip))
}

// The section that a bound leaf is marked as coming from.
spec fn section_of(plan: Plan, gathering: Int, bound: BoundLeaf) -> Int {
  plan.shape.section_number(plan.sheet_with(gathering, bound.leaf), bound.piece)
}

pub fn GatheringWork.section(self, plan: Plan, gathering: Int, index: Int) -> Bundle {
  claim every bound in result.contents() { plan.prints(gathering, bound.leaf) }
  claim if @is_thorough(plan.shape) {
    result.has_two_halves() and every leaf: Leaf {
      result.copies(leaf) == Int(@section_with(plan, gathering, leaf) == index)
    }
  }

  claim if @is_thorough(plan.shape) { result.meets_in_spine() }
  claim if @is_thorough(plan.shape) {
    every bound in result.contents() { section_of(plan, gathering, bound) == index }
  }

  work = @sections[index]
  flat = @laid_piece(plan, gathering, index)
  folded = fold_up(flat, work.folds, work.section.piece).heads_up()
  prove every bound in folded.contents() { plan.prints(gathering, bound.leaf) }
  if work.is_upside_down { folded.upside_down() } else { folded }
}

// Whether a bundle has each leaf of the nested sections once, no others, and a middle to open it
// at.
pub spec fn GatheringWork.makes(self, plan: Plan, gathering: Int, held: Bundle) -> Bool {
  held.has_two_halves()
    and (every bound in held.contents() { @nests(section_of(plan, gathering, bound)) })
    and every leaf: Leaf {
      held.copies(leaf) == Int(@section_with(plan, gathering, leaf) is some(at) and @nests(at))
    }
}

// A gathering once its first `count` sections have been put together.
pub fn GatheringWork.nested(self, plan: Plan, gathering: Int, count: Int) -> Bundle {
  claim every bound in result.contents() { plan.prints(gathering, bound.leaf) }
  claim if @is_thorough(plan.shape) and count == @nesting.size { @makes(plan, gathering, result) }

  claim if @is_thorough(plan.shape) { result.meets_in_spine() }

  var nested = Bundle {}
  for at, Placing { index, position } in @nesting[..count] {
    invariant if @is_thorough(plan.shape) and at > 0 { nested.has_two_halves() }
    invariant if @is_thorough(plan.shape) {
      every bound in nested.contents() {
        indexes(@nesting)[..at].has(section_of(plan, gathering, bound))
      }
    }

    invariant if @is_thorough(plan.shape) {
      every leaf: Leaf {
        nested.copies(leaf) == Int(
          @section_with(plan, gathering, leaf) is some(section)
            and indexes(@nesting)[..at].has(section)
        )
      }
    }

    prove index == indexes(@nesting)[at]
    added = @section(plan, gathering, index)
    prove if @is_thorough(plan.shape) { nested.shares_no_piece(added) }
    nested.add(added, position)
  }

  nested
}

pub fn GatheringWork.gathered(self, plan: Plan, gathering: Int) -> Bundle {
  claim every bound in result.contents() { plan.prints(gathering, bound.leaf) }
  claim if @is_thorough(plan.shape) { @makes(plan, gathering, result) }
  claim if @is_thorough(plan.shape) { result.meets_in_spine() }

  nested = @nested(plan, gathering, @nesting.size)
  closed = if @is_inside_out { nested.inside_out() } else { nested }
  if @is_upside_down { closed.upside_down() } else { closed }
}

// Whether the leaf was printed for this gathering, or for one whose section strays into it.
spec fn Job.may_put_in(self, plan: Plan, gathering: Int, leaf: Leaf) -> Bool {
  plan.prints(gathering, leaf)
    or (@stray is some(stray) and stray.host == gathering and plan.prints(stray.home, leaf))
}

// Whether the leaf ends up in this gathering.
spec fn Job.puts_in(self, plan: Plan, gathering: Int, leaf: Leaf) -> Bool {
  opaque
  if @stray is some(Stray { home, section, host })
      and @gatherings.get(home) is some(work)
      and work.section_with(plan, home, leaf) == section {
    gathering == host
  } else {
    plan.prints(gathering, leaf)
  }
}

// The same, going by the piece that a bound leaf is marked as coming from.
spec fn Job.puts_piece_in(self, plan: Plan, gathering: Int, bound: BoundLeaf) -> Bool {
  opaque
  if @stray is some(Stray { home, section, host }) and section_of(plan, home, bound) == section {
    gathering == host
  } else {
    plan.prints(gathering, bound.leaf)
  }
}

// Whether a bundle has each leaf that ends up in this gathering once, and no others.
spec fn Job.is_sewn_as(self, plan: Plan, gathering: Int, held: Bundle) -> Bool {
  held.has_two_halves()
    and held.meets_in_spine()
    and (every bound in held.contents() { @puts_piece_in(plan, gathering, bound) })
    and every leaf: Leaf { held.copies(leaf) == Int(@puts_in(plan, gathering, leaf)) }
}

// A gathering as it's sewn, with any section that has strayed into it.
pub fn Job.sewn_gathering(self, plan: Plan, gathering: Int) -> Bundle {
  claim every bound in result.contents() { @may_put_in(plan, gathering, bound.leaf) }
  claim if @is_thorough(plan.shape) { @is_sewn_as(plan, gathering, result) }

  var held = @gatherings[gathering].gathered(plan, gathering)
  proof if @is_thorough(plan.shape) { own_leaves_stay(plan, self, gathering, held) }
  if @stray is some(Stray { home, section, host }) and host == gathering {
    held.add(@gatherings[home].section(plan, home, section), :inside)
  }

  held
}

// Each gathering by itself, before they're put together.
pub fn Job.sewn_gatherings(self, plan: Plan) -> List<Bundle> {
  claim result.size == @gatherings.size
  claim every at, held in result { held == @sewn_gathering(plan, at) }

  // For the proofs of `book` and `is_always_found`. These only pass on `sewn_gathering`'s claims.
  claim every at, held in result {
    every bound in held.contents() { @may_put_in(plan, at, bound.leaf) }
  }

  claim if @is_thorough(plan.shape) {
    every at, held in result { @is_sewn_as(plan, at, held) }
  }

  List.filled_by(@gatherings.size, at => @sewn_gathering(plan, at))
}

// Whether a bundle has each of a gathering's leaves once, no others, and a middle to open it at.
pub spec fn is_gathering(plan: Plan, gathering: Int, held: Bundle) -> Bool {
  held.has_two_halves()
    and every leaf: Leaf { held.copies(leaf) == Int(plan.prints(gathering, leaf)) }
}

pub fn Job.book(self, plan: Plan) -> Bundle {
  // Whatever the binder does, each leaf still has the two pages that were printed back to back.
  claim every bound in result.leaves() {
    any placing in @order { @may_put_in(plan, placing.index, bound.leaf) }
  }

  // No leaf is lost and none is repeated.
  claim if @is_thorough(plan.shape) {
    every leaf: Leaf {
      result.copies(leaf) == Int(plan.prints_among(0, plan.shape.gatherings, leaf))
    }
  }

  // So it has each page once.
  claim if @is_thorough(plan.shape) {
    have_pages(as_printed(result.contents()), plan.shape.first_page, plan.shape.end())
  } by {
    printed_leaves_have_pages(plan, 0, plan.shape.gatherings, as_printed(result.contents()))
  }

  // Leaves that `conjugates` pairs really do meet in the spine.
  claim if @is_thorough(plan.shape) { result.meets_in_spine() }

  // For the proof of `is_always_found`, which has to know where each gathering lies.
  claim result.contents() == stacked(@sewn_gatherings(plan), @order).leaves()

  sewn = @sewn_gatherings(plan)
  var book = Bundle {}
  for at, Placing { index, position } in @order {
    invariant if @is_thorough(plan.shape) {
      every bound in book.contents() {
        any done in indexes(@order)[..at] { @puts_piece_in(plan, done, bound) }
      }
    }

    invariant Stack { first_half: book.first_half, second_half: book.second_half }
      == stacked(sewn, @order[..at])
    invariant if @is_thorough(plan.shape) {
      every leaf: Leaf {
        book.copies(leaf) == Int(any done in indexes(@order)[..at] { @puts_in(plan, done, leaf) })
      }
    }

    prove if @is_thorough(plan.shape) { book.shares_no_piece(sewn[index]) } by {
      gatherings_share_no_piece(plan, self, book, indexes(@order)[..at], sewn[index], index)
    }

    prove every leaf: Leaf {
      if @is_thorough(plan.shape) and @puts_in(plan, index, leaf) {
        every done in indexes(@order)[..at] { not @puts_in(plan, done, leaf) }
      }
    } by {
      leaf_is_put_in_once(plan, self, leaf, index)
    }

    book.add(sewn[index], position)
  }

  prove every leaf: Leaf {
    if @is_thorough(plan.shape) {
      (any done in indexes(@order) { @puts_in(plan, done, leaf) })
        == plan.prints_among(0, plan.shape.gatherings, leaf)
    }
  } by {
    printed_leaf_is_put_in(plan, self, leaf)
  }

  book
}

// A bundle as proofs see it, with no limit on its size.
pub spec data Stack { first_half: List<BoundLeaf>, second_half: List<BoundLeaf> }

pub spec fn Stack.leaves(self) -> [BoundLeaf] { @first_half + @second_half }

pub spec fn stacked(sewn: [Bundle], order: [Placing]) -> Stack {
  last = order.last() else return Stack { first_half: [], second_half: [] }
  under = stacked(sewn, order[..order.size - 1])
  held = sewn.get(last.index) else Bundle {}
  match last.position {
    :after => Stack {
      first_half: under.first_half + under.second_half + held.first_half,
      second_half: held.second_half,
    }
    :inside => Stack {
      first_half: under.first_half + held.first_half,
      second_half: held.second_half + under.second_half,
    }
  }
}
