// What the binder does with the printed sheets, rightly or wrongly, and the book that results.
import ./bundle { Bundle, Position }
import ./paper { Fold, Packet, Strip, Turn }
import ./plan { Plan, fold_up, piece_of }
import ./shape { Section }

// The sheet is turned, if it's turned at all, before it's cut.
pub data SheetWork { turn: Turn? = none, strip: Strip? }

// A piece may be turned again after the cut. Once it's folded it's set heads up, or upside down.
pub data SectionWork {
  section: Section,
  turn: Turn? = none,
  folds: List<Fold>,
  is_upside_down: Bool = false,
}

// Where one section goes in its gathering, or one gathering in the book.
pub data Placing { index: Int, position: Position }

pub data GatheringWork {
  sheets: List<SheetWork>,
  sections: List<SectionWork>,
  nesting: List<Placing>,
  is_upside_down: Bool = false,
}

pub data Job { gatherings: List<GatheringWork>, order: List<Placing> }

// The first goes on the empty table.
pub fn placings(indexes: [Int], position: Position) -> List<Placing> {
  List.filled_by(indexes.size, at => {
    Placing { index: indexes[at], position: if at == 0 { :after } else { position } }
  })
}

pub fn in_turn(count: Int) -> List<Int> {
  claim result == range_list(0, count)
  claim every index in 0..count { result.has(index) }

  List.filled_by(count, index => index)
}

pub fn Job.intended(plan: Plan) -> Job {
  sections = plan.shape.sections()
  work = GatheringWork {
    sheets: List.filled(plan.shape.sheets, SheetWork { strip: plan.shape.strip }),
    sections: sections.map(section => SectionWork {
      section,
      folds: copy plan.folds(section.piece),
    }),
    nesting: placings(in_turn(sections.size), :inside),
  }

  Job {
    gatherings: List.filled(plan.shape.gatherings, work),
    order: placings(in_turn(plan.shape.gatherings), :after),
  }
}

fn laid(take packet: Packet, turn: Turn?) -> Packet { packet.turned(turn else return packet) }

pub fn Job.laid_sheet(self, plan: Plan, gathering: Int, sheet: Int) -> Packet {
  laid(plan.sheet(gathering, sheet), @gatherings[gathering].sheets[sheet].turn)
}

// A section's paper, cut and ready to fold.
pub fn Job.laid_piece(self, plan: Plan, gathering: Int, work: SectionWork) -> Packet {
  Section { sheet, piece } = work.section
  strip = @gatherings[gathering].sheets[sheet].strip
  laid(piece_of(@laid_sheet(plan, gathering, sheet), strip, piece), work.turn)
}

pub fn Job.section(self, plan: Plan, gathering: Int, index: Int) -> Bundle {
  claim every bound in result.front + result.back { plan.prints(gathering, bound.leaf) }

  work = @gatherings[gathering].sections[index]
  flat = @laid_piece(plan, gathering, work)
  prove every leaf in flat.printed() { plan.prints(gathering, leaf) }
  folded = fold_up(flat, work.folds, work.section.piece).heads_up()
  prove every bound in folded.front + folded.back { plan.prints(gathering, bound.leaf) }
  if work.is_upside_down { folded.upside_down() } else { folded }
}

// A gathering once its first `count` sections have been put together.
pub fn Job.nested(self, plan: Plan, gathering: Int, count: Int) -> Bundle {
  claim every bound in result.front + result.back { plan.prints(gathering, bound.leaf) }

  var nested = Bundle {}
  for Placing { index, position } in @gatherings[gathering].nesting[..count] {
    nested.add(@section(plan, gathering, index), position)
  }

  nested
}

pub fn Job.gathering(self, plan: Plan, gathering: Int) -> Bundle {
  claim every bound in result.front + result.back { plan.prints(gathering, bound.leaf) }

  work = @gatherings[gathering]
  nested = @nested(plan, gathering, work.nesting.size)
  if work.is_upside_down { nested.upside_down() } else { nested }
}

pub fn Job.book(self, plan: Plan) -> Bundle {
  // Whatever the binder does, each leaf still has the two pages that were printed back to back.
  claim every bound in result.leaves() {
    any placing in @order { plan.prints(placing.index, bound.leaf) }
  }

  var book = Bundle {}
  for Placing { index, position } in @order { book.add(@gathering(plan, index), position) }
  book
}
