// Plans, lists and mistakes for other modules' tests. A plan is made as a user would make it.
import ./bundle
import ./folding { usual_flap }
import ./mistake { Mistake, suspects }
import ./model { ModelBook, every_mistake }
import ./pages { Page }
import ./paper { Edge, Extent, Fold, Sense, Strip }
import ./plan { Plan, Slot }
import ./shape { Format, Shape, Span }

pub fn usual_plan(format: Format, gatherings: Int = 1) -> Plan {
  Plan.new(Shape { ..format.shape(), gatherings }) catch _ { panic("a usual format was refused") }
}

// The pages of a list that has no dots.
pub fn pages_of(listed: Str) -> List<Page> { pages.typed(pages.parse(listed)) }

pub fn over(edge: Edge, width: Int = 1) -> Fold { Fold { flap: Strip { edge, width } } }

pub fn behind(edge: Edge, width: Int = 1) -> Fold { over(edge, width).reversed() }

type Side = Int where 1 <= it <= 4
type Few = Int where 1 <= it <= 3
data FoldChange { is_strip: Bool, at: u8, edge: Edge, is_narrow: Bool, sense: Sense }
data PageChange { leaf: u8, is_front: Bool, page: u8, turns_head: Bool }
type FoldChanges = List<FoldChange> where it.size <= 8
type PageChanges = List<PageChange> where it.size <= 4

pub data AnyPlan {
  columns: Side,
  rows: Side,
  strip: u8,
  sheets: Few,
  gatherings: Few,
  first_page: Few,
  folds: FoldChanges,
  pages: PageChanges,
}

// A plan whose layout follows its folds.
pub fn AnyPlan.imposed(self) -> Plan {
  uncut = Shape {
    extent: Extent { columns: @columns, rows: if @columns == 1 { @rows + 1 } else { @rows } },
    sheets: @sheets,
    gatherings: @gatherings,
    first_page: @first_page,
  }

  strips = uncut.possible_strips()
  strip = if @strip % 2 == 0 { none } else { strips[@strip / 2 % strips.size] }
  var made = Plan.new(Shape { ..uncut, strip })
  for change in @folds {
    piece: bundle.Piece = if change.is_strip and strip is not none { :strip } else { :main }
    at = change.at % made.folds(piece).size
    usual = usual_flap(made.extent_before(piece, at), change.edge)
    flap = if change.is_narrow { Strip { ..usual, width: 1 } } else { usual }
    made.set_fold(piece, at, Fold { flap, sense: change.sense }) catch :fold_does_not_fit {}
  }

  made
}

// A plan whose layout may have been typed on, and so may not fold into order.
pub fn AnyPlan.typed(self) -> Plan {
  var made = @imposed()
  Extent { columns, rows } = made.shape.extent
  for change in @pages {
    slot = Slot {
      sheet: change.leaf / (columns * rows) % @sheets,
      column: change.leaf % columns,
      row: change.leaf / columns % rows,
      is_front: change.is_front,
    }

    made.set_page(slot, @first_page + change.page % made.shape.gathering_pages())
    if change.turns_head { made.turn_head(slot) }
  }

  made
}

// The one that a drawn number chooses.
pub fn picked<T: Copy>(choices: [T], pick: u16) -> T { choices[pick % choices.size] }

// One of the mistakes that the search tries in the first gathering.
pub fn any_slip(made: Plan, pick: u16) -> Mistake { picked(suspects(made, Span(0, 0)), pick) }

// Slips in one gathering far outnumber the mistakes that involve several, so a test that needs both
// asks for each.
pub type Reach = anywhere | in_one_gathering | across_gatherings

// The pages that the model binds, with one of its own mistakes.
pub fn misbound(made: Plan, pick: u16, reach: Reach = :anywhere) -> List<Page> {
  known = every_mistake(made).filter(it => {
    reach is :anywhere or (it is :within(_, _) | :upended(_, _, _)) == (reach is :in_one_gathering)
  })

  ModelBook.new(made, picked(known, pick)).pages()
}
