// Plans for other modules' tests, made as a user would make them.
import ./bundle
import ./paper { Edge, Extent, Fold, Sense, Strip }
import ./plan { Plan, Slot }
import ./shape { Format, Shape }

pub fn usual_plan(format: Format, gatherings: Int = 1) -> Plan {
  Plan.new(Shape { ..format.shape(), gatherings }) catch _ { panic("a usual format was refused") }
}

type Side = Int where 1 <= it <= 4
type Few = Int where 1 <= it <= 3
data FoldChange { is_strip: Bool, at: u8, edge: Edge, is_narrow: Bool, sense: Sense }
data PageChange { leaf: u8, is_front: Bool, page: u8, turns_head: Bool }
type FoldChanges = List<FoldChange> where it.size <= 8
type PageChanges = List<PageChange> where it.size <= 4

pub data AnyPlan {
  columns: Side,
  rows: Side,
  strip: u8,
  sheets: Few,
  gatherings: Few,
  first_page: Few,
  folds: FoldChanges,
  pages: PageChanges,
}

// A plan whose layout follows its folds.
pub fn AnyPlan.imposed(self) -> Plan {
  uncut = Shape {
    extent: Extent { columns: @columns, rows: if @columns == 1 { @rows + 1 } else { @rows } },
    sheets: @sheets,
    gatherings: @gatherings,
    first_page: @first_page,
  }

  strips = uncut.possible_strips()
  strip = if @strip % 2 == 0 { none } else { strips[@strip / 2 % strips.size] }
  var made = Plan.new(Shape { ..uncut, strip })
  for change in @folds {
    piece: bundle.Piece = if change.is_strip and strip is not none { :strip } else { :main }
    at = change.at % made.folds(piece).size
    usual = plan.usual_flap(made.extent_before(piece, at), change.edge)
    flap = if change.is_narrow { Strip { ..usual, width: 1 } } else { usual }
    made.set_fold(piece, at, Fold { flap, sense: change.sense }) catch :fold_does_not_fit {}
  }

  made
}

// A plan whose layout may have been typed on, and so may not fold into order.
pub fn AnyPlan.typed(self) -> Plan {
  var made = @imposed()
  Extent { columns, rows } = made.shape.extent
  for change in @pages {
    slot = Slot {
      sheet: change.leaf / (columns * rows) % @sheets,
      column: change.leaf % columns,
      row: change.leaf / columns % rows,
      is_front: change.is_front,
    }

    made.set_page(slot, @first_page + change.page % made.shape.gathering_pages())
    if change.turns_head { made.turn_head(slot) }
  }

  made
}
