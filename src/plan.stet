// What the printer intended: the book's shape, the folds, and which page is printed where.
import ./bundle { Bundle, Piece }
import ./paper { Extent, Fold, Leaf, Packet, Strip }
import ./shape { Section, Shape }

// The folds always bring each piece down to one leaf, and the layout always has each page once.
pub type Plan {
  pub readonly shape: Shape,
  main_folds: List<Fold>,
  strip_folds: List<Fold>,
  // One gathering's leaves, by sheet, row and column, with its pages numbered from 0.
  layout: List<Leaf> = [],
  // Until the user types on the layout, it's worked out from the folds.
  pub readonly is_layout_typed: Bool = false,
}

pub fn Plan.new(shape: Shape) -> Plan {
  if shape.refusal() is some(refusal) { fail refusal }

  var plan = Plan {
    shape,
    main_folds: usual_folds(shape.extent_of(:main)),
    strip_folds: usual_folds(shape.extent_of(:strip)),
  }

  plan.impose()
  plan
}

pub fn Plan.folds(self, piece: Piece) -> [Fold] {
  if piece is :main { @main_folds } else { @strip_folds }
}

// Halves the longer way each time, and ends with an upright spine if it can. A side that can't be
// halved has one row or column folded in.
fn usual_folds(extent: Extent) -> List<Fold> {
  var folds = List<Fold>(), left = extent
  while left.leaf_count() > 1 {
    edge: paper.Edge = if left.rows >= left.columns { :top } else { :right }
    across = left.across(edge)
    flap = Strip { edge, width: if across % 2 == 0 { across / 2 } else { 1 } }
    folds.push(Fold { flap })
    left = left.without(flap)
  }

  folds
}

// The size that these folds leave, or none if one of them can't be made.
pub fn extent_after(extent: Extent, folds: [Fold]) -> Extent? {
  var left = extent
  for fold in folds {
    if not left.can_fold(fold) { return none }
    left = left.without(fold.flap)
  }

  left
}

// A gathering's sheet, flat and with its inner forme up. Its leaves' `sheet` counts through the
// whole book.
pub fn Plan.sheet(self, gathering: Int, sheet: Int) -> Packet {
  first = @shape.first_page_of(gathering)
  leaves = @layout.chunk(sheet, @shape.extent.leaf_count()).map(leaf => Leaf {
    ..leaf,
    sheet: gathering * @shape.sheets + sheet,
    inner_page: first + leaf.inner_page,
    outer_page: first + leaf.outer_page,
  })

  Packet.flat(@shape.extent, leaves)
}

pub fn piece_of(sheet: Packet, strip: Strip?, piece: Piece) -> Packet {
  (rest, offcut) = sheet.cut(strip else return sheet)
  if piece is :main { rest } else { offcut }
}

pub fn fold_up(flat: Packet, folds: [Fold], piece: Piece) -> Bundle {
  var packet = flat
  for fold in folds { packet = packet.folded(fold) }
  Bundle.of(packet, piece)
}

// Works out the layout as a printer does, by folding a blank dummy and numbering its leaves.
pub fn Plan.impose(edit self) {
  var dummy = Bundle {}
  for section in @shape.sections() { dummy.add(@blank_section(section), :inside) }

  @layout = []
  for at, bound in dummy.leaves() {
    (recto, verso) = (2 * at, 2 * at + 1)
    (inner_page, outer_page) = if bound.is_inner_first { (recto, verso) } else { (verso, recto) }
    @layout.push(Leaf { ..bound.leaf, inner_page, outer_page, head: bound.top() })
  }

  @layout.sort_by(leaf => (leaf.sheet, leaf.row, leaf.column))
  @is_layout_typed = false
}

fn Plan.blank_section(self, section: Section) -> Bundle {
  Section { sheet, piece } = section
  columns = @shape.extent.columns
  blank = List.filled_by(@shape.extent.leaf_count(), at => {
    Leaf {
      sheet,
      column: at % columns,
      row: at / columns,
      inner_page: 0,
      outer_page: 0,
      head: :top,
    }
  })

  folds = @folds(piece)
  bundle = fold_up(piece_of(Packet.flat(@shape.extent, blank), @shape.strip, piece), folds, piece)

  // With its spine on the right, a book is lying face down.
  if folds[folds.size - 1].flap.edge is :right | :top { bundle.upside_down() } else { bundle }
}
