// What the printer intended: the book's shape, the folds, and which page is printed where.
import ./bundle { Bundle, Piece }
import ./paper { Edge, Extent, Fold, Leaf, Packet, Strip }
import ./shape { Section, Shape }

// The folds always bring each piece down to one leaf, and the layout always has each page once.
pub type Plan {
  pub readonly shape: Shape,
  main_folds: List<Fold>,
  strip_folds: List<Fold>,
  // One gathering's leaves, by sheet, row and column, with its pages numbered from 0.
  layout: List<Leaf> = [],
  // Until the user types on the layout, it's worked out from the folds.
  pub readonly is_layout_typed: Bool = false,
}
  claim @shape.is_in_range()

pub fn Plan.new(shape: Shape) -> Plan {
  if shape.refusal() is some(refusal) { fail refusal }

  var plan = Plan {
    shape,
    main_folds: usual_folds(shape.extent_of(:main)),
    strip_folds: usual_folds(shape.extent_of(:strip)),
  }

  plan.impose()
  plan
}

pub fn Plan.folds(self, piece: Piece) -> [Fold] {
  if piece is :main { @main_folds } else { @strip_folds }
}

// Half of the paper, or one row or column if it can't be halved.
pub fn usual_flap(extent: Extent, edge: Edge) -> Strip {
  across = extent.across(edge)
  Strip { edge, width: if across % 2 == 0 { across / 2 } else { 1 } }
}

// Folds the longer way each time, and ends with an upright spine if it can.
fn usual_folds(extent: Extent) -> List<Fold> {
  var folds = List<Fold>(), left = extent
  while left.leaf_count() > 1 {
    flap = usual_flap(left, if left.rows >= left.columns { :top } else { :right })
    folds.push(Fold { flap })
    left = left.without(flap)
  }

  folds
}

// The size that these folds leave, or none if one of them can't be made.
pub fn extent_after(extent: Extent, folds: [Fold]) -> Extent? {
  var left = extent
  for fold in folds {
    if not left.can_fold(fold) { return none }
    left = left.without(fold.flap)
  }

  left
}

// Whether the layout puts this leaf's two pages back to back in this gathering.
pub spec fn Plan.prints(self, gathering: Int, leaf: Leaf) -> Bool {
  first = @shape.first_page
    + gathering * (2 * (@shape.sheets * (@shape.extent.columns * @shape.extent.rows)))
  any laid in @layout {
    leaf.inner_page == first + laid.inner_page and leaf.outer_page == first + laid.outer_page
  }
}

// A gathering's sheet, flat and with its inner forme up. Its leaves' `sheet` counts through the
// whole book.
pub fn Plan.sheet(self, gathering: Int, sheet: Int) -> Packet {
  claim every leaf in result.printed() { @prints(gathering, leaf) }

  first = @shape.first_page_of(gathering)
  leaves = @layout.chunk(sheet, @shape.extent.leaf_count()).map(leaf => Leaf {
    ..leaf,
    sheet: gathering * @shape.sheets + sheet,
    inner_page: first + leaf.inner_page,
    outer_page: first + leaf.outer_page,
  })

  Packet.flat(@shape.extent, leaves)
}

pub fn piece_of(sheet: Packet, strip: Strip?, piece: Piece) -> Packet {
  (rest, offcut) = sheet.cut(strip else return sheet)
  if piece is :main { rest } else { offcut }
}

pub fn fold_up(flat: Packet, folds: [Fold], piece: Piece) -> Bundle {
  claim result.holds_only(flat.printed())

  var packet = flat
  for fold in folds { packet = packet.folded(fold) }
  Bundle.of(packet, piece)
}

// Works out the layout as a printer does, by folding a blank dummy and numbering its leaves.
pub fn Plan.impose(edit self) {
  var dummy = Bundle {}
  for section in @shape.sections() { dummy.add(@blank_section(section), :inside) }

  @layout = []
  for at, bound in dummy.leaves() {
    (recto, verso) = (2 * at, 2 * at + 1)
    (inner_page, outer_page) = if bound.is_inner_first { (recto, verso) } else { (verso, recto) }
    @layout.push(Leaf { ..bound.leaf, inner_page, outer_page, head: bound.top() })
  }

  @layout.sort_by(leaf => (leaf.sheet, leaf.row, leaf.column))
  @is_layout_typed = false
}

fn Plan.blank_section(self, section: Section) -> Bundle {
  Section { sheet, piece } = section
  columns = @shape.extent.columns
  blank = List.filled_by(@shape.extent.leaf_count(), at => {
    Leaf {
      sheet,
      column: at % columns,
      row: at / columns,
      inner_page: 0,
      outer_page: 0,
      head: :top,
    }
  })

  folds = @folds(piece)
  bundle = fold_up(piece_of(Packet.flat(@shape.extent, blank), @shape.strip, piece), folds, piece)

  // With its spine on the right, a book is lying face down.
  if folds[folds.size - 1].flap.edge is :right | :top { bundle.upside_down() } else { bundle }
}

// Keeps the folds and the layout as far as they still apply.
pub fn Plan.reshape(edit self, shape: Shape) {
  claim if fails { self == old self }

  fresh = Plan.new(shape)
  if shape.extent != @shape.extent or shape.strip != @shape.strip {
    self = fresh
    return
  }

  has_new_sheets = shape.sheets != @shape.sheets
  @shape = shape
  if has_new_sheets { @impose() }
}

// The size of a piece just before one of its folds.
pub fn Plan.extent_before(self, piece: Piece, fold: Int) -> Extent {
  extent_after(@shape.extent_of(piece), @folds(piece)[..fold]) else panic("a plan's folds all fit")
}

pub type EditError = fold_does_not_fit | page_not_in_gathering

// Replaces one fold. If that leaves another size of packet, the later folds become the usual ones.
pub fn Plan.set_fold(edit self, piece: Piece, at: Int, fold: Fold) {
  claim if fails { self == old self }

  before = @extent_before(piece, at)
  if not before.can_fold(fold) { fail EditError.fold_does_not_fit }

  edit folds = if piece is :main { @main_folds } else { @strip_folds }
  after = before.without(fold.flap)
  if after != before.without(folds[at].flap) {
    folds.replace_range(at + 1, folds.size, usual_folds(after))
  }

  folds[at] = fold
  if not @is_layout_typed { @impose() }
}

// A page's place in the layout. The column and row are those of its leaf.
pub data Slot { sheet: Int, column: Int, row: Int, is_inner: Bool }

fn Plan.index_of(self, slot: Slot) -> Int {
  (slot.sheet * @shape.extent.rows + slot.row) * @shape.extent.columns + slot.column
}

// Prints one of the first gathering's pages in a slot. It trades places with the page that was
// there, so that typing out a whole layout never leaves a page printed twice.
pub fn Plan.set_page(edit self, slot: Slot, number: Int) {
  claim if fails { self == old self }

  if not (@shape.first_page <= number < @shape.first_page_of(1)) {
    fail EditError.page_not_in_gathering
  }

  page = number - @shape.first_page
  leaf = @layout[@index_of(slot)]
  displaced = if slot.is_inner { leaf.inner_page } else { leaf.outer_page }
  for edit other in @layout {
    other.inner_page = traded(other.inner_page, page, displaced)
    other.outer_page = traded(other.outer_page, page, displaced)
  }

  @is_layout_typed = true
}

fn traded(page: Int, first: Int, second: Int) -> Int {
  if page == first { second } else if page == second { first } else { page }
}

// Turns both pages of a leaf by a quarter turn, clockwise as the slot's forme is seen.
pub fn Plan.turn_head(edit self, slot: Slot) {
  edit head = @layout[@index_of(slot)].head
  head = if slot.is_inner { head.clockwise() } else { head.clockwise().opposite() }
  @is_layout_typed = true
}
