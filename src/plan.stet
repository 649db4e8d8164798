// What the printer intended: the book's shape, the folds, and which page is printed where.
part proofs/plan

import ./bundle { Piece }
import ./counting
import ./folding { extent_after, usual_folds }
import ./imposition { fold_down, imposed, is_in_slots }
import ./paper { Extent, Fold, Leaf, Packet, have_page, have_pages, one_leaf, rows_fill_extent }
import ./shape { Refusal, Shape, Span }

// The folds always bring each piece down to one leaf, and the layout always has each page once.
pub type Plan {
  pub readonly shape: Shape,
  main_folds: List<Fold>,
  strip_folds: List<Fold>,
  // One gathering's leaves, by sheet, row and column, with its pages numbered from 0.
  layout: List<Leaf>,
  // Until the user types on the layout, it's worked out from the folds.
  pub readonly is_layout_typed: Bool = false,
}
  claim fold_down(@shape, @main_folds, @strip_folds)
  claim is_in_slots(@shape, @layout)
  claim have_pages(@layout, 0, 2 * @layout.size)

  // A typed layout changes only when she types on it again, or asks for it to be worked out afresh.
  claim every method except [impose] {
    if old @is_layout_typed { @is_layout_typed }
  }
  claim every method except [impose, set_page, turn_head] {
    if old @is_layout_typed { @layout == old @layout }
  }

pub type EditError =
  | bad_shape(Refusal)
  | layout_is_typed
  | fold_does_not_fit
  | page_not_in_gathering

pub fn Plan.new(shape: Shape) -> Plan {
  claim if shape.refusal() is none { succeeds and result.shape == shape } else { fails }

  if shape.refusal() is some(refusal) { fail refusal }

  main_folds = usual_folds(shape.extent_of(:main))
  strip_folds = usual_folds(shape.extent_of(:strip))
  layout = imposed(shape, main_folds, strip_folds)
  Plan { shape, main_folds, strip_folds, layout }
}

pub fn Plan.folds(self, piece: Piece) -> [Fold] {
  if piece is :main { @main_folds } else { @strip_folds }
}

// Whether the layout puts this leaf in this gathering: at its spot on its sheet, with its two pages
// back to back, and with its head pointing that way.
pub spec fn Plan.prints(self, gathering: Int, leaf: Leaf) -> Bool {
  opaque

  claim if result { 0 <= @sheet_with(gathering, leaf) < @shape.sheets }
  claim if result {
    leaf.has_two_pages_in(@shape.start_of(gathering), @shape.start_of(gathering + 1))
  }

  any laid in @layout { @is_printed_from(gathering, leaf, laid) }
}

spec fn Plan.is_printed_from(self, gathering: Int, leaf: Leaf, laid: Leaf) -> Bool {
  first = @shape.start_of(gathering)
  @sheet_with(gathering, leaf) == laid.sheet
    and leaf.column == laid.column
    and leaf.row == laid.row
    and leaf.front_page == first + laid.front_page
    and leaf.back_page == first + laid.back_page
    and leaf.head == laid.head
}

// Which of its gathering's sheets a leaf is on.
pub spec fn Plan.sheet_with(self, gathering: Int, leaf: Leaf) -> Int {
  leaf.sheet - gathering * @shape.sheets
}

// Whether one of the gatherings `from..to` has this leaf.
pub spec fn Plan.prints_among(self, from: Int, to: Int, leaf: Leaf) -> Bool {
  any gathering in from..to { @prints(gathering, leaf) }
}

// A gathering's sheet, flat and with its front up. Its leaves' `sheet` counts through the whole
// book.
pub fn Plan.sheet(self, gathering: Int, sheet: Int) -> Packet {
  claim every leaf in result.printed() { @prints(gathering, leaf) }
  claim every leaf: Leaf {
    result.copies(leaf) == Int(@prints(gathering, leaf) and @sheet_with(gathering, leaf) == sheet)
  }

  claim result.is_untorn()
  claim result.extent == @shape.extent and result.fills_extent() and result.is_laid(none)

  first = @shape.first_page_of(gathering)
  laid = @layout.chunk(sheet, @shape.extent.leaf_count())
  leaves = laid.map(leaf => Leaf {
    ..leaf,
    sheet: gathering * @shape.sheets + sheet,
    front_page: first + leaf.front_page,
    back_page: first + leaf.back_page,
  })

  proof chunk_is_sheet(@shape, @layout, sheet, laid)
  proof rows_fill_extent(@shape.extent, leaves)
  Packet.flat(@shape.extent, leaves)
}

// Makes the layout follow the folds again.
pub fn Plan.impose(edit self) {
  @layout = imposed(@shape, @main_folds, @strip_folds)
  @is_layout_typed = false
}

// Keeps the folds and the layout as far as they still apply, and won't reset a typed layout.
pub fn Plan.reshape(edit self, shape: Shape) {
  claim if fails { self == old self }
  claim if succeeds { @shape == shape }
  claim succeeds
    == (shape.refusal() is none
      and (not old @is_layout_typed
        or shape
          == Shape { ..old @shape, gatherings: shape.gatherings, first_page: shape.first_page }))
  claim if shape.extent == old @shape.extent and shape.strip == old @shape.strip {
    @main_folds == old @main_folds
      and @strip_folds == old @strip_folds
      and (shape.sheets != old @shape.sheets or @layout == old @layout)
  }

  fresh = Plan.new(shape) catch reason { fail EditError.bad_shape(reason) }
  resets_folds = shape.extent != @shape.extent or shape.strip != @shape.strip
  resets_layout = resets_folds or shape.sheets != @shape.sheets
  if resets_layout and @is_layout_typed { fail EditError.layout_is_typed }

  if resets_folds {
    self = fresh
    return
  }

  if resets_layout { @layout = imposed(shape, @main_folds, @strip_folds) }
  @shape = shape
}

// Whether it has the book's sheets, folds and layout, and just those of its gatherings.
pub spec fn Plan.is_excerpt_of(self, whole: Plan, span: Span) -> Bool {
  @shape.first_page == whole.shape.start_of(span.first)
    and @shape.gatherings == span.last - span.first + 1
    and @shape
      == Shape { ..whole.shape, gatherings: @shape.gatherings, first_page: @shape.first_page }
    and @main_folds == whole.main_folds
    and @strip_folds == whole.strip_folds
    and @layout == whole.layout
}

// The plan for these gatherings, as though only they were being checked.
pub fn Plan.excerpt(self, span: Span) -> Plan {
  require 0 <= span.first <= span.last < @shape.gatherings
  claim result.is_excerpt_of(self, span)

  shape = Shape { ..@shape, gatherings: span.size(), first_page: @shape.first_page_of(span.first) }
  if shape.refusal() is not none { panic("part of a book is within the limits") }
  Plan { ..self, shape }
}

// The size of a piece just before one of its folds.
pub fn Plan.extent_before(self, piece: Piece, fold: Int) -> Extent {
  extent_after(@shape.extent_of(piece), @folds(piece)[..fold]) else panic("a plan's folds all fit")
}

// Replaces one fold. If that leaves another size of packet, the later folds become the usual ones.
pub fn Plan.set_fold(edit self, piece: Piece, at: Int, fold: Fold) {
  claim if fails { self == old self }
  claim succeeds == (old self).extent_before(piece, at).can_fold(fold)
  claim if succeeds {
    @folds(piece)[..at + 1] == (old self).folds(piece)[..at] + [fold]
  }

  before = @extent_before(piece, at)
  if not before.can_fold(fold) { fail EditError.fold_does_not_fit }

  edit folds = if piece is :main { @main_folds } else { @strip_folds }
  replace_fold(edit folds, at, before, fold)
  if not @is_layout_typed { @impose() }
}

// `before` is the size of the paper before this fold.
fn replace_fold(edit folds: List<Fold>, at: Int, before: Extent, fold: Fold) {
  proved require before.has(0, 0) and before.can_fold(fold)
  claim folds[..at + 1] == (old folds)[..at] + [fold]
  claim every flat: Extent {
    if flat.shrinks_to(before, (old folds)[..at]) and flat.shrinks_to(one_leaf, old folds) {
      flat.shrinks_to(one_leaf, folds)
    }
  }

  after = before.without(fold.flap)
  if after == before.without(folds[at].flap) {
    folds[at] = fold
  } else {
    folds.truncate(at)
    folds.push(fold)
    folds.append(usual_folds(after))
  }
}

// A page's place in the layout. The column and row are those of its leaf.
pub data Slot { sheet: Int, column: Int, row: Int, is_front: Bool }

fn Plan.index_of(self, slot: Slot) -> Int {
  (slot.sheet * @shape.extent.rows + slot.row) * @shape.extent.columns + slot.column
}

// Prints one of the first gathering's pages in a slot. It trades places with the page that was
// there, so that typing out a whole layout never leaves a page printed twice.
pub fn Plan.set_page(edit self, slot: Slot, number: Int) {
  claim if fails { self == old self }
  claim succeeds == (@shape.first_page <= number < @shape.start_of(1))
  claim if succeeds { @is_layout_typed }
  claim every leaf in @layout {
    if succeeds and (leaf.sheet, leaf.column, leaf.row) == (slot.sheet, slot.column, slot.row) {
      number == @shape.first_page + if slot.is_front { leaf.front_page } else { leaf.back_page }
    }
  }

  if not (@shape.first_page <= number < @shape.first_page_of(1)) {
    fail EditError.page_not_in_gathering
  }

  page = number - @shape.first_page
  leaf = @layout[@index_of(slot)]
  displaced = if slot.is_front { leaf.front_page } else { leaf.back_page }
  for edit other in @layout {
    other.front_page = traded(other.front_page, page, displaced)
    other.back_page = traded(other.back_page, page, displaced)
  }

  @is_layout_typed = true
}

fn traded(page: Int, first: Int, second: Int) -> Int {
  if page == first { second } else if page == second { first } else { page }
}

// Turns both pages of a leaf by a quarter turn, clockwise as the slot's forme is seen.
pub fn Plan.turn_head(edit self, slot: Slot) {
  claim @is_layout_typed

  edit head = @layout[@index_of(slot)].head
  head = if slot.is_front { head.clockwise() } else { head.clockwise().opposite() }
  @is_layout_typed = true
}
