// Works out which page is printed where as a printer does, by folding a blank dummy and numbering
// its leaves.
part proofs/imposition

import ./bundle { BoundLeaf, Bundle, as_printed }
import ./counting
import ./folding { fold_up, piece_of, piece_with }
import ./paper { Extent, Fold, Leaf, Packet, have_pages, have_spot, one_leaf, rows_fill_extent }
import ./shape { Section, Shape }

// Whether these folds bring each piece down to one leaf.
pub spec fn fold_down(shape: Shape, main_folds: [Fold], strip_folds: [Fold]) -> Bool {
  shape.is_in_range()
    and shape.extent_of(:main).shrinks_to(one_leaf, main_folds)
    and shape.extent_of(:strip).shrinks_to(one_leaf, strip_folds)
}

// Whether there's one leaf for each spot on each of a gathering's sheets, in order.
pub spec fn is_in_slots(shape: Shape, layout: [Leaf]) -> Bool {
  layout.size == shape.slot_count()
    and every at, leaf in layout { shape.has_slot(leaf) and shape.slot(leaf) == at }
}

// One gathering's leaves, by sheet, row and column, with its pages numbered from 0.
pub fn imposed(shape: Shape, main_folds: [Fold], strip_folds: [Fold]) -> List<Leaf> {
  proved require fold_down(shape, main_folds, strip_folds)
  claim is_in_slots(shape, result) and have_pages(result, 0, 2 * result.size)

  blank = dummy(shape, main_folds, strip_folds).leaves()
  var layout = numbered(blank)
  spec unsorted = layout
  proof dummy_fills_slots(shape, as_printed(blank), layout)
  layout.sort_by(leaf => (leaf.sheet, leaf.row, leaf.column))
  proof reordering_keeps_pages(layout, unsorted)
  proof sorting_fills_slots(shape, layout, unsorted)
  layout
}

fn numbered(blank: [BoundLeaf]) -> List<Leaf> {
  claim result.size == blank.size
    and every at, leaf in result { is_same_slot(leaf, blank[at].leaf) }
  claim have_pages(result, 0, 2 * result.size)

  List.filled_by(blank.size, at => {
    (bound, recto, verso) = (blank[at], 2 * at, 2 * at + 1)
    (front_page, back_page) = if bound.is_front_first { (recto, verso) } else { (verso, recto) }
    Leaf { ..bound.leaf, front_page, back_page, head: bound.top() }
  })
}

fn dummy(shape: Shape, main_folds: [Fold], strip_folds: [Fold]) -> Bundle {
  proved require fold_down(shape, main_folds, strip_folds)
  claim every leaf: Leaf { result.copies(leaf) == Int(is_blank(shape, leaf)) }

  var nested = Bundle {}
  for at, section in shape.sections() {
    invariant every leaf: Leaf {
      nested.copies(leaf) == Int(is_blank(shape, leaf) and blank_index(shape, leaf) < at)
    }

    folds = if section.piece is :main { main_folds } else { strip_folds }
    nested.add(blank_section(shape, section, folds), :inside)
  }

  nested
}

fn blank_section(shape: Shape, section: Section, folds: [Fold]) -> Bundle {
  proved require shape.is_in_range() and shape.extent_of(section.piece).shrinks_to(one_leaf, folds)
  proved require 0 <= section.sheet < shape.sheets
    and (section.piece is :main or shape.strip is not none)
  claim every leaf: Leaf {
    is_on_piece = leaf.sheet == section.sheet
      and piece_with(leaf, shape.extent, none, shape.strip) == section.piece
    result.copies(leaf) == Int(is_blank(shape, leaf) and is_on_piece)
  }

  Section { sheet, piece } = section
  bundle = fold_up(piece_of(blank_sheet(shape, sheet), shape.strip, piece), folds, piece)

  // With its spine on the right, a book is lying face down.
  if folds[folds.size - 1].flap.edge is :right | :top { bundle.upside_down() } else { bundle }
}

fn blank_sheet(shape: Shape, sheet: Int) -> Packet {
  proved require shape.is_in_range() and 0 <= sheet < shape.sheets
  claim result.extent == shape.extent and result.fills_extent() and result.is_laid(none)
  claim every leaf: Leaf {
    result.copies(leaf) == Int(is_blank(shape, leaf) and leaf.sheet == sheet)
  }

  columns = shape.extent.columns
  blank = List.filled_by(shape.extent.leaf_count(), at => {
    Leaf { sheet, column: at % columns, row: at / columns, front_page: 0, back_page: 0, head: :top }
  })

  proof rows_fill_extent(shape.extent, blank)
  prove every leaf: Leaf {
    if is_blank(shape, leaf) and leaf.sheet == sheet { blank.has(leaf) }
  } by {
    prove have_spot(blank, leaf.column, leaf.row)
  }

  Packet.flat(shape.extent, blank)
}
