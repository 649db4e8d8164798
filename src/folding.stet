// Takes a flat sheet to folded pieces, whether it's a printer's dummy or a binder's printed sheet.
import ./bundle { Bundle, Piece }
import ./paper { Edge, Extent, Fold, Leaf, Packet, Strip, Turn, one_leaf }
import ./shape { Shape }

// Half of the paper, or one row or column if it can't be halved.
pub fn usual_flap(extent: Extent, edge: Edge) -> Strip {
  across = extent.across(edge)
  Strip { edge, width: if across % 2 == 0 { across / 2 } else { 1 } }
}

// Folds the longer way each time, and ends with an upright spine if it can.
pub fn usual_folds(extent: Extent) -> List<Fold> {
  claim if extent.has(0, 0) { extent.shrinks_to(one_leaf, result) }

  var folds = List<Fold>(), left = extent
  while left.leaf_count() > 1 {
    invariant if extent.has(0, 0) { left.has(0, 0) and extent.shrinks_to(left, folds) }

    flap = usual_flap(left, if left.rows >= left.columns { :top } else { :right })
    folds.push(Fold { flap })
    left = left.without(flap)
  }

  folds
}

// The size that these folds leave, or none if one of them can't be made.
pub fn extent_after(extent: Extent, folds: [Fold]) -> Extent? {
  claim (result is not none) == extent.has_room_for(folds)
  claim if result is some(last) {
    extent.shrinks_to(last, folds) and (last.has(0, 0) or not extent.has(0, 0))
  }

  var left = extent
  for fold in folds {
    if not left.can_fold(fold) { return none }
    left = left.without(fold.flap)
  }

  left
}

// The piece that a leaf is on, if its sheet is laid and cut this way.
pub spec fn piece_with(leaf: Leaf, extent: Extent, turn: Turn?, strip: Strip?) -> Piece {
  if strip is some(cut) and cut.takes(leaf, extent, turn) { :strip } else { :main }
}

// One piece of a flat sheet, once any strip has been cut off.
pub fn piece_of(sheet: Packet, strip: Strip?, piece: Piece) -> Packet {
  claim every leaf in result.printed() { sheet.printed().has(leaf) }
  claim result.extent == Shape { extent: sheet.extent, strip }.extent_of(piece)
  claim if sheet.fills_extent() { result.fills_extent() }
  claim if sheet.is_untorn() { result.is_untorn() }
  claim every turn: Turn? {
    if sheet.is_laid(turn) and (piece is :main or strip is not none) {
      every leaf: Leaf {
        result.copies(leaf)
          == if piece_with(leaf, sheet.extent, turn, strip) == piece {
            sheet.copies(leaf)
          } else {
            0
          }
      }
    }
  }

  (rest, offcut) = sheet.cut(strip else return sheet)
  if piece is :main { rest } else { offcut }
}

// Makes each fold, and picks the piece up.
pub fn fold_up(flat: Packet, folds: [Fold], piece: Piece) -> Bundle {
  claim result.holds_only(flat.printed())
  claim every bound in result.contents() { bound.piece == piece }
  spec folds_down = flat.fills_extent() and flat.extent.shrinks_to(one_leaf, folds)
  claim if folds_down and flat.is_untorn() { result.meets_in_spine() }
  claim if folds_down {
    (result.has_two_halves() or not flat.folds.is_empty())
      and every leaf: Leaf { result.copies(leaf) == flat.copies(leaf) }
  }

  var packet = flat
  for at, fold in folds {
    invariant packet.printed() == flat.printed()
      and flat.extent.shrinks_to(packet.extent, folds[..at])
    invariant if flat.is_untorn() { packet.is_untorn() }
    invariant packet.folds.size == flat.folds.size + at
    invariant if flat.fills_extent() {
      packet.fills_extent() and (at == 0 or packet.has_two_halves())
    }

    packet = packet.folded(fold)
  }

  Bundle.of(packet, piece)
}
