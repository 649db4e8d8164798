// Why folding and turning leave no spot of a packet bare.
part of paper

// The index of a leaf that lies at this spot.
spec fn Packet.leaf_at(self, column: Int, row: Int) -> Int {
  opaque

  require @covers(column, row)
  claim 0 <= result < @leaves.size and @leaves[result].lies_at(column, row)

  @leaves.find_where(placed => placed.lies_at(column, row)) else 0
}

proof fn folding_fills(before: Packet, fold: Fold, after: Packet) {
  require before.fills_extent(), before.extent.can_fold(fold)
  require after.extent == before.extent.without(fold.flap), after.depth == 2 * before.depth
  require after.leaves.size == before.leaves.size
  require every at, was in before.leaves {
    was.place.folded(fold, before.extent, before.depth) == after.leaves[at].place
  }

  claim after.fills_extent() and after.has_two_halves()

  prove every column in 0..after.extent.columns {
    every row in 0..after.extent.rows { after.covers(column, row) }
  } by {
    at = before.leaf_at(column + fold.flap.margin(:left), row + fold.flap.margin(:top))
    prove after.leaves[at].lies_at(column, row)
  }

  // Of two opposite corners, one is on the flap and the other isn't.
  near = after.leaves[before.leaf_at(0, 0)]
  far = after.leaves[before.leaf_at(before.extent.columns - 1, before.extent.rows - 1)]
  prove (near.place.level < before.depth) != (far.place.level < before.depth)
}

proof fn turning_fills(before: Packet, turn: Turn, after: Packet) {
  require before.fills_extent(), after.extent == before.extent
  require after.leaves.size == before.leaves.size
  require every at, was in before.leaves {
    (column, row) = before.extent.turned_spot(was.place.column, was.place.row, turn)
    after.leaves[at].lies_at(column, row)
  }

  claim after.fills_extent()

  prove every column in 0..after.extent.columns {
    every row in 0..after.extent.rows { after.covers(column, row) }
  } by {
    (from_column, from_row) = before.extent.turned_spot(column, row, turn)
    prove after.leaves[before.leaf_at(from_column, from_row)].lies_at(column, row)
  }
}

pub proof fn two_pages_to_a_leaf(leaves: [Leaf], from: Int, to: Int) {
  require from <= to, have_pages(leaves, from, to)
  claim 2 * leaves.size == to - from

  numbers = leaves.map(leaf => leaf.front_page) + leaves.map(leaf => leaf.back_page)
  prove every at, leaf in leaves {
    numbers[at] == leaf.front_page and numbers[leaves.size + at] == leaf.back_page
  }

  prove every number in from..to { numbers.has(number) } by { prove have_page(leaves, number) }
  counting.each_once_is_range(numbers, from, to)
}

// Whether each leaf of the part lies as it did in the whole, before this strip was taken away.
spec fn is_part_of(part: [Placed], whole: [Placed], taken: Strip) -> Bool {
  every placed in part {
    any was in whole { placed.is_shifted(was, taken) }
  }
}

spec fn Placed.is_shifted(self, was: Placed, taken: Strip) -> Bool {
  @leaf == was.leaf
    and was.lies_at(@place.column + taken.margin(:left), @place.row + taken.margin(:top))
    and @place.is_flipped_sideways == was.place.is_flipped_sideways
    and @place.is_flipped_head_to_foot == was.place.is_flipped_head_to_foot
}

proof fn part_is_untorn(part: Packet, whole: Packet, taken: Strip) {
  require is_part_of(part.leaves, whole.leaves, taken)
  claim if whole.is_untorn() { part.is_untorn() }
}

// In one pile, neighbours have their shared edge on the same side.
pub proof fn neighbours_face_alike(one: Placed, other: Placed, edge: Edge) {
  require one.stays_with(other), other.stays_with(one), one.lies_at(0, 0), other.lies_at(0, 0)
  require one.leaf.adjoins(other.leaf, one.place.facing(edge))
  claim other.place.facing(edge) == one.place.facing(edge).opposite()
}

pub proof fn rows_fill_extent(extent: Extent, leaves: [Leaf]) {
  require extent.has(0, 0), leaves.size == extent.columns * extent.rows
  require every at, leaf in leaves {
    extent.has(leaf.column, leaf.row) and leaf.row * extent.columns + leaf.column == at
  }

  claim extent.is_filled_by(leaves)
  claim every leaf: Leaf { leaves.count_of(leaf) == Int(leaves.has(leaf)) }

  prove every column in 0..extent.columns {
    every row in 0..extent.rows { have_spot(leaves, column, row) }
  } by {
    leaf = leaves[row * extent.columns + column]
    prove leaf.row == row and leaf.column == column
  }
}
