// A piece of printed paper on the binder's table, and what can be done to it.
//
// The paper is a grid of leaves. Folding never touches what's printed on a leaf. It only changes
// the leaf's `Place`.
part proofs/paper

import ./counting

pub type Edge = left | top | right | bottom

pub table Edge.opposite(self) -> Edge {
  :left   => :right
  :top    => :bottom
  :right  => :left
  :bottom => :top
}

pub table Edge.clockwise(self) -> Edge {
  :left   => :top
  :top    => :right
  :right  => :bottom
  :bottom => :left
}

pub fn Edge.is_side(self) -> Bool { self is :left | :right }

// The size of a piece of paper, in leaves.
pub data Extent { columns: Int, rows: Int }

pub fn Extent.leaf_count(self) -> Int { @columns * @rows }

pub spec fn Extent.has(self, column: Int, row: Int) -> Bool {
  0 <= column < @columns and 0 <= row < @rows
}

// How many leaves lie between this edge and the opposite one.
pub fn Extent.across(self, edge: Edge) -> Int {
  if edge.is_side() { @columns } else { @rows }
}

pub fn Extent.with_across(self, edge: Edge, leaves: Int) -> Extent {
  if edge.is_side() { Extent { ..self, columns: leaves } } else { Extent { ..self, rows: leaves } }
}

// The leaves along one edge, `width` deep.
pub data Strip { edge: Edge, width: Int }

pub fn Strip.opposite(self) -> Strip {
  claim result.width == @width and result.edge != @edge and result.edge.is_side() == @edge.is_side()

  Strip { ..self, edge: @edge.opposite() }
}

pub fn Extent.without(self, strip: Strip) -> Extent {
  @with_across(strip.edge, @across(strip.edge) - strip.width)
}

pub type Sense = over | behind

// The flap is carried over or behind the rest, which stays where it is.
pub data Fold { flap: Strip, sense: Sense = :over }

pub fn Fold.reversed(self) -> Fold {
  claim result.flap == @flap and result.sense != @sense

  Fold { ..self, sense: if @sense is :over { :behind } else { :over } }
}

// A flap can't be wider than the paper that it lands on.
pub fn Extent.can_fold(self, fold: Fold) -> Bool {
  1 <= fold.flap.width <= @across(fold.flap.edge) / 2
}

// How many leaves these folds take off the paper's width, or off its height.
pub spec fn taken_by(folds: [Fold], is_width: Bool) -> Int {
  folds.sum(fold => if (fold.flap.edge is :left | :right) == is_width {
    fold.flap.width
  } else {
    0
  })
}

pub spec fn Extent.shrinks_to(self, smaller: Extent, folds: [Fold]) -> Bool {
  smaller.columns == @columns - taken_by(folds, true)
    and smaller.rows == @rows - taken_by(folds, false)
}

// Whether each of these folds can be made in what the ones before it leave.
pub spec fn Extent.has_room_for(self, folds: [Fold]) -> Bool {
  every at, fold in folds {
    is_width = fold.flap.edge is :left | :right
    across = if is_width { @columns } else { @rows }
    1 <= fold.flap.width and 2 * fold.flap.width <= across - taken_by(folds[..at], is_width)
  }
}

pub const one_leaf = Extent { columns: 1, rows: 1 }

// A leaf as it was printed. `column`, `row` and `head` describe the flat sheet with its front up,
// and `head` is the edge that the tops of both pages point to. The front is the side that's meant
// to be laid up, which may be either forme.
pub data Leaf { sheet: Int, column: Int, row: Int, front_page: Int, back_page: Int, head: Edge }

pub spec fn Leaf.has_sides(self, one: Int, other: Int) -> Bool {
  (one == @front_page and other == @back_page) or (one == @back_page and other == @front_page)
}

pub spec fn Leaf.has_page(self, number: Int) -> Bool {
  number == @front_page or number == @back_page
}

pub spec fn Leaf.shares_page(self, other: Leaf) -> Bool {
  @has_page(other.front_page) or @has_page(other.back_page)
}

// Whether these leaves have the pages `from..to`, each once.
pub spec fn have_pages(leaves: [Leaf], from: Int, to: Int) -> Bool {
  (every leaf in leaves { leaf.has_two_pages_in(from, to) })
    and (every number in from..to { have_page(leaves, number) })
    and share_no_page(leaves)
}

pub spec fn share_no_page(leaves: [Leaf]) -> Bool {
  every later in 0..leaves.size {
    every earlier in 0..later { not leaves[earlier].shares_page(leaves[later]) }
  }
}

pub spec fn have_page(leaves: [Leaf], number: Int) -> Bool {
  any leaf in leaves { leaf.has_page(number) }
}

pub spec fn Leaf.has_two_pages_in(self, from: Int, to: Int) -> Bool {
  from <= @front_page < to and from <= @back_page < to and @front_page != @back_page
}

// The column and row of the neighbour on this side, which may be off the sheet.
pub fn Leaf.beyond(self, edge: Edge) -> (Int, Int) {
  match edge {
    :left => (@column - 1, @row)
    :top => (@column, @row - 1)
    :right => (@column + 1, @row)
    :bottom => (@column, @row + 1)
  }
}

// Whether the other leaf was printed just beyond this edge of this one, if they're on one sheet.
pub spec fn Leaf.adjoins(self, other: Leaf, edge: Edge) -> Bool {
  (right, down) = edge.step()
  other.column == @column + right and other.row == @row + down
}

spec fn Edge.step(self) -> (Int, Int) {
  match self {
    :left => (-1, 0)
    :top => (0, -1)
    :right => (1, 0)
    :bottom => (0, 1)
  }
}

// Where a leaf lies now. Level 0 touches the table.
pub data Place {
  column: Int,
  row: Int,
  level: Int = 0,
  is_flipped_sideways: Bool = false,
  is_flipped_head_to_foot: Bool = false,
}

pub fn Place.is_front_up(self) -> Bool { @is_flipped_sideways == @is_flipped_head_to_foot }

// Which way one of the leaf's own edges points on the table. It also gives the reverse.
pub fn Place.facing(self, edge: Edge) -> Edge {
  is_flipped = if edge.is_side() { @is_flipped_sideways } else { @is_flipped_head_to_foot }
  if is_flipped { edge.opposite() } else { edge }
}

// How many leaves lie between this place and an edge of the paper.
fn Place.distance(self, edge: Edge, extent: Extent) -> Int {
  match edge {
    :left => @column
    :top => @row
    :right => extent.columns - 1 - @column
    :bottom => extent.rows - 1 - @row
  }
}

fn Place.at_distance(self, edge: Edge, extent: Extent, distance: Int) -> Place {
  match edge {
    :left => Place { ..self, column: distance }
    :top => Place { ..self, row: distance }
    :right => Place { ..self, column: extent.columns - 1 - distance }
    :bottom => Place { ..self, row: extent.rows - 1 - distance }
  }
}

// The leaf turned face down, about a line that runs along `edge`.
fn Place.flipped(self, edge: Edge) -> Place {
  if edge.is_side() {
    Place { ..self, is_flipped_sideways: not @is_flipped_sideways }
  } else {
    Place { ..self, is_flipped_head_to_foot: not @is_flipped_head_to_foot }
  }
}

// `extent` and `depth` describe the packet before the fold. The fold doubles its levels: the flap
// gets one half of them, in reverse order, and the rest gets the other.
fn Place.folded(self, fold: Fold, extent: Extent, depth: Int) -> Place {
  Strip { edge, width } = fold.flap
  distance = @distance(edge, extent)
  smaller = extent.without(fold.flap)
  if distance < width {
    level = if fold.sense is :over { 2 * depth - 1 - @level } else { depth - 1 - @level }
    Place { ..@flipped(edge).at_distance(edge, smaller, width - 1 - distance), level }
  } else {
    level = if fold.sense is :over { @level } else { @level + depth }
    Place { ..@at_distance(edge, smaller, distance - width), level }
  }
}

// `extent` and `depth` describe the packet once it has been unfolded.
fn Place.unfolded(self, fold: Fold, extent: Extent, depth: Int) -> Place {
  Strip { edge, width } = fold.flap
  distance = @distance(edge, extent.without(fold.flap))
  is_in_flap = (@level >= depth) == (fold.sense is :over)
  if is_in_flap {
    level = if fold.sense is :over { 2 * depth - 1 - @level } else { depth - 1 - @level }
    Place { ..@flipped(edge).at_distance(edge, extent, width - 1 - distance), level }
  } else {
    level = if fold.sense is :over { @level } else { @level - depth }
    Place { ..@at_distance(edge, extent, distance + width), level }
  }
}

pub data Placed { leaf: Leaf, place: Place }

pub fn Placed.upper_page(self) -> Int {
  if @place.is_front_up() { @leaf.front_page } else { @leaf.back_page }
}

pub fn Placed.lower_page(self) -> Int {
  if @place.is_front_up() { @leaf.back_page } else { @leaf.front_page }
}

spec fn depth_after(fold_count: Int) -> Int {
  claim result >= 1

  if fold_count <= 0 { 1 } else { 2 * depth_after(fold_count - 1) }
}

// The outer forme is the side of a sheet that has its lowest page.
pub type Forme = inner | outer

// One piece of paper, flat or folded. A flap that covers only part of it leaves some levels empty.
pub type Packet {
  pub readonly extent: Extent,
  pub readonly leaves: List<Placed>,
  // This is settled for the whole sheet, since a cut piece may not have its lowest page.
  is_front_outer: Bool,
  pub readonly folds: List<Fold> = [],
  pub readonly depth: Int = 1,
}
  claim @depth == depth_after(@folds.size)
  claim every placed in @leaves { 0 <= placed.place.level < @depth }

pub spec fn Extent.is_filled_by(self, leaves: [Leaf]) -> Bool {
  @has(0, 0)
    and (every leaf in leaves { @has(leaf.column, leaf.row) })
    and every column in 0..@columns {
      every row in 0..@rows { have_spot(leaves, column, row) }
    }
}

pub spec fn have_spot(leaves: [Leaf], column: Int, row: Int) -> Bool {
  any leaf in leaves { leaf.column == column and leaf.row == row }
}

// A whole sheet, laid with its front up.
pub fn Packet.flat(extent: Extent, leaves: [Leaf]) -> Packet {
  claim result.printed() == leaves and result.extent == extent and result.is_laid(none)
  claim result.is_untorn()
  claim if extent.is_filled_by(leaves) { result.fills_extent() }

  lowest = leaves.min_by(leaf => min(leaf.front_page, leaf.back_page))
  Packet {
    extent,
    leaves: leaves.map(leaf => Placed {
      leaf,
      place: Place { column: leaf.column, row: leaf.row },
    }),
    is_front_outer: lowest is some(leaf) and leaf.front_page < leaf.back_page,
  }
}

// The forme that's printed on the front of its leaves, or on their back.
pub fn Packet.forme(self, is_front: Bool) -> Forme {
  if is_front == @is_front_outer { :outer } else { :inner }
}

// What's printed on the packet, wherever it lies.
pub spec fn Packet.printed(self) -> [Leaf] { @leaves.map(placed => placed.leaf) }

pub spec fn Packet.copies(self, leaf: Leaf) -> Int { @printed().count_of(leaf) }

// Whether every leaf lies within the packet's extent, and there's a leaf at every spot of it.
pub spec fn Packet.fills_extent(self) -> Bool {
  @extent.has(0, 0)
    and (every placed in @leaves { @extent.has(placed.place.column, placed.place.row) })
    and every column in 0..@extent.columns {
      every row in 0..@extent.rows { @covers(column, row) }
    }
}

pub spec fn Packet.covers(self, column: Int, row: Int) -> Bool {
  any placed in @leaves { placed.lies_at(column, row) }
}

pub spec fn Placed.lies_at(self, column: Int, row: Int) -> Bool {
  @place.column == column and @place.row == row
}

spec fn Strip.margin(self, edge: Edge) -> Int {
  if @edge == edge { @width } else { 0 }
}

// Whether each two neighbours still touch along the edge that they share.
pub spec fn Packet.is_untorn(self) -> Bool {
  every one in @leaves {
    every other in @leaves { one.stays_with(other) }
  }
}

pub spec fn Placed.stays_with(self, other: Placed) -> Bool {
  opaque
  @meets(other, :right) and @meets(other, :bottom)
}

spec fn Placed.meets(self, other: Placed, edge: Edge) -> Bool {
  not @leaf.adjoins(other.leaf, edge)
    or @place.middle_of(edge) == other.place.middle_of(edge.opposite())
}

// Where the middle of one of the leaf's own edges lies on the table, in half leaves.
spec fn Place.middle_of(self, edge: Edge) -> (Int, Int) {
  (right, down) = @facing(edge).step()
  (2 * @column + right, 2 * @row + down)
}

// Whether there are leaves both above and below the last fold's opening.
pub spec fn Packet.has_two_halves(self) -> Bool {
  (any placed in @leaves { placed.place.level >= @depth / 2 })
    and (any placed in @leaves { placed.place.level < @depth / 2 })
}

pub fn Packet.folded(take self, fold: Fold) -> Packet {
  require @extent.can_fold(fold)
  claim result.printed() == @printed()
  claim if @fills_extent() { result.fills_extent() and result.has_two_halves() } by {
    folding_fills(self, fold, result)
  }

  claim if @is_untorn() { result.is_untorn() } by {
    prove every one in 0..@leaves.size {
      every other in 0..@leaves.size { result.leaves[one].stays_with(result.leaves[other]) }
    } by {
      prove @leaves[one].stays_with(@leaves[other])
      cases fold.flap.edge
    }
  }

  Packet {
    extent: @extent.without(fold.flap),
    leaves: @leaves.map(it => Placed { ..it, place: it.place.folded(fold, @extent, @depth) }),
    is_front_outer: @is_front_outer,
    folds: @folds + [fold],
    depth: 2 * @depth,
  }
}

// Opens the last fold.
pub fn Packet.unfolded(self) -> Packet {
  require not @folds.is_empty()
  claim result.printed() == @printed()

  fold = @folds[@folds.size - 1]
  extent = @extent.with_across(fold.flap.edge, @extent.across(fold.flap.edge) + fold.flap.width)
  depth = @depth / 2
  Packet {
    extent,
    leaves: @leaves.map(it => Placed { ..it, place: it.place.unfolded(fold, extent, depth) }),
    is_front_outer: @is_front_outer,
    folds: copy @folds[..@folds.size - 1],
    depth,
  }
}

pub proof fn unfolding_restores(packet: Packet, fold: Fold) {
  require packet.extent.can_fold(fold)
  claim packet.folded(fold).unfolded() == packet
}

// The leaves at one spot on the table, from the top down.
pub fn Packet.pile(self, column: Int, row: Int) -> List<Placed> {
  claim every placed in result { @printed().has(placed.leaf) }
  claim if every placed in @leaves { placed.lies_at(column, row) } {
    is_permutation(result, @leaves)
  }

  @leaves
    .filter(placed => placed.place.column == column and placed.place.row == row)
    .sorted_by(placed => -placed.place.level)
}

// The ways to lay a piece of paper other than as it lies. Its leaves aren't square, so a quarter
// turn would be noticed.
pub type Turn = over_sideways | over_head_to_foot | end_for_end

// Where a spot on a flat sheet goes when the sheet is turned.
pub spec fn Extent.turned_spot(self, column: Int, row: Int, turn: Turn?) -> (Int, Int) {
  (
    if turn is some(:over_sideways | :end_for_end) { @columns - 1 - column } else { column },
    if turn is some(:over_head_to_foot | :end_for_end) { @rows - 1 - row } else { row },
  )
}

// Whether it's a whole sheet, flat and turned this way.
pub spec fn Packet.is_laid(self, turn: Turn?) -> Bool {
  every placed in @leaves {
    @extent.turned_spot(placed.leaf.column, placed.leaf.row, turn)
      == (placed.place.column, placed.place.row)
  }
}

pub spec fn Strip.takes(self, leaf: Leaf, extent: Extent, turn: Turn?) -> Bool {
  (column, row) = extent.turned_spot(leaf.column, leaf.row, turn)
  match @edge {
    :left => column < @width
    :top => row < @width
    :right => column >= extent.columns - @width
    :bottom => row >= extent.rows - @width
  }
}

fn Place.mirrored(self, edge: Edge, extent: Extent) -> Place {
  @flipped(edge).at_distance(edge.opposite(), extent, @distance(edge, extent))
}

fn Place.turned(self, turn: Turn, extent: Extent, depth: Int) -> Place {
  match turn {
    :over_sideways => Place { ..@mirrored(:left, extent), level: depth - 1 - @level }
    :over_head_to_foot => Place { ..@mirrored(:top, extent), level: depth - 1 - @level }
    :end_for_end => @mirrored(:left, extent).mirrored(:top, extent)
  }
}

pub fn Packet.turned(self, turn: Turn) -> Packet {
  require @folds.is_empty()
  claim result.printed() == @printed()
  claim if @is_laid(none) { result.is_laid(turn) }
  claim if @fills_extent() { result.fills_extent() } by { turning_fills(self, turn, result) }
  claim if @is_untorn() { result.is_untorn() }

  Packet {
    ..self,
    leaves: @leaves.map(it => Placed { ..it, place: it.place.turned(turn, @extent, @depth) }),
  }
}

// Cuts a strip off a flat sheet. Returns the rest of the sheet, and then the strip.
pub fn Packet.cut(self, strip: Strip) -> (Packet, Packet) {
  require @folds.is_empty(), 1 <= strip.width < @extent.across(strip.edge)
  claim every placed in result.0.leaves + result.1.leaves { @printed().has(placed.leaf) }
  claim every leaf: Leaf {
    result.0.copies(leaf) + result.1.copies(leaf) == @copies(leaf)
  }

  claim if @fills_extent() { result.0.fills_extent() and result.1.fills_extent() }
  claim if @is_untorn() { result.0.is_untorn() and result.1.is_untorn() }
  claim every turn: Turn? {
    if @is_laid(turn) {
      (every placed in result.0.leaves { not strip.takes(placed.leaf, @extent, turn) })
        and (every placed in result.1.leaves { strip.takes(placed.leaf, @extent, turn) })
    }
  }

  Strip { edge, width } = strip
  rest_extent = @extent.without(strip)
  strip_extent = @extent.with_across(edge, width)
  spec kept = Strip { edge: edge.opposite(), width: @extent.across(edge) - width }
  var rest = List<Placed>(), offcut = List<Placed>()
  for at, Placed { leaf, place } in @leaves {
    invariant if @fills_extent() {
      (every placed in rest { rest_extent.has(placed.place.column, placed.place.row) })
        and (every placed in offcut { strip_extent.has(placed.place.column, placed.place.row) })
    }

    invariant every was in @leaves[..at] {
      if was.place.distance(edge, @extent) < width {
        any placed in offcut {
          was.lies_at(
            placed.place.column + kept.margin(:left),
            placed.place.row + kept.margin(:top),
          )
        }
      } else {
        any placed in rest {
          was.lies_at(
            placed.place.column + strip.margin(:left),
            placed.place.row + strip.margin(:top),
          )
        }
      }
    }

    distance = place.distance(edge, @extent)
    if distance < width {
      offcut.push(Placed { leaf, place: place.at_distance(edge, strip_extent, distance) })
    } else {
      rest.push(Placed { leaf, place: place.at_distance(edge, rest_extent, distance - width) })
    }
  }

  pieces = (
    Packet { extent: rest_extent, leaves: rest, is_front_outer: @is_front_outer },
    Packet { extent: strip_extent, leaves: offcut, is_front_outer: @is_front_outer },
  )
  prove every column in 0..rest_extent.columns {
    every row in 0..rest_extent.rows {
      if @fills_extent() { pieces.0.covers(column, row) }
    }
  } by {
    prove @covers(column + strip.margin(:left), row + strip.margin(:top))
  }

  prove every column in 0..strip_extent.columns {
    every row in 0..strip_extent.rows {
      if @fills_extent() { pieces.1.covers(column, row) }
    }
  } by {
    prove @covers(column + kept.margin(:left), row + kept.margin(:top))
  }

  proof part_is_untorn(pieces.0, self, strip)
  proof part_is_untorn(pieces.1, self, kept)
  pieces
}
