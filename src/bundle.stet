// Folded paper as it stands in a book: a run of leaves that share a spine. A bundle may be one
// folded piece, a gathering or a whole book.
import ./counting { has_each_once }
import ./pages { Head, Page, numbers }
import ./paper { Edge, Leaf, Packet, have_pages, one_leaf }

// A sheet that isn't cut is all `main`.
pub type Piece = main | strip

// `spine` is the edge of the leaf, as it was printed, that ends up in the spine.
pub data BoundLeaf { leaf: Leaf, piece: Piece, spine: Edge, is_front_first: Bool }

// The edge of the leaf, as it was printed, that ends up at the top of the book.
pub fn BoundLeaf.top(self) -> Edge {
  if @is_front_first { @spine.clockwise() } else { @spine.clockwise().opposite() }
}

fn BoundLeaf.head(self) -> Head {
  match @leaf.head {
    edge if edge == @top() => :up
    edge if edge == @top().opposite() => :down
    edge if edge == @spine => :to_spine
    else => :to_fore_edge
  }
}

pub fn BoundLeaf.recto(self) -> Page {
  Page { number: if @is_front_first { @leaf.front_page } else { @leaf.back_page }, head: @head() }
}

pub fn BoundLeaf.verso(self) -> Page {
  Page { number: if @is_front_first { @leaf.back_page } else { @leaf.front_page }, head: @head() }
}

// The leaves before and after the opening in which another bundle would be nested.
pub data Bundle { first_half: List<BoundLeaf> = [], second_half: List<BoundLeaf> = [] }

pub spec fn Bundle.contents(self) -> [BoundLeaf] { @first_half + @second_half }

pub spec fn Bundle.holds_only(self, printed: [Leaf]) -> Bool {
  every bound in @contents() { printed.has(bound.leaf) }
}

// How many times it holds this leaf.
pub spec fn Bundle.copies(self, leaf: Leaf) -> Int {
  as_printed(@first_half).count_of(leaf) + as_printed(@second_half).count_of(leaf)
}

pub spec fn as_printed(leaves: [BoundLeaf]) -> [Leaf] { leaves.map(bound => bound.leaf) }

pub spec fn Bundle.has_two_halves(self) -> Bool { @first_half.size > 0 and @second_half.size > 0 }

// Picks up a packet that's been folded down to one leaf. Its last fold is the spine, and its top
// layer is the first leaf.
pub fn Bundle.of(packet: Packet, piece: Piece) -> Bundle {
  require not packet.folds.is_empty()
  claim result.holds_only(packet.printed())
  spec is_one_pile = packet.fills_extent() and packet.extent == one_leaf
  claim if is_one_pile {
    every leaf: Leaf { result.copies(leaf) == packet.copies(leaf) }
  }

  claim if is_one_pile and packet.has_two_halves() { result.has_two_halves() }
  claim if is_one_pile and packet.is_untorn() { result.meets_in_spine() }
  claim every bound in result.contents() { bound.piece == piece }

  spine = packet.folds[packet.folds.size - 1].flap.edge
  var bundle = Bundle {}
  pile = packet.pile(0, 0)
  spec piled = pile.map(placed => placed.leaf)
  for at, placed in pile {
    invariant every leaf: Leaf { bundle.copies(leaf) == piled[..at].count_of(leaf) }
    invariant every bound in bundle.contents() {
      bound.piece == piece and any was in pile {
        bound.leaf == was.leaf and bound.spine == was.place.facing(spine)
      }
    }

    invariant every earlier in pile[..at] {
      if earlier.place.level >= packet.depth / 2 {
        bundle.first_half.size > 0
      } else {
        bundle.second_half.size > 0
      }
    }

    edit half = if placed.place.level >= packet.depth / 2 {
      bundle.first_half
    } else {
      bundle.second_half
    }

    half.push(BoundLeaf {
      leaf: placed.leaf,
      piece,
      spine: placed.place.facing(spine),
      is_front_first: placed.place.is_front_up(),
    })
  }

  prove every one in pile {
    every other in pile {
      if is_one_pile
          and packet.is_untorn()
          and one.leaf.adjoins(other.leaf, one.place.facing(spine)) {
        other.place.facing(spine) == one.place.facing(spine).opposite()
      }
    }
  } by {
    paper.neighbours_face_alike(one, other, spine)
  }

  bundle
}

pub fn Bundle.leaves(self) -> List<BoundLeaf> {
  claim every leaf: Leaf { as_printed(result).count_of(leaf) == @copies(leaf) }

  @first_half + @second_half
}

// Whether these are the leaves' pages, two by two, with both sides of a leaf the same way up.
pub spec fn reads_as(leaves: [Leaf], shown: [Page]) -> Bool {
  shown.size == 2 * leaves.size
    and every at, leaf in leaves { is_leaf(leaf, shown[2 * at], shown[2 * at + 1]) }
}

pub spec fn is_leaf(leaf: Leaf, recto: Page, verso: Page) -> Bool {
  leaf.has_sides(recto.number, verso.number) and recto.head == verso.head
}

pub proof fn each_page_is_read_once(leaves: [Leaf], shown: [Page], from: Int, to: Int) {
  require reads_as(leaves, shown), have_pages(leaves, from, to)
  claim has_each_once(numbers(shown), from, to)
}

pub spec fn are_pages_of(leaves: [BoundLeaf], shown: [Page]) -> Bool {
  shown.size == 2 * leaves.size and every at, bound in leaves {
    shown[2 * at] == bound.recto() and shown[2 * at + 1] == bound.verso()
  }
}

pub fn Bundle.pages(self) -> List<Page> {
  // The pages come in pairs, each of which is the two sides of one leaf, the same way up.
  claim reads_as(as_printed(@contents()), result)

  // For the proof of `is_always_found`, which has to know which side comes first.
  claim are_pages_of(@contents(), result)

  var shown = List<Page>()
  for leaf in @leaves() { shown.extend([leaf.recto(), leaf.verso()]) }
  shown
}

pub spec fn BoundLeaf.is_hinged_like(self, other: BoundLeaf) -> Bool {
  @leaf == other.leaf and @piece == other.piece and @spine == other.spine
}

fn turned_over(leaves: [BoundLeaf]) -> List<BoundLeaf> {
  leaves.reversed().map(leaf => BoundLeaf { ..leaf, is_front_first: not leaf.is_front_first })
}

// The spine stays where it is, so the last page comes first.
pub fn Bundle.upside_down(self) -> Bundle {
  claim every bound in result.first_half {
    any was in @second_half { was.leaf == bound.leaf }
  }

  claim every bound in result.second_half {
    any was in @first_half { was.leaf == bound.leaf }
  }

  claim every leaf: Leaf { result.copies(leaf) == @copies(leaf) }
  claim every bound in result.contents() {
    any was in @contents() { was.is_hinged_like(bound) }
  }

  claim if @meets_in_spine() { result.meets_in_spine() }

  Bundle { first_half: turned_over(@second_half), second_half: turned_over(@first_half) }
}

// Bent back on its spine, so that its second half comes first, the same way up.
pub fn Bundle.inside_out(self) -> Bundle {
  claim result.contents() == @second_half + @first_half
  claim every leaf: Leaf { result.copies(leaf) == @copies(leaf) }
  claim if @meets_in_spine() { result.meets_in_spine() }

  Bundle { first_half: @second_half, second_half: @first_half }
}

// The way that a binder would hold it: with most of its heads up, or if that doesn't decide, with
// the lower page number in front.
pub fn Bundle.heads_up(self) -> Bundle {
  claim result == self or result == @upside_down()

  shown = @pages()
  lean = pages.lean(shown)
  if lean > 0 or (lean == 0 and shown[0].number < shown[shown.size - 1].number) {
    self
  } else {
    @upside_down()
  }
}

pub type Position = after | inside

// Adds a bundle after all the others, or in the middle of the one that was added last.
pub fn Bundle.add(edit self, added: Bundle, position: Position) {
  claim every leaf: Leaf {
    @copies(leaf) == (old self).copies(leaf) + added.copies(leaf)
  }

  claim if (old self).meets_in_spine()
      and added.meets_in_spine()
      and (old self).shares_no_piece(added) {
    @meets_in_spine()
  }

  if position is :after { @first_half.append(@second_half.take()) }
  @first_half.extend(added.first_half)
  @second_half = added.second_half + @second_half
}

pub table Margin | title: Str {
  spine          | "Spine"
  head           | "Head"
  fore_edge      | "Fore-edge"
  foot           | "Foot"
}

fn BoundLeaf.edge_at(self, margin: Margin) -> Edge {
  match margin {
    :spine => @spine
    :head => @top()
    :fore_edge => @spine.opposite()
    :foot => @top().opposite()
  }
}

// Whether the other leaf was printed just beyond this edge of this one, and not cut from it.
pub spec fn BoundLeaf.adjoins(self, other: BoundLeaf, edge: Edge) -> Bool {
  @is_on_piece_with(other) and @leaf.adjoins(other.leaf, edge)
}

pub spec fn BoundLeaf.is_on_piece_with(self, other: BoundLeaf) -> Bool {
  other.leaf.sheet == @leaf.sheet and other.piece == @piece
}

// Whether a leaf's neighbour across the spine always has that same crease in the spine.
pub spec fn Bundle.meets_in_spine(self) -> Bool {
  every one in @contents() {
    every other in @contents() { one.meets_in_spine(other) }
  }
}

pub spec fn BoundLeaf.meets_in_spine(self, other: BoundLeaf) -> Bool {
  not @adjoins(other, @spine) or other.spine == @spine.opposite()
}

pub spec fn Bundle.shares_no_piece(self, other: Bundle) -> Bool {
  every one in @contents() {
    every second in other.contents() { not one.is_on_piece_with(second) }
  }
}

// A leaf is paired with its neighbour across this edge, and is single only if there's none.
pub spec fn BoundLeaf.has_partner(self, partner: Int?, leaves: [BoundLeaf], edge: Edge) -> Bool {
  match partner {
    some(at) => 0 <= at < leaves.size and @adjoins(leaves[at], edge)
    none => every other in leaves { not @adjoins(other, edge) }
  }
}

// For each leaf, the position of its conjugate: the leaf that's still joined to it, through the
// spine, once the other folds have been cut open. A narrow flap can leave a leaf with none.
pub fn conjugates(leaves: [BoundLeaf]) -> List<Int?> {
  claim result.size == leaves.size
  claim every at, bound in leaves { bound.has_partner(result[at], leaves, bound.spine) }

  joined_at(leaves, :spine)
}

spec fn BoundLeaf.origin(self) -> (Int, Piece, Int, Int) {
  (@leaf.sheet, @piece, @leaf.column, @leaf.row)
}

// For each leaf, the position of the leaf that a fold joins it to at this margin.
pub fn joined_at(leaves: [BoundLeaf], margin: Margin) -> List<Int?> {
  claim result.size == leaves.size
  claim every at, bound in leaves { bound.has_partner(result[at], leaves, bound.edge_at(margin)) }

  var positions = Map<(Int, Piece, Int, Int), Int>()
  for at, BoundLeaf { leaf, piece, .. } in leaves {
    invariant every key, position in positions {
      0 <= position < at and key == leaves[position].origin()
    }

    invariant every earlier in leaves[..at] { positions.has(earlier.origin()) }

    positions[(leaf.sheet, piece, leaf.column, leaf.row)] = at
  }

  leaves.map(it => {
    (column, row) = it.leaf.beyond(it.edge_at(margin))
    position = try positions.get((it.leaf.sheet, it.piece, column, row))
    position
  })
}
