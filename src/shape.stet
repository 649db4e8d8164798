// How large the sheets are, how they're cut and how many make up the book.
import ./bundle { BoundLeaf, Piece }
import ./pages { Page }
import ./paper { Edge, Extent, Leaf, Strip }

// These are well beyond any real book, and keep the search for a mistake quick.
pub const max_side = 16
pub const max_sheets = 16
pub const max_leaves = 2_048

pub data Shape {
  extent: Extent,
  strip: Strip? = none,  // This is cut off each sheet, folded by itself and nested in the rest.
  sheets: Int = 1,       // In each gathering.
  gatherings: Int = 1,
  first_page: Int = 1,
}

pub type Refusal = bad_side | bad_sheets | no_gatherings | lone_leaf | too_long | bad_page

// What the proofs need to know of a shape that isn't refused.
pub spec fn Shape.is_in_range(self) -> Bool {
  1 <= @extent.columns <= max_side
    and 1 <= @extent.rows <= max_side
    and 1 <= @sheets <= max_sheets
    and 1 <= @gatherings <= max_leaves
    and 1 <= @first_page <= pages.max_page
    and if @strip is some(strip) { 1 <= strip.width < @extent.across(strip.edge) } else { true }
}

pub fn Shape.refusal(self) -> Refusal? {
  claim if result is none { @is_in_range() }

  if not (1 <= @extent.columns <= max_side and 1 <= @extent.rows <= max_side) { return :bad_side }
  if not (1 <= @sheets <= max_sheets) { return :bad_sheets }
  if @gatherings < 1 { return :no_gatherings }
  if @strip is some(strip) and not (1 <= strip.width < @extent.across(strip.edge)) {
    return :lone_leaf
  }

  // A piece needs two leaves to have a fold to sew through.
  if @pieces().any(piece => @extent_of(piece).leaf_count() < 2) { return :lone_leaf }
  if @gatherings > max_leaves / @gathering_leaves() { return :too_long }
  if not (1 <= @first_page <= pages.max_page + 1 - @page_count()) { return :bad_page }
  none
}

pub fn Shape.pieces(self) -> List<Piece> {
  if @strip is none { [:main] } else { [:main, :strip] }
}

pub fn Shape.extent_of(self, piece: Piece) -> Extent {
  strip = @strip else return @extent
  match piece {
    :main => @extent.without(strip)
    :strip => @extent.with_across(strip.edge, strip.width)
  }
}

// One of the separately folded pieces of a gathering. `sheet` counts from its outermost.
pub data Section { sheet: Int, piece: Piece }

pub spec fn Shape.section_count(self) -> Int {
  if @strip is none { @sheets } else { 2 * @sheets }
}

// One of a gathering's sections, counting from the outside. A strip is nested in the main piece of
// its own sheet, and the next sheet inside that, so the two kinds of piece alternate.
pub fn Shape.section(self, index: Int) -> Section {
  if @strip is none { return Section { sheet: index, piece: :main } }
  Section { sheet: index / 2, piece: if index % 2 == 0 { :main } else { :strip } }
}

// Where `section` has this piece of this sheet, for claims.
pub spec fn Shape.section_number(self, sheet: Int, piece: Piece) -> Int {
  if @strip is none { sheet } else { 2 * sheet + Int(piece is :strip) }
}

// The reverse of `section`.
pub fn Shape.index_of(self, sheet: Int, piece: Piece) -> Int {
  claim result == @section_number(sheet, piece)

  if @strip is none { return sheet }
  2 * sheet + if piece is :main { 0 } else { 1 }
}

// A gathering's sections, from the outside in.
pub fn Shape.sections(self) -> List<Section> {
  claim result.size == @section_count()

  List.filled_by(@sheets * @pieces().size, index => @section(index))
}

pub fn Shape.gathering_leaves(self) -> Int { @sheets * @extent.leaf_count() }

// A run of consecutive gatherings, counted from 0, which includes its last.
pub data Span { first: Int, last: Int }

pub fn Span.new(first: Int, last: Int) -> Span { Span { first, last } }

pub fn Span.size(self) -> Int { @last - @first + 1 }

pub spec fn Span.has(self, gathering: Int) -> Bool { @first <= gathering <= @last }

pub fn Shape.all_gatherings(self) -> Span { Span(0, @gatherings - 1) }

// Of a whole book's leaves, those that are in the place of these gatherings.
pub fn Shape.leaves_in(self, span: Span, leaves: [BoundLeaf]) -> [BoundLeaf] {
  leaves[span.first * @gathering_leaves()..(span.last + 1) * @gathering_leaves()]
}

// A gathering has a slot for each leaf. They're numbered by sheet, row and column.
pub spec fn Shape.slot_count(self) -> Int { @sheets * (@extent.columns * @extent.rows) }

pub spec fn Shape.has_slot(self, leaf: Leaf) -> Bool {
  0 <= leaf.sheet < @sheets and @extent.has(leaf.column, leaf.row)
}

pub spec fn Shape.slot(self, leaf: Leaf) -> Int {
  leaf.sheet * (@extent.columns * @extent.rows) + leaf.row * @extent.columns + leaf.column
}

pub fn Shape.gathering_pages(self) -> Int { 2 * @gathering_leaves() }

pub fn Shape.page_count(self) -> Int { @gatherings * @gathering_pages() }

pub fn Shape.last_page(self) -> Int {
  claim result == @end() - 1

  @first_page + @page_count() - 1
}

// The pages of a sound copy.
pub fn Shape.pages_in_order(self) -> List<Page> {
  List.filled_by(@page_count(), at => Page { number: @first_page + at })
}

pub fn Shape.is_in_order(self, shown: [Page]) -> Bool { shown == @pages_in_order() }

pub fn Shape.first_page_of(self, gathering: Int) -> Int {
  claim result == @start_of(gathering)

  @first_page + gathering * @gathering_pages()
}

pub spec fn Shape.is_home(self, gathering: Int?, number: Int) -> Bool {
  match gathering {
    some(at) => 0 <= at < @gatherings and @start_of(at) <= number < @start_of(at + 1)
    none => not @has_page(number)
  }
}

// Whether this page was printed for one of these gatherings.
pub fn Shape.includes(self, number: Int) -> Bool {
  claim result == @has_page(number)

  @first_page <= number <= @last_page()
}

// The gathering that this page was printed for, if it's one of these.
pub fn Shape.gathering_with(self, number: Int) -> Int? {
  proved require @is_in_range()
  claim @is_home(result, number)

  if not @includes(number) { return none }
  (number - @first_page) / @gathering_pages()
}

// A gathering's first page, for claims.
pub spec fn Shape.start_of(self, gathering: Int) -> Int {
  @first_page + 2 * (gathering * @slot_count())
}

// Whether this is the first page of one of these gatherings, or of any that would lie beyond them.
pub spec fn Shape.is_start(self, number: Int) -> Bool {
  any gathering: Int { number == @start_of(gathering) }
}

pub fn Shape.starts_gathering(self, number: Int) -> Bool {
  proved require @is_in_range()
  claim result == @is_start(number)

  spec nearest = (number - @first_page) / @gathering_pages()
  prove if (number - @first_page) % @gathering_pages() == 0 { number == @start_of(nearest) }
  (number - @first_page) % @gathering_pages() == 0
}

// The page after the last.
pub spec fn Shape.end(self) -> Int { @start_of(@gatherings) }

pub spec fn Shape.has_page(self, number: Int) -> Bool { @first_page <= number < @end() }

// Each way that a strip could be cut from this sheet, after `none`.
pub fn Shape.possible_strips(self) -> List<Strip?> {
  var strips: List<Strip?> = [none]
  for width in 1..max_side {
    for edge in [Edge.top, :bottom, :left, :right] {
      strip = Strip { edge, width }
      if Shape { ..self, strip }.refusal() is none { strips.push(strip) }
    }
  }

  strips
}

pub table Format   | title: Str         | columns: Int | rows: Int | sheets: Int | strip_rows: Int {
  folio            | "folio"            | 2            | 1         | 1           | 0
  folio_in_fours   | "folio in fours"   | 2            | 1         | 2           | 0
  folio_in_sixes   | "folio in sixes"   | 2            | 1         | 3           | 0
  quarto           | "quarto"           | 2            | 2         | 1           | 0
  quarto_in_eights | "quarto in eights" | 2            | 2         | 2           | 0
  octavo           | "octavo"           | 4            | 2         | 1           | 0
  duodecimo        | "duodecimo"        | 4            | 3         | 1           | 1
  sextodecimo      | "sextodecimo"      | 4            | 4         | 1           | 0
}

pub fn Format.shape(self) -> Shape {
  Shape {
    extent: Extent { columns: @columns, rows: @rows },
    strip: if @strip_rows > 0 { Strip { edge: :top, width: @strip_rows } } else { none },
    sheets: @sheets,
  }
}

// The same run of gatherings, in another format.
pub fn Shape.in_format(self, format: Format) -> Shape {
  Shape { ..format.shape(), gatherings: @gatherings, first_page: @first_page }
}

pub fn Shape.format(self) -> Format? {
  Format.all.first_where(format => @in_format(format) == self)
}
