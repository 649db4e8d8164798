// The program's terms, in a bookseller's words.
import ./bundle { BoundLeaf }
import ./mistake { Mistake, Shuffle, Slip }
import ./paper { Extent, Fold, Strip, Turn }
import ./plan { Plan }
import ./shape { Shape, Span }

// As in "the top half", "the left column" or "the bottom 2 rows".
pub fn strip(extent: Extent, taken: Strip) -> Text {
  line = if taken.edge.is_side() { "column" } else { "row" }
  size = match taken.width {
    width if 2 * width == extent.across(taken.edge) => "half"
    1 => Text(line)
    else => "{taken.width} {line}s"
  }

  "the {taken.edge.name} {size}"
}

// As in "the right half over the left".
pub fn fold(extent: Extent, made: Fold) -> Text {
  is_half = 2 * made.flap.width == extent.across(made.flap.edge)
  rest = if is_half { made.flap.edge.opposite().name } else { "rest" }
  "{strip(extent, made.flap)} {made.sense.name} the {rest}"
}

// A leaf is known by its two pages, as in "3/4".
pub fn leaf(bound: BoundLeaf) -> Text { "{bound.recto().number}/{bound.verso().number}" }

// The same, with the mark for a head that isn't up.
pub fn leaf_as_bound(bound: BoundLeaf) -> Text { "{leaf(bound)}{bound.recto().head.mark}" }

pub table turn(how: Turn) -> Str {
  :over_sideways     => "turned over sideways"
  :over_head_to_foot => "turned over top to bottom"
  :end_for_end       => "swung round end for end"
}

pub fn sheet(shape: Shape, index: Int) -> Text {
  if shape.sheets == 1 { "the sheet" } else { "sheet {index + 1}" }
}

pub fn section(shape: Shape, index: Int) -> Text {
  named = shape.sections()[index]
  if shape.strip is none { return sheet(shape, named.sheet) }
  piece = if named.piece is :main { "main piece" } else { "strip" }
  if shape.sheets == 1 { "the {piece}" } else { "{sheet(shape, named.sheet)}'s {piece}" }
}

pub fn gathering(shape: Shape, index: Int) -> Text { gatherings(shape, Span(index, index)) }

// As in "gatherings 4-5 (pages 49-80)".
pub fn gatherings(shape: Shape, span: Span) -> Text {
  Span { first, last } = span
  name = if first == last { "gathering {first + 1}" } else { "gatherings {first + 1}-{last + 1}" }
  "{name} (pages {shape.first_page_of(first)}-{shape.first_page_of(last + 1) - 1})"
}

pub fn capitalized(text: Str) -> Text { text[..1].upper_ascii() + text[1..] }

// A sentence that says what went wrong.
pub fn mistake(plan: Plan, made: Mistake) -> Text {
  shape = plan.shape
  capitalized(match made {
    :within(index, what) => "{place(shape, index)}{slip(plan, what)}."
    :upended(index, what, sections) => {
      names = sections.indexes().map(at => section(shape, at)).join(" and ")
      "{place(shape, index)}{slip(plan, what)}, and {names} went in the other way up."
    }
    :misgathered(how) =>
      "{shuffle(how, "bound after", "bound before", index => gathering(shape, index))}."
    :tucked(guest, host) => "{gathering(shape, guest)} was tucked inside {gathering(shape, host)}."
    :strayed(stray) => {
      name = "{section(shape, stray.section)} from {gathering(shape, stray.home)}"
      "{name} was nested in the middle of {gathering(shape, stray.host)}."
    }
  })
}

fn place(shape: Shape, index: Int) -> Text {
  if shape.gatherings == 1 { "" } else { "in {gathering(shape, index)}, " }
}

fn shuffle(how: Shuffle, later: Str, earlier: Str, name: fn(Int) -> Text) -> Text {
  match how {
    :swapped(first, second) => "{name(first)} and {name(second)} changed places"
    :moved(from, to) => "{name(from)} was {if to > from { later } else { earlier }} {name(to)}"
  }
}

fn slip(plan: Plan, what: Slip) -> Text {
  shape = plan.shape
  match what {
    :fold_reversed(index, at) => {
      (extent, intended) = intended_fold(plan, index, at)
      "fold {at + 1} of {section(shape, index)} was reversed, taking {fold(extent, intended.reversed())}"
    }
    :wrong_flap(index, at) => {
      (extent, intended) = intended_fold(plan, index, at)
      made = Fold { ..intended, flap: intended.flap.opposite() }
      "fold {at + 1} of {section(shape, index)} was made from the wrong edge, taking {fold(extent, made)}"
    }
    :folds_swapped(index, at) =>
      "fold {at + 2} of {section(shape, index)} was made before fold {at + 1}"
    :sheet_turned(index, how) => "{sheet(shape, index)} was {turn(how)} when it was laid down"
    :wrong_cut(index) => "the strip was cut from the wrong edge of {sheet(shape, index)}"
    :piece_turned(index, how) => "{section(shape, index)} was {turn(how)} after the cut"
    :section_upside_down(index) => "{section(shape, index)} was nested upside down"
    :misnested(how) =>
      shuffle(how, "nested inside", "wrapped round", index => section(shape, index))
    :left_in_front(index) => "{section(shape, index)} wasn't nested, but put in front of the rest"
    :left_behind(index) => "{section(shape, index)} wasn't nested, but put after the rest"
    :not_nested => "nothing was nested, and the folded pieces were put one after another"
    :inside_out => "the whole gathering was folded inside out after it was nested"
    :upside_down => "the whole gathering was bound upside down"
  }
}

// One of a section's folds, and the size of the paper before it.
fn intended_fold(plan: Plan, index: Int, at: Int) -> (Extent, Fold) {
  piece = plan.shape.sections()[index].piece
  (plan.extent_before(piece, at), plan.folds(piece)[at])
}
