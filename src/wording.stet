// The program's terms, in a bookseller's words.
import ./bundle { BoundLeaf }
import ./pages
import ./paper { Extent, Fold, Strip }
import ./shape { Refusal }

pub fn refusal(reason: Refusal) -> Text {
  match reason {
    :bad_side => "A sheet has from 1 to {shape.max_side} leaves each way."
    :bad_sheets => "A gathering has from 1 to {shape.max_sheets} sheets."
    :no_gatherings => "There has to be at least one gathering."
    :lone_leaf => "Each piece needs at least two leaves, to have a fold to sew through."
    :too_long => "That's over {shape.max_leaves.with_commas()} leaves. Take fewer gatherings."
    :bad_page => "Pages run from 1 to {pages.max_page.with_commas()}."
  }
}

// As in "the top half", "the left column" or "the bottom 2 rows".
pub fn strip(extent: Extent, part: Strip) -> Text {
  line = if part.edge.is_side() { "column" } else { "row" }
  size = match part.width {
    width if 2 * width == extent.across(part.edge) => "half"
    1 => Text(line)
    else => "{part.width} {line}s"
  }

  "the {part.edge.name} {size}"
}

// As in "the right half over the left".
pub fn fold(extent: Extent, made: Fold) -> Text {
  is_half = 2 * made.flap.width == extent.across(made.flap.edge)
  rest = if is_half { made.flap.edge.opposite().name } else { "rest" }
  "{strip(extent, made.flap)} {made.sense.name} the {rest}"
}

// A leaf is known by its two pages, as in "3/4".
pub fn leaf(bound: BoundLeaf) -> Text { "{bound.recto().number}/{bound.verso().number}" }

// The same, with the mark for a head that isn't up.
pub fn leaf_as_bound(bound: BoundLeaf) -> Text { "{leaf(bound)}{bound.recto().head.mark}" }
