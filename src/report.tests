import ./pages { Head }
import ./samples { usual_plan }

// Counted from 0. An octavo has the first eight.
type OwnLeaf = Int where 2 <= it < 8
type AnyLeaf = Int where 2 <= it < 12
data Spare { leaf: AnyLeaf, head: Head, before: u8 }
type Spares = List<Spare> where it.size <= 4

fn leaf_pages(leaf: Int, head: Head = :up) -> List<Page> {
  [Page { number: 2 * leaf + 1, head }, Page { number: 2 * leaf + 2, head }]
}

test "whatever is lost or added, a copy is called jumbled just when its own leaves are" (
  lost: OwnLeaf,
  spares: Spares,
) {
  // The first two leaves are never lost or repeated, so they decide.
  (opening, is_jumbled) = each(("1-4", false), ("3-4 1-2", true), ("1-2 3-4v", true))
  var leaves = [pages.parse(opening)] + List.filled_by(6, at => leaf_pages(at + 2))
  leaves.remove(lost - 1)
  for spare in spares.filter(it => it.leaf != lost) {
    leaves.insert(spare.before % (leaves.size + 1), leaf_pages(spare.leaf, spare.head))
  }

  examined = Examination.new(usual_plan(:octavo), pages.format(leaves.flat_map(it => it)))
  expect details(examined).any(it => it.contains("jumbled")) == is_jumbled
}
