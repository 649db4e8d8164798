import ./model { ModelBook, every_mistake }
import ./pages { Head }
import ./samples { AnyPlan, usual_plan }

// Counted from 0. An octavo has the first eight.
type OwnLeaf = Int where 2 <= it < 8
type AnyLeaf = Int where 2 <= it < 12
data Spare { leaf: AnyLeaf, head: Head, before: u8 }
type Spares = List<Spare> where it.size <= 4

fn leaf_pages(leaf: Int, head: Head = :up) -> List<Page> {
  [Page { number: 2 * leaf + 1, head }, Page { number: 2 * leaf + 2, head }]
}

test "whatever is lost or added, a copy is called jumbled just when its own leaves are" (
  lost: OwnLeaf,
  spares: Spares,
) {
  // The first two leaves are never lost or repeated, so they decide.
  (opening, is_jumbled) = each(("1-4", false), ("3-4 1-2", true), ("1-2 3-4v", true))
  var leaves = [pages.parse(opening)] + List.filled_by(6, at => leaf_pages(at + 2))
  leaves.remove(lost - 1)
  for spare in spares.filter(it => it.leaf != lost) {
    leaves.insert(spare.before % (leaves.size + 1), leaf_pages(spare.leaf, spare.head))
  }

  examined = Examination.new(usual_plan(:octavo), pages.format(leaves.flat_map(it => it)))
  expect details(examined).any(it => it.contains("jumbled")) == is_jumbled
}

test "a missing leaf's join is stated as a fact just when what's left is as intended" (
  drawn: AnyPlan,
  pick: u16,
  loss: u16,
) {
  made = drawn.typed()
  known = every_mistake(made)
  (intended, bound) =
    (ModelBook.new(made, none).pages(), ModelBook.new(made, known[pick % known.size]).pages())
  lost = bound.chunk(loss % (bound.size / 2), 2).map(page => page.number)
  seen = bound.filter(page => not lost.has(page.number))

  said = details(Examination.new(made, pages.format(seen))).join(" ")
  expect (said.contains("Look for its stub") or said.contains("It was a single leaf"))
    == (seen == intended.filter(page => not lost.has(page.number)))
}

test "a sound copy is checked for cancels just when the plan gives its pages" (drawn: AnyPlan) {
  made = drawn.typed()
  listed = "{made.shape.first_page}-{made.shape.last_page()}"
  expect details(Examination.new(made, listed)).any(it => it.contains("cancel"))
    == (pages.format(ModelBook.new(made, none).pages()) == listed)
}
