import ./model { ModelBook }
import ./pages { Head }
import ./samples { AnyPlan, misbound, pages_of, usual_plan }

// Counted from 0. An octavo has the first eight.
type OwnLeaf = Int where 2 <= it < 8
type AnyLeaf = Int where 2 <= it < 12
data Spare { leaf: AnyLeaf, head: Head, before: u8 }
type Spares = List<Spare> where it.size <= 4

fn leaf_pages(leaf: Int, head: Head = :up) -> List<Page> {
  [Page { number: 2 * leaf + 1, head }, Page { number: 2 * leaf + 2, head }]
}

fn all_details(examined: Examination) -> List<Text> {
  told = Report.of(examined)
  told.opening.map(run => run.text)
    + told.findings.flat_map(it => it.opening.map(run => run.text) + [it.text])
}

test "whatever is lost or added, a copy is called jumbled just when its own leaves are" (
  lost: OwnLeaf,
  spares: Spares,
) {
  // The first two leaves are never lost or repeated, so they decide.
  (opening, is_jumbled) = each(("1-4", false), ("3-4 1-2", true), ("1-2 3-4v", true))
  var leaves = [pages_of(opening)] + List.filled_by(6, at => leaf_pages(at + 2))
  leaves.remove(lost - 1)
  for spare in spares.filter(it => it.leaf != lost) {
    leaves.insert(spare.before % (leaves.size + 1), leaf_pages(spare.leaf, spare.head))
  }

  examined = Examination.new(usual_plan(:octavo), pages.format(leaves.flat_map(it => it)))
  expect all_details(examined).any(it => it.contains("jumbled")) == is_jumbled
}

test "a missing leaf's join is stated as a fact just when the rest of its stretch is as intended" (
  drawn: AnyPlan,
  pick: u16,
  loss: u16,
) {
  made = drawn.typed()
  (intended, bound) = (ModelBook.new(made, none).pages(), misbound(made, pick))
  lost = bound.chunk(loss % (bound.size / 2), 2).map(page => page.number)
  seen = bound.filter(page => not lost.has(page.number))

  size = made.shape.gathering_pages()
  said = all_details(Examination.new(made, pages.format(seen))).join(" ")
  expect (said.contains("Look for its stub") or said.contains("It was a single leaf"))
    == model.stretches(made, seen).any(it => {
      own = it.share_of(intended, size)
      it.seen.size < own.size and it.seen == own.filter(page => not lost.has(page.number))
    })
}

test "a sound copy is checked for cancels just when the plan gives its pages" (drawn: AnyPlan) {
  made = drawn.typed()
  listed = "{made.shape.first_page}-{made.shape.last_page()}"
  expect all_details(Examination.new(made, listed)).any(it => it.contains("cancel"))
    == (pages.format(ModelBook.new(made, none).pages()) == listed)
}

fn headline_for(format: shape.Format, gatherings: Int, listed: Str) -> Text {
  headline(Examination.new(usual_plan(format, gatherings), listed)).text
}

test headline_for {
  :octavo, 20, "1-320"                   => "The copy is complete and in order."
  :octavo, 20, "1-32 41-48 33-40 49-320" => "Any one of 2 mistakes would explain this copy."
  :octavo, 20, "1-48 81-320"             => "16 leaves are missing, which no misfolding explains."
  :octavo, 20, "9-16 1-8 17-48 81-318"   => "3 faults, in 4 of 20 gatherings."
  :quarto, 2, "5-8 1-4 13-16 9-12"       => "2 faults, in 2 of 2 gatherings."
}
