// Says what an examination found.
import extra/tui { Run, Style }
import ./bundle { BoundLeaf }
import ./diagnosis { Verdict }
import ./examination { Examination }
import ./intention { Intention }
import ./inventory { Inventory }
import ./pages { Page }
import ./picture
import ./refusals
import ./shape { Shape, Span }
import ./stretch { Stretch }
import ./wording

const puzzled = Style { color: :yellow, bold: true }

// A longer list of pages is told in several paragraphs, so that each fits on the screen.
const max_runs = 16

pub fn headline(examined: Examination) -> Run {
  (text, style): (Text, Style) = match examined.outcome {
    :blank => {
      shape = examined.plan.shape
      (
        "On the Copy screen, type pages {shape.first_page}-{shape.last_page()} as you find them.",
        picture.plain,
      )
    }
    :refused(problem) => (refusals.of_list(problem), picture.alarm)
    :judged(_) => faults_headline(examined.plan.shape, examined.faults())
  }

  Run { text, style }
}

fn faults_headline(shape: Shape, faults: [Frozen<Stretch>]) -> (Text, Style) {
  if faults.size > 1 {
    extent = "{gathering_count(faults)} of {shape.gatherings} gatherings"
    return ("{faults.size} faults, in {extent}.", picture.alarm)
  }

  verdict_headline(faults.first()?.verdict else :in_order, "this copy")
}

fn gathering_count(faults: [Frozen<Stretch>]) -> Int { faults.sum(fault => fault.span.size()) }

fn verdict_headline(verdict: Verdict, judged: Str) -> (Text, Style) {
  match verdict {
    :in_order => ("The copy is complete and in order.", picture.good)
    :as_laid_out => ("The binder did as intended. The fault is in the layout.", puzzled)
    :incomplete(inventory) => (inventory_headline(inventory), picture.alarm)
    :wrongly_backed(_) => ("No folding can back these pages as you found them.", picture.alarm)
    :explained(matches, _) => {
      subject = if matches.size == 1 { "One mistake" } else { "Any one of {matches.size} mistakes" }
      ("{subject} would explain {judged}.", picture.good)
    }
    :unexplained(_) => ("No single mistake explains {judged}.", puzzled)
  }
}

fn inventory_headline(inventory: Inventory) -> Text {
  count = inventory.missing_leaves.size
  if count == 0 { return "The pages listed aren't the ones that were printed." }
  "{count.with_noun("leaf is", "leaves are")} missing, which no misfolding explains."
}

// Where one of the faults is, and its verdict, unless the headline is enough.
pub fn heading(shape: Shape, faults: [Frozen<Stretch>], at: Int) -> List<Run> {
  if shape.gatherings == 1 { return [] }

  fault = faults[at]
  place = wording.gatherings(shape, fault.span)
  if faults.size == 1 {
    return [Run { text: wording.capitalized(place), style: picture.strong }]
  }

  judged = if fault.span.size() == 1 { "this gathering" } else { "these gatherings" }
  (text, style) = verdict_headline(fault.verdict, judged)
  [Run { text: "Fault {at + 1}: {place}", style: picture.strong }, Run { text, style }]
}

// How many gatherings lie outside the faults, if any do.
pub fn remainder(shape: Shape, faults: [Frozen<Stretch>]) -> Text? {
  count = shape.gatherings - gathering_count(faults)
  if count == 0 { return none }
  subject = if count == 1 { "gathering is" } else { "{count} gatherings are" }
  "The other {subject} complete and in order."
}

// The paragraphs that go below a stretch's verdict.
pub fn details(examined: Examination, stretch: Stretch) -> List<Text> {
  match stretch.verdict {
    :in_order if not examined.intended.is_layout_faulty => [
      "A leaf that isn't joined as shown here may be a cancel, or come from another copy.",
    ]
    :in_order => [
      "Your layout and folds don't give this order, so check them before you rely on these joins.",
    ]
    :as_laid_out => [
      "The intended folds give these very pages. Either the printer imposed them wrongly, or the layout or folds were entered wrongly.",
    ]
    :incomplete(inventory) => inventory_details(examined.plan.shape, stretch, inventory)
    :wrongly_backed(pairs) => {
      [
        "The two pages of a leaf stay back to back and the same way up, so check your list, and then suspect the printer.",
      ]
        + pairs.map(
          ((recto, verso)) => "{pages.format([recto])} is backed by {pages.format([verso])}."
        )
    }
    :explained(_, tried) => [
      "Of {tried} tried, this is what gives every page in its place and the same way up:",
    ]
    :unexplained(tried) => [
      "None of the {tried} tried gives every page in its place and the same way up.",
      "Check the format and the folds. Leaves may have been moved in rebinding, or there may be several mistakes.",
    ]
  }
}

fn inventory_details(whole: Shape, stretch: Stretch, inventory: Inventory) -> List<Text> {
  var paragraphs = List<Text>()
  for (numbers, title) in [
    (inventory.skipped_pages, "Not listed, though the other side of the leaf is"),
    (inventory.repeated_pages, "Listed more than once"),
    (inventory.foreign_pages, "Not among these gatherings' pages"),
  ] {
    runs = pages.format(numbers.map(number => Page { number }))
    for some_runs in runs.words().list().chunks(max_runs) {
      paragraphs.push("{title}: {some_runs.join(" ")}.")
    }
  }

  if not pages.follows(stretch.seen, stretch.plan.shape.pages_in_order()) {
    unit = match stretch.span.size() {
      count if count == whole.gatherings => "copy"
      1 => "gathering"
      else => "run of gatherings"
    }

    paragraphs.push(
      "The pages are also jumbled, but a mistake is offered only for a complete {unit}."
    )
  }

  paragraphs + losses(whole, stretch, inventory.missing_leaves)
}

// A sentence for each run of gatherings that's wholly missing, and for each other missing leaf.
fn losses(whole: Shape, stretch: Stretch, missing: [Int]) -> List<Text> {
  (shape, intended) = (stretch.plan.shape, Intention.of(stretch.plan))
  leaves = intended.leaves
  partners = bundle.conjugates(leaves)
  is_as_intended = pages.follows(stretch.seen, intended.pages)

  var missing_from = List.filled(shape.gatherings, List<Int>())
  for at in missing { missing_from[at / shape.gathering_leaves()].push(at) }

  var paragraphs = List<Text>(), first = stretch.span.first
  for run in missing_from.chunks_by(lost => lost.size == shape.gathering_leaves()) {
    if run[0].size == shape.gathering_leaves() {
      name = wording.capitalized(wording.gatherings(whole, Span(first, first + run.size - 1)))
      paragraphs.push("{name} {if run.size == 1 { "is" } else { "are" }} missing.")
    } else {
      for at in run.flat_map(lost => lost) {
        remark = join_remark(leaves, partners[at], missing, is_as_intended)
        paragraphs.push("Leaf {wording.leaf(leaves[at])} is missing. {remark}")
      }
    }

    first += run.size
  }

  paragraphs
}

// What she's told of the leaf that a missing one was joined to.
fn join_remark(leaves: [BoundLeaf], partner: Int?, missing: [Int], is_as_intended: Bool) -> Text {
  match partner {
    // Another folding may have joined it to another leaf.
    none if not is_as_intended => "Folded as intended, it would be a single leaf."
    some(other) if not is_as_intended =>
      "Folded as intended, it would be joined to {wording.leaf(leaves[other])}."
    none => "It was a single leaf."
    some(other) if missing.has(other) =>
      "So is {wording.leaf(leaves[other])}, which was joined to it."
    some(other) => "Look for its stub on {wording.leaf(leaves[other])}."
  }
}
