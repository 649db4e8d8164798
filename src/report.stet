// Says what an examination found.
import extra/tui { Run, Style }
import ./bundle { BoundLeaf }
import ./diagnosis { Verdict }
import ./examination { Examination }
import ./intention { Intention }
import ./inventory { Inventory }
import ./mistake { Mistake }
import ./pages { ListError, Page }
import ./picture
import ./plan { Plan }
import ./refusals
import ./shape { Shape, Span }
import ./stretch { Stretch }
import ./wording

const puzzled = Style { color: :yellow, bold: true }

// A longer list of pages is told in several paragraphs, so that each fits on the screen.
const max_runs = 16

// What an examination comes to. A lone fault is told as the whole copy's, and each of several as
// its own stretch's.
type Summary =
  | blank
  | refused(ListError)
  | sound
  | lone(Frozen<Stretch>)
  | several(List<Frozen<Stretch>>)

fn summary(examined: Examination) -> Summary {
  match examined.outcome {
    :blank => :blank
    :refused(problem) => :refused(problem)
    :judged(_) => match examined.faults() {
      [] => :sound
      [fault] => :lone(fault)
      faults => :several(faults)
    }
  }
}

pub fn headline(examined: Examination) -> Run {
  shape = examined.plan.shape
  (text, style): (Text, Style) = match summary(examined) {
    :blank => (
      "On the Copy screen, type pages {shape.first_page}-{shape.last_page()} as you find them.",
      picture.plain,
    )
    :refused(problem) => (refusals.of_list(problem), picture.alarm)
    :sound => verdict_headline(:in_order, "this copy")
    :lone(fault) => verdict_headline(fault.verdict, "this copy")
    :several(faults) => (
      "{faults.size} faults, in {gathering_count(faults)} of {shape.gatherings} gatherings.",
      picture.alarm,
    )
  }

  Run { text, style }
}

// What goes below the headline. Only the findings scroll, so the opening stays in view.
pub data Report { opening: List<Run> = [], findings: List<Finding> = [], closing: Text? = none }

// What the arrows stop at: one of a fault's explanations, or else one of its details.
pub data Finding {
  fault: Frozen<Stretch>,
  mistake: Mistake? = none,
  // Each of several faults is introduced above its first finding.
  opening: List<Run> = [],
  label: Text,
  text: Text,
}

pub fn Report.of(examined: Examination) -> Report {
  match summary(examined) {
    :blank | :refused(_) => Report {}
    :sound => Report { opening: [Run { text: sound_remark(examined.intended) }] }
    :lone(fault) => lone_report(examined.plan, fault)
    :several(faults) => several_report(examined.plan, faults)
  }
}

// The gatherings that are shown in the steps of one of the mistakes on offer.
pub fn span_to_step_through(examined: Examination, mistake: Mistake) -> Span {
  // The whole book would picture any other fault's gatherings as sound, and a faulty layout would
  // picture the sound ones as jumbled.
  if summary(examined) is :lone(_) and not examined.intended.is_layout_faulty {
    return examined.plan.shape.all_gatherings()
  }

  faults = examined.faults()
  fault = faults.first_where(it => it.matches().has(mistake)) else panic("it explains a fault")
  fault.span
}

fn sound_remark(intended: Intention) -> Text {
  if intended.is_layout_faulty {
    "Your layout and folds don't give this order, so check them before you rely on these joins."
  } else {
    "A leaf that isn't joined as shown here may be a cancel, or come from another copy."
  }
}

// The headline has given its verdict, so this only adds where it is.
fn lone_report(plan: Plan, fault: Frozen<Stretch>) -> Report {
  var (opening, findings) = account_of(plan, fault)
  if plan.shape.gatherings > 1 {
    place = wording.capitalized(wording.gatherings(plan.shape, fault.span))
    opening.insert(0, Run { text: place, style: picture.strong })
  }

  Report { opening, findings, closing: remainder(plan.shape, [fault]) }
}

fn several_report(plan: Plan, faults: [Frozen<Stretch>]) -> Report {
  var findings = List<Finding>()
  for at, fault in faults {
    place = wording.gatherings(plan.shape, fault.span)
    judged = if fault.span.size() == 1 { "this gathering" } else { "these gatherings" }
    (text, style) = verdict_headline(fault.verdict, judged)
    heading: List<Run> = [
      Run { text: "Fault {at + 1}: {place}", style: picture.strong },
      Run { text, style },
    ]

    var (introduction, own) = account_of(plan, fault)
    own[0].opening = heading + introduction
    findings.append(own)
  }

  Report { findings, closing: remainder(plan.shape, faults) }
}

// What introduces a fault's findings, and then those findings.
fn account_of(plan: Plan, fault: Frozen<Stretch>) -> (List<Run>, List<Finding>) {
  (paragraphs, matches) = (details(plan.shape, fault.value), fault.matches())
  if matches.is_empty() {
    return ([], paragraphs.map(text => Finding { fault, label: "-", text }))
  }

  explanations = List.filled_by(matches.size, at => {
    Finding {
      fault,
      mistake: matches[at],
      label: "{at + 1}.",
      text: wording.mistake(plan, matches[at]),
    }
  })

  (paragraphs.map(text => Run { text }), explanations)
}

fn gathering_count(faults: [Frozen<Stretch>]) -> Int { faults.sum(fault => fault.span.size()) }

fn verdict_headline(verdict: Verdict, judged: Str) -> (Text, Style) {
  match verdict {
    :in_order => ("The copy is complete and in order.", picture.good)
    :as_laid_out => ("The binder did as intended. The fault is in the layout.", puzzled)
    :incomplete(inventory) => (inventory_headline(inventory), picture.alarm)
    :wrongly_backed(_) => ("No folding can back these pages as you found them.", picture.alarm)
    :explained(matches, _) => {
      subject = if matches.size == 1 { "One mistake" } else { "Any one of {matches.size} mistakes" }
      ("{subject} would explain {judged}.", picture.good)
    }
    :unexplained(_) => ("No single mistake explains {judged}.", puzzled)
  }
}

fn inventory_headline(inventory: Inventory) -> Text {
  count = inventory.missing_leaves.size
  if count == 0 { return "The pages listed aren't the ones that were printed." }
  "{count.with_noun("leaf is", "leaves are")} missing, which no misfolding explains."
}

// How many gatherings lie outside the faults, if any do.
fn remainder(shape: Shape, faults: [Frozen<Stretch>]) -> Text? {
  count = shape.gatherings - gathering_count(faults)
  if count == 0 { return none }
  subject = if count == 1 { "gathering is" } else { "{count} gatherings are" }
  "The other {subject} complete and in order."
}

// The paragraphs that go below a fault's verdict.
fn details(whole: Shape, stretch: Stretch) -> List<Text> {
  match stretch.verdict {
    :in_order => panic("a fault isn't in order")
    :as_laid_out => [
      "The intended folds give these very pages. Either the printer imposed them wrongly, or the layout or folds were entered wrongly.",
    ]
    :incomplete(inventory) => inventory_details(whole, stretch, inventory)
    :wrongly_backed(pairs) => {
      [
        "The two pages of a leaf stay back to back and the same way up, so check your list, and then suspect the printer.",
      ]
        + pairs.map(
          ((recto, verso)) => "{pages.format([recto])} is backed by {pages.format([verso])}."
        )
    }
    :explained(_, tried) => [
      "Of {tried} tried, this is what gives every page in its place and the same way up:",
    ]
    :unexplained(tried) => [
      "None of the {tried} tried gives every page in its place and the same way up.",
      "Check the format and the folds. Leaves may have been moved in rebinding, or there may be several mistakes.",
    ]
  }
}

fn inventory_details(whole: Shape, stretch: Stretch, inventory: Inventory) -> List<Text> {
  var paragraphs = List<Text>()
  for (numbers, title) in [
    (inventory.skipped_pages, "Not listed, though the other side of the leaf is"),
    (inventory.repeated_pages, "Listed more than once"),
    (inventory.foreign_pages, "Not among these gatherings' pages"),
  ] {
    runs = pages.format(numbers.map(number => Page { number }))
    for some_runs in runs.words().list().chunks(max_runs) {
      paragraphs.push("{title}: {some_runs.join(" ")}.")
    }
  }

  if not pages.follows(stretch.seen, stretch.plan.shape.pages_in_order()) {
    unit = match stretch.span.size() {
      count if count == whole.gatherings => "copy"
      1 => "gathering"
      else => "run of gatherings"
    }

    paragraphs.push(
      "The pages are also jumbled, but a mistake is offered only for a complete {unit}."
    )
  }

  paragraphs + losses(whole, stretch, inventory.missing_leaves)
}

// A sentence for each run of gatherings that's wholly missing, and for each other missing leaf.
fn losses(whole: Shape, stretch: Stretch, missing: [Int]) -> List<Text> {
  (shape, intended) = (stretch.plan.shape, Intention.of(stretch.plan))
  leaves = intended.leaves
  partners = bundle.conjugates(leaves)
  is_as_intended = pages.follows(stretch.seen, intended.pages)

  var missing_from = List.filled(shape.gatherings, List<Int>())
  for at in missing { missing_from[at / shape.gathering_leaves()].push(at) }

  var paragraphs = List<Text>(), first = stretch.span.first
  for run in missing_from.chunks_by(lost => lost.size == shape.gathering_leaves()) {
    if run[0].size == shape.gathering_leaves() {
      name = wording.capitalized(wording.gatherings(whole, Span(first, first + run.size - 1)))
      paragraphs.push("{name} {if run.size == 1 { "is" } else { "are" }} missing.")
    } else {
      for at in run.flat_map(lost => lost) {
        remark = join_remark(leaves, partners[at], missing, is_as_intended)
        paragraphs.push("Leaf {wording.leaf(leaves[at])} is missing. {remark}")
      }
    }

    first += run.size
  }

  paragraphs
}

// What she's told of the leaf that a missing one was joined to.
fn join_remark(leaves: [BoundLeaf], partner: Int?, missing: [Int], is_as_intended: Bool) -> Text {
  match partner {
    // Another folding may have joined it to another leaf.
    none if not is_as_intended => "Folded as intended, it would be a single leaf."
    some(other) if not is_as_intended =>
      "Folded as intended, it would be joined to {wording.leaf(leaves[other])}."
    none => "It was a single leaf."
    some(other) if missing.has(other) =>
      "So is {wording.leaf(leaves[other])}, which was joined to it."
    some(other) => "Look for its stub on {wording.leaf(leaves[other])}."
  }
}
