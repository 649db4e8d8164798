// The screen that reports each of the copy's faults, and which of its leaves should be joined.
import extra/term_ui as ui
import extra/tui { Frame, Run }
import ./bundle { BoundLeaf }
import ./examination { Examination }
import ./joins
import ./mistake { Mistake }
import ./picture { Viewport }
import ./report
import ./stretch { Stretch }
import ./wording

pub const help = "↑↓ choose or scroll   Enter step through the folding"

pub type FindingsScreen { chosen: Size = 0, viewport: Viewport = Viewport {} }

pub fn FindingsScreen.new() -> FindingsScreen { FindingsScreen {} }

// What the arrows stop at: one of a fault's explanations, or else one of its details.
pub data Finding {
  fault: Frozen<Stretch>,
  mistake: Mistake? = none,
  // The paragraphs that introduce a fault go with its first finding.
  opening: List<Run> = [],
  label: Text,
  text: Text,
}

fn findings_of(examined: Examination) -> List<Finding> {
  faults = examined.faults()
  var found = List<Finding>()
  for at, fault in faults {
    first = found.size
    (details, matches) = (report.details(examined, fault.value), fault.matches())
    var opening = report.heading(examined.plan.shape, faults, at)
    if matches.is_empty() {
      found.append(details.map(text => Finding { fault, label: "-", text }))
    } else {
      opening.append(details.map(text => Run { text }))
      for index, mistake in matches {
        text = wording.mistake(examined.plan, mistake)
        found.push(Finding { fault, mistake, label: "{index + 1}.", text })
      }
    }

    found[first].opening = opening
  }

  found
}

// The finding that's selected, if there's a fault.
pub fn FindingsScreen.choice(self, examined: Examination) -> Finding? {
  findings_of(examined).get(@chosen)
}

pub fn FindingsScreen.show(edit self, examined: Examination) {
  found = findings_of(examined)
  ui.row(height: :fill, gap: 2, () => {
    ui.column(width: :percent(55), gap: 1, () => @show_report(examined, found))
    @viewport.show([joins_picture(examined, found.get(@chosen))])
  })
}

fn FindingsScreen.show_report(edit self, examined: Examination, found: [Finding]) {
  ui.styled_text([report.headline(examined)])
  :judged(stretches) = examined.outcome else return
  if found.is_empty() {
    // The stretches are all in order, so what's said of one holds for the copy.
    for paragraph in report.details(examined, stretches[0].value) { ui.text(paragraph) }
    return
  }

  // A lone fault's opening stays in view.
  faults = examined.faults()
  if faults.size == 1 { show_opening(found[0].opening) }
  chosen = ui.list("findings", found.size, @chosen, at => {
    if faults.size > 1 { show_opening(found[at].opening, follows_another: at > 0) }
    ui.row(gap: 1, () => {
      ui.label(found[at].label)
      ui.text(found[at].text, width: :fill)
    })
  })

  if report.remainder(examined.plan.shape, faults) is some(text) { ui.text(text) }
  if found[chosen].fault.span != found[@chosen].fault.span { @viewport = Viewport {} }
  @chosen = chosen
}

fn show_opening(paragraphs: [Run], follows_another: Bool = false) {
  if paragraphs.is_empty() { return }
  ui.column(() => {
    if follows_another { ui.label("") }
    for paragraph in paragraphs { ui.styled_text([paragraph]) }
  })
}

const as_intended = "Joined, as intended"

fn joins_picture(examined: Examination, choice: Finding?) -> Frame {
  plan = examined.plan
  intended = examined.intended
  Finding { fault, mistake, .. } = choice else return draw_joins(as_intended, intended.leaves)
  if mistake is some(made) {
    book = made.job(plan).book(plan)
    return draw_joins("Joined, after this mistake", plan.shape.leaves_in(fault.span, book.leaves()))
  }

  missing = if fault.verdict is :incomplete(inventory) { inventory.missing_leaves } else { [] }
  draw_joins(as_intended, plan.shape.leaves_in(fault.span, intended.leaves), missing)
}

fn draw_joins(title: Str, leaves: [BoundLeaf], missing: [Int] = []) -> Frame {
  joins.draw(title, leaves, bundle.conjugates(leaves), missing)
}
