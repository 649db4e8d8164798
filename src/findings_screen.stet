// The screen that reports each of the copy's faults, and which of its leaves should be joined.
import extra/term_ui as ui
import extra/tui { Frame, Run }
import ./bundle { BoundLeaf }
import ./examination { Examination }
import ./joins
import ./picture { Viewport }
import ./report { Finding, Report }

pub const help = "↑↓ choose or scroll   Enter step through the folding"

pub type FindingsScreen { chosen: Size = 0, viewport: Viewport = Viewport {} }

pub fn FindingsScreen.new() -> FindingsScreen { FindingsScreen {} }

// The finding that's selected, if there's a fault.
pub fn FindingsScreen.choice(self, examined: Examination) -> Finding? {
  Report.of(examined).findings.get(@chosen)
}

pub fn FindingsScreen.show(edit self, examined: Examination) {
  told = Report.of(examined)
  ui.row(height: :fill, gap: 2, () => {
    ui.column(width: :percent(55), gap: 1, () => {
      ui.styled_text([report.headline(examined)])
      show_opening(told.opening)
      @show_findings(told.findings)
      if told.closing is some(text) { ui.text(text) }
    })

    @viewport.show([joins_picture(examined, told.findings.get(@chosen))])
  })
}

fn FindingsScreen.show_findings(edit self, found: [Finding]) {
  if found.is_empty() { return }
  chosen = ui.list("findings", found.size, @chosen, at => {
    show_opening(found[at].opening, follows_another: at > 0)
    ui.row(gap: 1, () => {
      ui.label(found[at].label)
      ui.text(found[at].text, width: :fill)
    })
  })

  if found[chosen].fault.span != found[@chosen].fault.span { @viewport = Viewport {} }
  @chosen = chosen
}

fn show_opening(paragraphs: [Run], follows_another: Bool = false) {
  if paragraphs.is_empty() { return }
  ui.column(() => {
    if follows_another { ui.label("") }
    for paragraph in paragraphs { ui.styled_text([paragraph]) }
  })
}

const as_intended = "Joined, as intended"

fn joins_picture(examined: Examination, choice: Finding?) -> Frame {
  plan = examined.plan
  intended = examined.intended
  Finding { fault, mistake, .. } = choice else return draw_joins(as_intended, intended.leaves)
  if mistake is some(made) {
    book = made.job(plan).book(plan)
    return draw_joins("Joined, after this mistake", plan.shape.leaves_in(fault.span, book.leaves()))
  }

  missing = if fault.verdict is :incomplete(inventory) { inventory.missing_leaves } else { [] }
  draw_joins(as_intended, plan.shape.leaves_in(fault.span, intended.leaves), missing)
}

fn draw_joins(title: Str, leaves: [BoundLeaf], missing: [Int] = []) -> Frame {
  joins.draw(title, leaves, bundle.conjugates(leaves), missing)
}
