// The screen that reports what explains the copy, and which of its leaves should be joined.
import extra/term_ui as ui
import extra/tui { Frame }
import ./bundle
import ./diagnosis { disturbed_gatherings }
import ./examination { Examination }
import ./joins
import ./mistake { Mistake }
import ./picture { Viewport }
import ./report
import ./wording

pub const help = "↑↓ choose or scroll   Enter step through the folding"

pub type FindingsScreen { chosen: Size = 0, viewport: Viewport = Viewport {} }

pub fn FindingsScreen.new() -> FindingsScreen { FindingsScreen {} }

// The explanation that's selected, if there are any.
pub fn FindingsScreen.mistake(self, examined: Examination) -> Mistake? {
  examined.matches().get(@chosen)
}

pub fn FindingsScreen.show(edit self, examined: Examination) {
  ui.row(height: :fill, gap: 2, () => {
    ui.column(width: :percent(55), gap: 1, () => @show_report(examined))
    @viewport.show([joins_picture(examined, @mistake(examined))])
  })
}

fn FindingsScreen.show_report(edit self, examined: Examination) {
  ui.styled_text([report.headline(examined)])
  paragraphs = report.details(examined)
  matches = examined.matches()
  if matches.is_empty() {
    return ui.scroll_list("details", paragraphs.size, at => ui.text("{paragraphs[at]}\n"))
  }

  for paragraph in paragraphs { ui.text(paragraph) }
  @chosen = ui.list("matches", matches.size, @chosen, at => ui.row(gap: 1, () => {
    ui.label("{at + 1}.")
    ui.text(wording.mistake(examined.plan, matches[at]), width: :fill)
  }))
}

fn joins_picture(examined: Examination, mistake: Mistake?) -> Frame {
  plan = examined.plan
  (title, book) = match mistake {
    some(made) => ("Joined, after this mistake", made.job(plan).book(plan).leaves())
    none => ("Joined, as intended", examined.intended.leaves())
  }

  (first, last) = gatherings_at_fault(examined) else (0, plan.shape.gatherings - 1)
  (start, end) = (first * plan.shape.gathering_leaves(), (last + 1) * plan.shape.gathering_leaves())
  leaves = book[start..end]
  missing = if examined.outcome is :judged(_, :incomplete(inventory)) {
    inventory.missing_leaves.map(at => at - start)
  } else {
    []
  }

  joins.draw(title, leaves, bundle.conjugates(leaves), missing)
}

// The first and the last of them, if the fault can be placed.
fn gatherings_at_fault(examined: Examination) -> (Int, Int)? {
  :judged(seen, verdict) = examined.outcome else return none
  match verdict {
    :in_order | :as_laid_out => none
    :incomplete(inventory) => {
      gatherings = inventory.missing_leaves.map(at => at / examined.plan.shape.gathering_leaves())
      (try gatherings.first(), try gatherings.last())
    }
    :wrongly_backed(_) | :explained(_, _) | :unexplained(_) => {
      disturbed_gatherings(examined.plan, examined.intended.pages(), seen)
    }
  }
}
