// Says what an examination found.
import extra/tui { Run, Style }
import ./diagnosis { Verdict }
import ./examination { Examination }
import ./inventory { Inventory }
import ./picture

const puzzled = Style { color: :yellow, bold: true }

pub fn headline(examined: Examination) -> Run {
  (text, style): (Text, Style) = match examined.outcome {
    :blank => {
      shape = examined.plan.shape
      (
        "On the Copy screen, type pages {shape.first_page}-{shape.last_page()} as you find them.",
        picture.plain,
      )
    }
    :unreadable(:unreadable(word)) => ("\"{word}\" isn't a page or a run of pages.", picture.alarm)
    :unreadable(:too_long) => ("That's more pages than any book here can have.", picture.alarm)
    :judged(_, verdict) => verdict_headline(verdict)
  }

  Run { text, style }
}

fn verdict_headline(verdict: Verdict) -> (Text, Style) {
  match verdict {
    :in_order => ("The copy is complete and in order.", picture.good)
    :as_laid_out => ("The binder did as intended. The fault is in the layout.", puzzled)
    :incomplete(inventory) => (inventory_headline(inventory), picture.alarm)
    :wrongly_backed(_) => ("No folding can back these pages as you found them.", picture.alarm)
    :explained(matches, _) => {
      subject = if matches.size == 1 { "One mistake" } else { "Any one of {matches.size} mistakes" }
      ("{subject} would explain this copy.", picture.good)
    }
    :unexplained(_) => ("No single mistake explains this copy.", puzzled)
  }
}

fn inventory_headline(inventory: Inventory) -> Text {
  count = inventory.missing_leaves.size
  if count == 0 { return "The pages listed aren't the ones that were printed." }
  "{count.with_noun("leaf is", "leaves are")} missing, which no misfolding explains."
}
