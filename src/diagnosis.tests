import ./bindery { Stray }
import ./model { ModelBook, every_mistake }
import ./paper { Edge, Extent, Fold, Sense, Strip }
import ./samples { AnyPlan, any_slip, pages_of, picked, usual_plan }
import ./shape { Format, Shape }

fn verdict(format: Format, gatherings: Int, listed: Str) -> Verdict {
  diagnose(usual_plan(format, gatherings), pages_of(listed))
}

fn matches(format: Format, gatherings: Int, listed: Str) -> List<Mistake> {
  if verdict(format, gatherings, listed) is :explained(found, _) { found } else { [] }
}

test "a copy in order needs no explaining" { expect verdict(:octavo, 2, "1-32") is :in_order }

test "every mistake that gives the pages is offered" {
  expect matches(:octavo, 3, "1-16 25-32 17-24 33-48")
    == [:within(1, :fold_reversed(0, 2)), :within(1, :wrong_flap(0, 1))]
  expect matches(:octavo, 3, "1-16 33-48 17-32") == [:misgathered(:swapped(1, 2))]
}

test "the right order isn't enough, if the pages are the wrong way up" {
  expect matches(:quarto, 1, "8-1v") == [:within(0, :upside_down)]
  expect verdict(:quarto, 1, each("8-1", "1-8v", "5-8 1-4v")) is :unexplained(_)
}

test "a misfolded sheet may have gone in either way up" {
  slips: List<mistake.Slip> = [
    :fold_reversed(0, 1),
    :wrong_flap(0, 0),
    :sheet_turned(0, :end_for_end),
  ]
  expect matches(:quarto, 1, "5-8 1-4") == slips.map(slip => Mistake.within(0, slip))
  expect matches(:quarto, 1, "4-1v 8-5v") == slips.map(slip => Mistake.upended(0, slip, :one(0)))
  expect matches(:octavo, 1, "8-5s 12-9s 16-13s 4-1s")
    == [:upended(0, :folds_swapped(0, 1), :one(0))]
}

test "a harmless slip isn't offered for a copy that's merely upside down" {
  expect matches(:octavo, 1, "16-1v") == [:within(0, :upside_down)]
  expect matches(:duodecimo, 1, "1-8 16-9v 17-24") == [:within(0, :section_upside_down(1))]
}

test "where one slip spoils both pieces of a sheet, each may be either way up" {
  swung = mistake.Slip.sheet_turned(0, :end_for_end)
  expect matches(:duodecimo, 1, "13-20 4-1v 24-21v 5-12") == [:upended(0, swung, :one(1))]
  expect matches(:duodecimo, 1, "12-5v 21-24 1-4 20-13v") == [:upended(0, swung, :one(0))]
  expect matches(:duodecimo, 1, "12-1v 24-13v") == [:upended(0, swung, :both(0, 1))]
}

test "a gathering is tried inside out only if it has several pieces" {
  expect matches(:folio_in_sixes, 1, "7-12 1-6") == [:within(0, :inside_out)]
  expect matches(:duodecimo, 1, "13-24 1-12")
    == [:within(0, :sheet_turned(0, :end_for_end)), :within(0, :inside_out)]
  expect matches(:octavo, 1, "9-16 1-8")
    == [:within(0, :fold_reversed(0, 2)), :within(0, :wrong_flap(0, 1))]
}

test "a strip may have been nested in the gathering before or after its own, but no further" {
  expect matches(:duodecimo, 2, "1-8 17-36 9-16 37-48")
    == [:strayed(Stray { home: 0, section: 1, host: 1 })]
  expect matches(:duodecimo, 2, "1-12 33-40 13-32 41-48")
    == [:strayed(Stray { home: 1, section: 1, host: 0 })]
  expect verdict(:duodecimo, 3, "1-8 17-60 9-16 61-72") is :unexplained(_)
}

test "a stray strip that's upside down, misfolded, off the middle or exchanged is a second mistake" {
  listed = each(
    "1-8 17-36 16-9v 37-48",
    "1-8 17-36 13-16 9-12 37-48",
    "1-8 17-32 9-12 33-40 13-16 41-48",
    "1-8 33-40 17-32 9-16 41-48",
  )
  expect verdict(:duodecimo, 2, listed) is :unexplained(_)
}

test "a missing strip isn't supposed to be in a gathering that's not being checked" {
  expect verdict(:duodecimo, 1, "1-8 17-24") is :incomplete(inventory)
    and inventory.missing_leaves == [4, 5, 6, 7]
}

test "two mistakes aren't passed off as one" {
  expect verdict(:quarto, 2, "5-8 1-4 13-16 9-12") is :unexplained(_)
}

test "missing leaves are named, even in a copy that's also misfolded" {
  :incomplete(inventory) =
    verdict(:octavo, 1, each("1-4 7-16", "9-16 1-4 7-8")) else panic("not incomplete")
  expect inventory
    == Inventory { missing_leaves: [2], skipped_pages: [], foreign_pages: [], repeated_pages: [] }
}

test "another leaf can't stand in for a missing one" {
  expect verdict(:quarto, 1, "1-4 3-4 7-8") == :incomplete(Inventory {
    missing_leaves: [2],
    skipped_pages: [],
    foreign_pages: [],
    repeated_pages: [3, 4],
  })

  expect verdict(:quarto, 1, "1-4 21-22 7") == :incomplete(Inventory {
    missing_leaves: [2],
    skipped_pages: [8],
    foreign_pages: [21, 22],
    repeated_pages: [],
  })
}

test "pages that have changed partners, or disagree about their heads, aren't the binder's doing" {
  expect verdict(:folio, 1, "1 3 2 4") is :wrongly_backed(pairs) and pairs.size == 2
  expect verdict(:folio, 1, "1 2v 3 4") is :wrongly_backed(pair) and pair.size == 1
}

test "with a layout that doesn't suit its folds, the binder isn't blamed" {
  var made = usual_plan(:folio)
  made.turn_head(plan.Slot { sheet: 0, column: 1, row: 0, is_front: true })
  expect diagnose(made, pages_of("1-2 3-4f")) is :as_laid_out
  expect diagnose(made, pages_of("1-4")) is :in_order
}

fn all_suspects(made: Plan) -> List<Mistake> {
  var all_mistakes = List<Mistake>()
  for last in 0..made.shape.gatherings {
    for first in 0..=last { all_mistakes.append(suspects(made, Span(first, last))) }
  }

  all_mistakes
}

// Every mistake anywhere in the book, with the pages that it gives.
fn outcomes(made: Plan) -> List<(Mistake, List<Page>)> {
  all_suspects(made).map(mistake => (mistake, mistake.job(made).book(made).pages()))
}

test "searching the disturbed gatherings finds just what searching the whole book does" (
  drawn: AnyPlan,
  pick: u16,
) {
  set_time_limit(120s)
  made = drawn.typed()
  known = outcomes(made)
  (_, seen) = picked(known, pick)
  match diagnose(made, seen) {
    :explained(found, _) => {
      expect found == known.filter(((_, shown)) => shown == seen).map(((mistake, _)) => mistake)
    }
    else => expect seen == Job.intended(made).book(made).pages() or made.shape.is_in_order(seen)
  }
}

// Where one action has two names, this is the one that the search uses.
fn usual_name(made: Plan, mistake: Mistake) -> Mistake {
  match mistake {
    :within(gathering, slip) => :within(gathering, usual_slip(made, slip))
    :upended(gathering, slip, sections) => :upended(gathering, usual_slip(made, slip), sections)
    :misgathered(:moved(from, to)) if (from - to).abs() == 1 =>
      :misgathered(:swapped(min(from, to), max(from, to)))
    else => mistake
  }
}

fn usual_slip(made: Plan, slip: mistake.Slip) -> mistake.Slip {
  count = made.shape.sections().size
  match slip {
    :piece_turned(sheet, turn) if made.shape.strip is none => :sheet_turned(sheet, turn)
    :inside_out if count == 1 => :fold_reversed(0, made.folds(:main).size - 1)
    :section_upside_down(_) if count == 1 => :upside_down
    :misnested(:moved(from, to)) if (from - to).abs() == 1 =>
      :misnested(:swapped(min(from, to), max(from, to)))
    :left_in_front(0) | :not_nested if count == 2 => :left_behind(1)
    :left_behind(0) if count == 2 => :left_in_front(1)
    else => slip
  }
}

fn expect_explained(made: Plan, mistake: Mistake, intended: [Page]) {
  modelled = ModelBook.new(made, mistake)
  seen = modelled.pages()
  if pages.format(seen) == "{made.shape.first_page}-{made.shape.last_page()}" {
    expect diagnose(made, seen) is :in_order
  } else if seen == intended {
    expect diagnose(made, seen) is :as_laid_out
  } else {
    expect diagnose(made, seen) is :explained(found, _)
      and found.count(it => it == usual_name(made, mistake)) == 1
    expect ModelBook.new(made, usual_name(made, mistake)) == modelled
  }
}

test "a mistake that the model makes is found" (drawn: AnyPlan, pick: u16) {
  made = drawn.typed()
  expect_explained(made, picked(every_mistake(made), pick), ModelBook.new(made, none).pages())
}

test "the search tries only the model's mistakes, and each once" (drawn: AnyPlan) {
  set_time_limit(120s)
  made = drawn.typed()
  (tried, known) = (all_suspects(made), every_mistake(made))
  for mistake in tried {
    expect known.has(mistake) and tried.count(it => it == mistake) == 1
  }
}

test "every mistake is found, on each sheet and strip of each gathering" {
  set_time_limit(120s)
  (format, sheets, gatherings) = each(
    (Format.folio, 4, 4),
    (Format.quarto, 2, 2),
    (Format.octavo, 1, 3),
    (Format.duodecimo, 1, 2),
    (Format.duodecimo, 2, 1),
  )
  made = Plan.new(Shape { ..format.shape(), sheets, gatherings })
  intended = ModelBook.new(made, none).pages()
  for mistake in every_mistake(made) { expect_explained(made, mistake, intended) }
}

test "a leaf taken from any misbound copy is reported as missing" (
  drawn: AnyPlan,
  pick: u16,
  leaf: u16,
) {
  made = drawn.typed()
  var seen = any_slip(made, pick).job(made).book(made).pages()
  at = 2 * (leaf % (seen.size / 2))
  seen.remove_range(at, at + 2)
  expect diagnose(made, seen) is :incomplete(inventory) and inventory.missing_leaves.size == 1
}

// `AnyPlan` is too small to have a flap that's wider than a leaf but less than half.
test "every mistake is found in an eighteenmo that's folded in thirds" {
  var made = Plan.new(Shape { extent: Extent { columns: 6, rows: 3 } })
  flap = Strip { edge: each(Edge.left, :right), width: 2 }
  made.set_fold(:main, 0, Fold { flap, sense: each(Sense.all) })
  intended = ModelBook.new(made, none).pages()
  expect pages.format(intended) == "1-36"
  for mistake in every_mistake(made) { expect_explained(made, mistake, intended) }
}
