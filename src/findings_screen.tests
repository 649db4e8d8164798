import ./keyboard {
  after, back_tab, down, misimposed, own_sheet, page_7_traded_with, page_down, pasted, set_up,
  to_findings, to_three_faults,
}
import ./model { ModelBook }
import ./pages { Page }
import ./plan { Plan }
import ./readout { faults_under, reached, usual_two }
import ./samples { AnyPlan, misbound, usual_plan }
import ./shape { Format, Shape }

// The screen for a copy of three octavo gatherings.
fn findings(listed: Str, keys: Str = "") -> Text {
  after(set_up(:octavo, 3) + to_findings(listed) + keys, (160, 24))
}

test "each explanation is listed, beside the leaves of its gathering" {
  screen = findings("1-16 25-32 17-24 33-48")
  expect screen.contains("1. In gathering 2 (pages 17-32), fold 3 of the sheet was reversed")
  expect screen.contains("2. In gathering 2 (pages 17-32), fold 2 of the sheet was made from")
  expect screen.contains("╭──── 25/26  with 23/24") and not screen.contains("15/16")
}

test "the arrows choose an explanation" {
  frame = keyboard.frame_after(to_findings("9-16 1-8") + down)
  expect ui.highlighted_text(frame).contains("2. Fold 2")
}

test "a missing leaf is named with its conjugate, and no mistake is offered" {
  expect findings("1-20 23-48").contains("Leaf 21/22 is missing. Look for its stub on 27/28.")

  screen = findings("1-16 25-32 17-20 23-24 33-48")
  expect screen.contains("Leaf 21/22 is missing. Folded as intended, it would be joined to 27/28.")
  expect screen.contains("21/22  missing") and screen.contains("also jumbled")
  expect not screen.contains("reversed")
}

test "a missing pair leaves no stub" {
  screen = findings("1-6 11-48")
  expect screen.contains("Leaf 7/8 is missing. So is 9/10") and not screen.contains("jumbled")
}

test "wholly missing gatherings are told in a sentence, among the leaves that are missing" {
  screen = findings("1-14")
  expect screen.contains("2 faults, in 3 of 3 gatherings.")
  expect screen.contains("Leaf 15/16 is missing.") and screen.count("Leaf") == 1
  expect screen.contains("Gatherings 2-3 (pages 17-48) are missing.")
  expect findings("17-48").contains("Gathering 1 (pages 1-16) is missing.")
}

test "slips in the list are pointed out" {
  screen = findings("1-3 5-48 48-50")
  expect screen.contains("other side of the leaf is: 4.") and screen.contains("more than once: 48.")
  expect screen.contains("gatherings' pages: 49-50.")
  expect findings("1 3 2 4-48").contains("1 is backed by 3.")
}

test "a sound copy shows the whole book's joins" {
  expect not findings("1-48").contains("47/48  with 33/34")
  expect findings("1-48", page_down).contains("47/48  with 33/34")
}

test "at 80 columns, the joins of 64 leaves show their pages only once they're scrolled" {
  keys = own_sheet(8, 8) + to_findings("...")
  expect not after(keys).contains("1/2") and after(keys + ">>").contains("1/2      with 127/128")
}

test "a copy that nothing explains says how much was tried" {
  expect after(set_up(:quarto) + to_findings("8-1")).contains("None of the 16 tried")
}

test "a copy that matches a faulty layout isn't blamed on the binder" {
  screen = after(page_7_traded_with(10) + to_findings("1-6 10 8 9 7 11-16"), (160, 24))
  expect screen.contains("The fault is in the layout") and screen.contains("printer imposed them")
}

test "a missing leaf that was single leaves no stub" {
  screen = after(own_sheet(3, 1) + to_findings("1-2 5-6"), (160, 24))
  expect screen.contains("Leaf 3/4 is missing. It was a single leaf.")
}

// The picture's lines without its title or its brackets, such as "1/2 with 7/8".
fn joins_shown(examined: Examination, choice: Finding) -> List<Text> {
  text = joins_picture(examined, choice).text()
  text.lines()[1..].map(line => line.words().filter(word => word.is_ascii()).join(" "))
}

// What the picture should say of each of the model's leaves.
fn joins_modelled(book: ModelBook, missing: [Int] = []) -> List<Text> {
  (shown, partners) = (book.pages(), book.joins(:spine))
  names = List.filled_by(partners.size, at => "{shown[2 * at].number}/{shown[2 * at + 1].number}")
  List.filled_by(names.size, at => {
    remark = match partners[at] {
      _ if missing.has(at) => "missing"
      some(other) => "with {names[other]}"
      none => "single"
    }

    "{names[at]}{shown[2 * at].head.mark} {remark}"
  })
}

// The lines for each of the copy's stretches that has one of these leaves.
fn stretches_with(lines: [Text], leaves: [Int], made: Plan, seen: [Page]) -> List<List<Text>> {
  size = made.shape.gathering_leaves()
  model.stretches(made, seen)
    .filter(it => leaves.any(at => it.span.first <= at / size <= it.span.last))
    .map(it => it.share_of(lines, size))
}

test "each explanation is shown with the model's joins and single leaves" (
  drawn: AnyPlan,
  pick: u16,
) {
  made = drawn.typed()
  (sound, seen) = (ModelBook.new(made, none).pages(), misbound(made, pick))
  moved = List.filled_by(seen.size / 2, at => at).filter(at => seen[2 * at] != sound[2 * at])
  examined = Examination.new(made, pages.format(seen))
  for choice in Report.of(examined).findings.filter(it => it.mistake is not none) {
    modelled = joins_modelled(ModelBook.new(made, choice.mistake))
    expect stretches_with(modelled, moved, made, seen) == [joins_shown(examined, choice)]
  }
}

// How each sentence about these leaves should start, if the book should have had these pages.
fn losses_modelled(shape: Shape, sound: [Page], missing: [Int]) -> List<Text> {
  size = shape.gathering_leaves()
  whole = missing.map(at => at / size).filter(it => missing.count(at => at / size == it) == size)
  var named = List<Text>()
  for at in missing {
    first = at / size
    if not whole.has(first) {
      named.push("Leaf {sound[2 * at].number}/{sound[2 * at + 1].number} is missing")
    } else if at % size == 0 and not whole.has(first - 1) {
      var end = first
      while whole.has(end) { end += 1 }
      range = "(pages {shape.first_page + 2 * at}-{shape.first_page + 2 * end * size - 1})"
      named.push(
        if end == first + 1 {
          "Gathering {end} {range} is missing"
        } else {
          "Gatherings {first + 1}-{end} {range} are missing"
        }
      )
    }
  }

  named
}

type Losses = List<u8> where 1 <= it.size <= 4

test "just the leaves that were taken out are named and marked" (drawn: AnyPlan, losses: Losses) {
  made = drawn.typed()
  book = ModelBook.new(made, none)
  var seen = book.pages()
  missing = Set.of(losses.map(loss => Int(loss) % (seen.size / 2))).keys().sorted()
  named = losses_modelled(made.shape, seen, missing)
  for at in reverse missing { seen.remove_range(2 * at, 2 * at + 2) }

  examined = Examination.new(made, pages.format(seen))
  if seen.is_empty() {
    expect examined.outcome is :blank
    return
  }

  expect examined.matches().is_empty()
  found = Report.of(examined).findings
  expect found.filter(it => it.text.contains("missing")).map(it => Text(it.text.cut('.').0))
    == named

  // A faulty layout makes a fault of every other stretch too.
  is_misimposed = book.pages() != made.shape.pages_in_order()
  faulty = List
    .filled_by(made.shape.page_count() / 2, at => at)
    .filter(at => is_misimposed or missing.has(at))
  expect found.chunks_by(it => it.fault.span).map(own => joins_shown(examined, own[0]))
    == stretches_with(joins_modelled(book, missing), faulty, made, seen)
}

test "a spare leaf, or one from elsewhere, doesn't make the rest jumbled" {
  expect not findings(each("1-4 3-48", "1-4 101-102 7-48")).contains("jumbled")
}

test "the intended joins aren't given as those of a copy that was folded otherwise" {
  // With its two folds made in the wrong order, this quarto's 3/4 was joined to 1/2.
  expect not after(set_up(:quarto) + to_findings("1-2s 7-8s 5-6s"), (160, 24))
    .contains("stub on 5/6")

  // This layout has leaves 10/8 and 9/7, which a sound copy doesn't.
  expect not after(page_7_traded_with(10) + to_findings("1-16"), (160, 24)).contains("cancel")
}

fn expect_joined(format: Format, gatherings: Int, listed: Str, pairs: [Str]) {
  examined = Examination.new(usual_plan(format, gatherings), listed)
  expect not examined.matches().is_empty()
  for choice in Report.of(examined).findings {
    for pair in pairs { expect joins_shown(examined, choice).has(pair) }
  }
}

test "a gathering that's inside out has its middle pair outermost" {
  expect_joined(:folio_in_sixes, 1, "7-12 1-6", ["7/8 with 5/6", "9/10 with 3/4", "11/12 with 1/2"])
}

test "a misfolded sheet that went in the other way up has its joins" {
  expect_joined(:quarto, 1, "4-1v 8-5v", ["4/3v with 6/5", "2/1v with 8/7"])
}

test "a stray strip keeps its own joins, and so do both gatherings" {
  expect_joined(:duodecimo, 2, "1-8 17-36 9-16 37-48", [
    "7/8 with 17/18", "9/10 with 15/16", "35/36 with 37/38",
  ])
}

test "the joins follow the choice from fault to fault" {
  (presses, title, join) = each(
    (1, "after this mistake", "41/42  with 39/40"),
    (2, "after this mistake", "165/166  with 171/172"),
    (4, "as intended", "319/320  missing"),
  )
  screen = after(to_three_faults + down.repeat(presses))
  expect screen.contains("Joined, {title}") and screen.contains(join) and screen.count("╭") == 4
  expect screen.count("3 faults, in 3 of 20 gatherings.") == 2
}

test "another fault's joins are shown from their top" {
  expect after(set_up(:octavo, 7) + to_findings("49-64") + page_down + down)
    .contains("65/66    missing")
}

test "she's told how many gatherings lie outside the faults, if there are both" {
  expect findings("1-46").contains("The other 2 gatherings are complete and in order.")
  expect findings("3-46").contains("The other gathering is complete and in order.")
  expect not findings(each("1-48", "3-30")).contains("The other")
}

test "a lone fault names its gatherings, unless just one is being checked" {
  expect findings("1-46").contains("Gathering 3 (pages 33-48)")
  expect not after(to_findings("1-14")).contains("athering")
}

test "a change to the list or to the plan puts the choice back on the first fault" {
  start = to_three_faults
  (add_space, add_gathering) = ("{back_tab} \r", "\t\t{set_up(:octavo, 21)}{to_findings("")}")
  change = each(add_space, add_gathering)
  expect ui.highlighted_text(keyboard.frame_after(start + down.repeat(3) + change))
    .contains("Fault 1")
}

test "a lost last leaf doesn't hide two misfolds" {
  faults = faults_under("3 faults, in 3 of 20 gatherings.", to_three_faults)
  expect faults.size == 3 and faults[0] == usual_two(3)
  expect faults[1].contains("1. In gathering 11 (pages 161-176), fold 2 of the sheet was reversed")
  expect faults[1].contains("2. In gathering 11 (pages 161-176), the sheet was swung round")
  expect faults[2].starts_with("gathering 20 (pages 305-320) 1 leaf is missing")
  expect faults[2].ends_with("Leaf 319/320 is missing. Look for its stub on 305/306.")
  expect after(to_three_faults).contains("The other 17 gatherings are complete")
}

test "missing gatherings are told in one sentence, even as the only fault" {
  expect reached(set_up(:octavo, 20) + to_findings("1-48 81-320"))
    == "- Gatherings 4-5 (pages 49-80) are missing."
}

test "a fault may take in several gatherings" {
  keys = set_up(:duodecimo, 6) + to_findings("1-8 17-36 9-16 37-48 73-96 49-72 97-120 144-121v")
  faults = faults_under("3 faults, in 5 of 6 gatherings.", keys)
  expect faults.map(fault => Text(fault.cut('.').0)) == [
    "gatherings 1-2 (pages 1-48) One mistake would explain these gatherings",
    "gatherings 3-4 (pages 49-96) One mistake would explain these gatherings",
    "gathering 6 (pages 121-144) One mistake would explain this gathering",
  ]
  expect faults.filter_map(fault => Text(try fault.cut_text(": 1. ").1)) == [
    "The strip from gathering 1 (pages 1-24) was nested in the middle of gathering 2 (pages 25-48).",
    "Gathering 3 (pages 49-72) and gathering 4 (pages 73-96) changed places.",
    "In gathering 6 (pages 121-144), the whole gathering was bound upside down.",
  ]
}

test "a repeated gathering and a missing one are faults of their own" {
  keys = set_up(:octavo, 5) + to_findings("1-32 17-32 57-64 49-56 65-80")
  faults = faults_under("3 faults, in 3 of 5 gatherings.", keys)
  expect faults[0].starts_with("gathering 2") and faults[0].ends_with("more than once: 17-32.")
  expect faults[1].ends_with("explains. - Gathering 3 (pages 33-48) is missing.")
  expect faults[2] == usual_two(4)
}

test "a gathering that's jumbled and lacks a leaf gets no mistake, and no word of a stub" {
  keys = set_up(:octavo, 3) + to_findings("9-16 1-6 25-32 17-24 33-48")
  expect faults_under("2 faults, in 2 of 3 gatherings.", keys) == [
    "gathering 1 (pages 1-16) 1 leaf is missing, which no misfolding explains."
      + " - The pages are also jumbled, but a mistake is offered only for a complete gathering."
      + " - Leaf 7/8 is missing. Folded as intended, it would be joined to 9/10.",
    usual_two(2),
  ]
}

test "a jumbled run of gatherings that lacks a leaf gets no mistake" {
  keys = set_up(:octavo, 4) + to_findings("1-16 33-48 17-30 49-64")
  expect after(keys).contains("Gatherings 2-3 (pages 17-48)") and not after(keys).contains("ault")
  expect reached(keys)
    == "- The pages are also jumbled, but a mistake is offered only for a complete run of gatherings."
      + " - Leaf 31/32 is missing. Folded as intended, it would be joined to 17/18."
}

test "a leaf that's missing from a jumbled gathering may have been meant to be single" {
  expect reached(own_sheet(3, 1) + to_findings("5-6 1-2"))
    .contains("Leaf 3/4 is missing. Folded as intended, it would be a single leaf.")
}

test "a gathering that's missing from among jumbled ones is part of their fault" {
  keys = set_up(:octavo, 3) + to_findings("33-48 1-16")
  expect after(keys).contains("Gatherings 1-3 (pages 1-48)")
  expect reached(keys)
    == "- The pages are also jumbled, but a mistake is offered only for a complete copy."
      + " - Gathering 2 (pages 17-32) is missing."
}

test "a skipped page doesn't upset the backing of later gatherings" {
  keys = set_up(:octavo, 4) + to_findings("1-15 25-32 17-24 33 35 34 36-64")
  faults = faults_under("3 faults, in 3 of 4 gatherings.", keys)
  expect faults[0].ends_with("- Not listed, though the other side of the leaf is: 16.")
  expect faults[1] == usual_two(2)
  expect faults[2].ends_with("the printer. - 33 is backed by 35. - 34 is backed by 36.")
}

test "pages from outside stop mistakes being offered only where they're listed" {
  keys = set_up(:octavo, 2) + to_findings("9-16 1-8 901-902 25-32 17-24")
  faults = faults_under("2 faults, in 2 of 2 gatherings.", keys)
  expect faults[0].contains("gatherings' pages: 901-902.") and not faults[0].contains("fold")
  expect faults[1] == usual_two(2)
}

test "a stretch with two mistakes isn't explained" {
  keys = set_up(:octavo, 6) + to_findings("1-16 33-48 57-64 49-56 17-32 65-80 96-81v")
  faults = faults_under("2 faults, in 4 of 6 gatherings.", keys)
  expect faults[0].starts_with("gatherings 2-4 (pages 17-64) No single mistake explains these")
  expect faults[0].ends_with("or there may be several mistakes.")
  expect faults[1].ends_with("6 (pages 81-96), the whole gathering was bound upside down.")
}

test "a faulty layout is one fault, however many gatherings it spoils" {
  listed = "1-2 7 4-6 3 8-18 23 20-22 19 24-32"
  screen = after(page_7_traded_with(3) + set_up(:octavo, 2) + to_findings(listed), (160, 24))
  expect screen.contains("The binder did as intended. The fault is in the layout.")
  expect screen.contains("this layout gives 1-2 7 4-6 3 8-18 23 20-22 19 24-32")
}

test "a sound gathering isn't blamed for one that's as a faulty layout makes it" {
  screen = after(misimposed + set_up(:octavo, 2) + to_findings("9-16 1-8 ..."), (160, 24))
  expect screen.contains("The binder did as intended. The fault is in the layout.")
  expect screen.contains("Gathering 1 (pages 1-16)") and not screen.contains("mistake")
  expect screen.contains("The other gathering is complete and in order.")
}

test "a faulty layout and a missing leaf are faults of their own" {
  keys = misimposed + set_up(:octavo, 2) + to_findings("9-16 1-8 17-30")
  expect after(keys).contains("2 faults, in 2 of 2 gatherings.")
  said = reached(keys)
  expect said.contains(
    "1: gathering 1 (pages 1-16) The binder did as intended. The fault is in the"
  )
  expect said.contains("2: gathering 2 (pages 17-32) 1 leaf is missing")
  expect said.contains("Leaf 31/32 is missing.")
}

test "a copy that's all as a faulty layout makes it is one fault, and one in order is none" {
  (listed, headline, detail) = each(
    ("9-16 1-8 25-32 17-24", "The fault is in the layout.", "Gatherings 1-2 (pages 1-32)"),
    ("1-32", "The copy is complete and in order.", "Your layout and folds don't give this order"),
  )
  screen = after(misimposed + set_up(:octavo, 2) + to_findings(listed), (160, 24))
  expect screen.contains(headline) and screen.contains(detail)
}

test "she can reach the last of 256 faults" {
  set_time_limit(120s)
  halves = List.filled_by(256, at => "{16 * at + 9}-{16 * at + 16} {16 * at + 1}-{16 * at + 8}")
  keys = set_up(:octavo, 256) + to_findings(pasted(halves.join(" ")))
  expect faults_under("256 faults, in 256 of 256 gatherings.", keys)
    == List.filled_by(256, at => usual_two(at + 1))
}

test "she can reach every page of a list that's longer than the screen" {
  outside = List.filled_by(100, at => "{90_000 + 4 * at}-{90_001 + 4 * at}")
  said = reached(set_up(:octavo, each(1, 3)) + to_findings(pasted("1-16 " + outside.join(" "))))
  for run in outside { expect said.count(run) == 1 }
}
