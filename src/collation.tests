// Whole books with several faults, as a bookseller reads them on a screen of 80 by 24.
import extra/term_ui as ui
import ./app { App }
import ./keyboard { after, back_tab, down, left, misimposed, right, three_faults, to_findings, up }

// All that's highlighted in turn, on the way down Findings.
fn reached(keys: Str) -> Text {
  var app = App.new(), session = ui.Session.new((80, 24)), stops = List<Text>()
  session.send_keys(keys)
  loop {
    frame = session.render((edit provider) => with ui.View = edit provider { app.show() })
    stop = ui.highlighted_text(frame).trim_prefix("Findings").words().list().join(" ")
    if stops.last() == stop { return stops.join(" ") }
    stops.push(stop)
    session.send_keys(down)
  }
}

// What's said of each fault, after its number.
fn faults_under(headline: Str, keys: Str) -> List<Text> {
  // It's on Findings, and in the status line.
  expect after(keys).count(headline) == 2

  said = reached(keys)
  expect not said.contains("copy")
  said.split_text("Fault ").filter_map(fault => Text((try fault.cut(':').1).trim()))
}

// What's said of an octavo gathering that has its second half first.
fn usual_two(number: Int) -> Text {
  name = "gathering {number} (pages {16 * number - 15}-{16 * number})"
  "{name} Any one of 2 mistakes would explain this gathering."
    + " Of 22 tried, this is what gives every page in its place and the same way up:"
    + " 1. In {name}, fold 3 of the sheet was reversed, taking the right half behind the left."
    + " 2. In {name}, fold 2 of the sheet was made from the wrong edge,"
    + " taking the bottom half over the top."
}

test "a lost last leaf doesn't hide two misfolds" {
  faults = faults_under("3 faults, in 3 of 20 gatherings.", to_findings(20, three_faults))
  expect faults.size == 3 and faults[0] == usual_two(3)
  expect faults[1].contains("1. In gathering 11 (pages 161-176), fold 2 of the sheet was reversed")
  expect faults[1].contains("2. In gathering 11 (pages 161-176), the sheet was swung round")
  expect faults[2].starts_with("gathering 20 (pages 305-320) 1 leaf is missing")
  expect faults[2].ends_with("Leaf 319/320 is missing. Look for its stub on 305/306.")
  expect after(to_findings(20, three_faults)).contains("The other 17 gatherings are complete")
}

test "missing gatherings are told in one sentence, even as the only fault" {
  expect reached(to_findings(20, "1-48 81-320")) == "- Gatherings 4-5 (pages 49-80) are missing."
}

test "a fault may take in several gatherings" {
  keys = right + to_findings(6, "1-8 17-36 9-16 37-48 73-96 49-72 97-120 144-121v")
  faults = faults_under("3 faults, in 5 of 6 gatherings.", keys)
  expect faults.map(fault => Text(fault.cut('.').0)) == [
    "gatherings 1-2 (pages 1-48) One mistake would explain these gatherings",
    "gatherings 3-4 (pages 49-96) One mistake would explain these gatherings",
    "gathering 6 (pages 121-144) One mistake would explain this gathering",
  ]
  expect faults.filter_map(fault => Text(try fault.cut_text(": 1. ").1)) == [
    "The strip from gathering 1 (pages 1-24) was nested in the middle of gathering 2 (pages 25-48).",
    "Gathering 3 (pages 49-72) and gathering 4 (pages 73-96) changed places.",
    "In gathering 6 (pages 121-144), the whole gathering was bound upside down.",
  ]
}

test "a repeated gathering and a missing one are faults of their own" {
  keys = to_findings(5, "1-32 17-32 57-64 49-56 65-80")
  faults = faults_under("3 faults, in 3 of 5 gatherings.", keys)
  expect faults[0].starts_with("gathering 2") and faults[0].ends_with("more than once: 17-32.")
  expect faults[1].ends_with("explains. - Gathering 3 (pages 33-48) is missing.")
  expect faults[2] == usual_two(4)
}

test "a gathering that's jumbled and lacks a leaf gets no mistake, and no word of a stub" {
  keys = to_findings(3, "9-16 1-6 25-32 17-24 33-48")
  expect faults_under("2 faults, in 2 of 3 gatherings.", keys) == [
    "gathering 1 (pages 1-16) 1 leaf is missing, which no misfolding explains."
      + " - The pages are also jumbled, but a mistake is offered only for a complete gathering."
      + " - Leaf 7/8 is missing. Folded as intended, it would be joined to 9/10.",
    usual_two(2),
  ]
}

test "a gathering that's missing from among jumbled ones is part of their fault" {
  keys = to_findings(3, "33-48 1-16")
  expect after(keys).contains("Gatherings 1-3 (pages 1-48)")
  expect reached(keys)
    == "- The pages are also jumbled, but a mistake is offered only for a complete copy."
      + " - Gathering 2 (pages 17-32) is missing."
}

test "a skipped page doesn't upset the backing of later gatherings" {
  keys = to_findings(4, "1-15 25-32 17-24 33 35 34 36-64")
  faults = faults_under("3 faults, in 3 of 4 gatherings.", keys)
  expect faults[0].ends_with("- Not listed, though the other side of the leaf is: 16.")
  expect faults[1] == usual_two(2)
  expect faults[2].ends_with("the printer. - 33 is backed by 35. - 34 is backed by 36.")
}

test "pages from outside stop mistakes being offered only where they're listed" {
  keys = to_findings(2, "9-16 1-8 901-902 25-32 17-24")
  faults = faults_under("2 faults, in 2 of 2 gatherings.", keys)
  expect faults[0].contains("gatherings' pages: 901-902.") and not faults[0].contains("fold")
  expect faults[1] == usual_two(2)
}

test "a stretch with two mistakes isn't explained" {
  keys = to_findings(6, "1-16 33-48 57-64 49-56 17-32 65-80 96-81v")
  faults = faults_under("2 faults, in 4 of 6 gatherings.", keys)
  expect faults[0].starts_with("gatherings 2-4 (pages 17-64) No single mistake explains these")
  expect faults[0].ends_with("or there may be several mistakes.")
  expect faults[1].ends_with("6 (pages 81-96), the whole gathering was bound upside down.")
}

test "a faulty layout is one fault, however many gatherings it spoils" {
  // The layout's cursor starts on page 7.
  screen =
    after("\t\t3\r\t\t\t\t" + to_findings(2, "1-2 7 4-6 3 8-18 23 20-22 19 24-32"), (160, 24))
  expect screen.contains("The binder did as intended. The fault is in the layout.")
  expect screen.contains("this layout gives 1-2 7 4-6 3 8-18 23 20-22 19 24-32")
}

test "a sound gathering isn't blamed for one that's as a faulty layout makes it" {
  screen = after(misimposed + to_findings(2, "9-16 1-8 ..."), (160, 24))
  expect screen.contains("The binder did as intended. The fault is in the layout.")
  expect screen.contains("Gathering 1 (pages 1-16)") and not screen.contains("mistake")
  expect screen.contains("The other gathering is complete and in order.")
}

test "a faulty layout and a missing leaf are faults of their own" {
  keys = misimposed + to_findings(2, "9-16 1-8 17-30")
  expect after(keys).contains("2 faults, in 2 of 2 gatherings.")
  said = reached(keys)
  expect said.contains(
    "1: gathering 1 (pages 1-16) The binder did as intended. The fault is in the"
  )
  expect said.contains("2: gathering 2 (pages 17-32) 1 leaf is missing")
  expect said.contains("Leaf 31/32 is missing.")
}

test "a copy that's all as a faulty layout makes it is one fault, and one in order is none" {
  (listed, headline, detail) = each(
    ("9-16 1-8 25-32 17-24", "The fault is in the layout.", "Gatherings 1-2 (pages 1-32)"),
    ("1-32", "The copy is complete and in order.", "Your layout and folds don't give this order"),
  )
  screen = after(misimposed + to_findings(2, listed), (160, 24))
  expect screen.contains(headline) and screen.contains(detail)
}

test "she can reach the last of 256 faults" {
  set_time_limit(120s)
  halves = List.filled_by(256, at => "{16 * at + 9}-{16 * at + 16} {16 * at + 1}-{16 * at + 8}")
  expect faults_under("256 faults, in 256 of 256 gatherings.", to_findings(256, halves.join(" ")))
    == List.filled_by(256, at => usual_two(at + 1))
}

test "she can reach every page of a list that's longer than the screen" {
  outside = List.filled_by(100, at => "{90_000 + 4 * at}-{90_001 + 4 * at}")
  said = reached(to_findings(each(1, 3), "1-16 " + outside.join(" ")))
  for run in outside { expect said.count(run) == 1 }
}

// That this gathering's halves are exchanged, and the others are sound.
fn expect_lone_fault(number: Int, others: Int, keys: Str) {
  screen = after(keys)
  expect screen.contains("Any one of 2 mistakes would explain this copy.")
  expect screen.contains("The other {others} gatherings are complete")
  expect reached(keys) == usual_two(number).cut_text("same way up: ").1
}

test "dots stay as they were typed, and follow the plan" {
  listed = "... 41-48 33-40 ..."
  expect_lone_fault(3, 19, to_findings(20, listed))

  back_to_copy = to_findings(20, listed) + back_tab.repeat(4) + "30\t\t\t"
  expect after(back_to_copy).contains(listed)
  expect_lone_fault(3, 29, back_to_copy + "\r")
}

test "a list with dots has the findings and steps of the same list typed in full" {
  (setup, count, dotted, full, headline) = each(
    (
      "",
      20,
      "... 41-48 33-40 ... 165-168 161-164 173-176 169-172 ... 318",
      three_faults,
      "3 faults, in 3 of 20 gatherings.",
    ),
    (
      right,
      6,
      "... 73-96 49-72 ... 144-121v",
      "1-48 73-96 49-72 97-120 144-121v",
      "2 faults, in 3 of 6 gatherings.",
    ),
  )
  (short, long) = (setup + to_findings(count, dotted), setup + to_findings(count, full))
  expect faults_under(headline, short) == faults_under(headline, long)
  expect after(short) == after(long) and after(short + "\r") == after(long + "\r")
}

test "dots lead up to gatherings that changed places, and to one that's upside down" {
  keys = right + to_findings(6, "... 73-96 49-72 ... 144-121v")
  faults = faults_under("2 faults, in 3 of 6 gatherings.", keys)
  expect faults[0].ends_with("3 (pages 49-72) and gathering 4 (pages 73-96) changed places.")
  expect faults[1].ends_with("6 (pages 121-144), the whole gathering was bound upside down.")
}

test "dots start from the first page that's being checked" {
  keys = "{up}17{down}" + to_findings(2, "... 41-48 33-40")
  expect after(keys).contains("Any one of 2 mistakes would explain this copy.")
  expect reached(keys).contains("1. In gathering 2 (pages 33-48), fold 3 of the sheet was reversed")
  expect reached(keys)
    .contains("2. In gathering 2 (pages 33-48), fold 2 of the sheet was made from")
}

test "dots don't hide pages from outside, or repeated ones" {
  keys = to_findings(3, "1-16 901-902 ... 41-48 33-40")
  faults = faults_under("2 faults, in 2 of 3 gatherings.", keys)
  expect faults[0].starts_with("gathering 1") and faults[0].contains("gatherings' pages: 901-902.")
  expect faults[1] == usual_two(3)

  repeated = to_findings(3, "... 17-32 17-32 ...")
  expect after(repeated).contains("Gathering 2 (pages 17-32)")
  expect reached(repeated) == "- Listed more than once: 17-32."
}

test "dots reach the last gathering of the longest octavo" {
  expect_lone_fault(256, 255, to_findings(256, "... 4089-4096 4081-4088"))
}

test "dots don't supply a leaf that she passed over, to be explained as a misfolding" {
  (listed, missing) = each(
    ("... 32 41-48 33-38 49 ...", "Leaf 39/40 is missing."),
    ("... 6 9 ...", "Leaf 7/8 is missing."),
    ("... 32 41-48 ...", "Leaf 33/34 is missing."),
    ("... 16 33 ...", "Gathering 2 (pages 17-32) is missing."),
    ("... 16 33-64 ...", "Gathering 2 (pages 17-32) is missing."),
  )
  keys = to_findings(4, listed)
  expect reached(keys).contains(missing) and not after(keys).contains("would explain")
}

// That the dots beside this page are refused, on Findings and in the status line, with no verdict.
fn expect_unclear(page: Int, keys: Str) {
  message = "The dots beside {page} are unclear. Type both ends of each run, as in 1 ... 16."
  lines = after(keys).lines().map(line => Text(line.trim()))
  expect lines[22] == message

  // The joins are drawn to the right of the report.
  report = lines[2..21].map(line => Text(line.cut_text("  ").0))
  expect report[..2].join(" ") == message
  expect not after(keys).contains("explain") and not after(keys).contains("athering")
}

test "dots don't supply a leaf that a misfolded gathering has lost" {
  folio_in_fours = left.repeat(4)
  expect_unclear(15, folio_in_fours + to_findings(3, "... 15-16 11-14 17 ..."))
  expect_unclear(10, folio_in_fours + to_findings(3, "... 8 11-14 9-10 ..."))

  keys = folio_in_fours + to_findings(3, "... 8 15-16 11-14 17 ...")
  expect reached(keys).contains("Leaf 9/10 is missing.")
  expect not after(keys).contains("would explain")
}

test "dots don't lose leaves among gatherings that are out of order" {
  (listed, mistake) = each(
    (
      "... 16 33 ... 320 17-32",
      "1. Gathering 2 (pages 17-32) was bound after gathering 20 (pages 305-320).",
    ),
    (
      "... 16 97-112 33 ... 96 17-32 113 ...",
      "1. Gathering 2 (pages 17-32) and gathering 7 (pages 97-112) changed places.",
    ),
  )
  expect reached(to_findings(20, listed)) == mistake
}

test "a list whose dots would lose leaves is refused" {
  expect_unclear(17, to_findings(20, "... 16 97-112 17 ..."))
  expect_unclear(41, to_findings(20, "... 41-48 33-38 ..."))

  // The message is longest with the highest pages.
  expect_unclear(99_992, "{up}99984{down}" + to_findings(1, "... 99992-99999 99984 ..."))
}

test "dots don't go back for the other side of a leaf, and so jumble the copy" {
  said = reached(to_findings(20, "... 99 104 ..."))
  expect said.contains("Leaf 101/102 is missing.") and not said.contains("jumbled")
}
