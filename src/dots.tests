import ./examination { Examination }
import ./keyboard {
  after, back_tab, misimposed, set_up, three_faults, to_copy, to_findings, with_number,
}
import ./model { ModelBook, every_mistake }
import ./pages { Head }
import ./plan { Plan }
import ./readout { faults_under, reached, usual_two }
import ./samples { AnyPlan, Reach, misbound, usual_plan }
import ./shape { Format }

fn fill_for(made: Plan, items: [Item]) -> model.Reading {
  :full(fill(items, made.shape) catch problem {
    :unclear_dots(page) = problem else panic("only the dots can be at fault")
    return :unclear(page)
  })
}

fn filled(format: Format, gatherings: Int, first_page: Int, listed: Str) -> Text {
  var made = usual_plan(format)
  made.reshape(Shape { ..made.shape, gatherings, first_page })
  match fill_for(made, pages.parse(listed)) {
    :full(seen) => pages.format(seen)
    :unclear(page) => "unclear beside {page}"
  }
}

test filled {
  :octavo, 20, 1, "... 41-48 33-40 ..."            => "1-32 41-48 33-40 49-320"
  :duodecimo, 6, 1, "... 73-96 49-72 ... 144-121v" => "1-48 73-96 49-72 97-120 144-121v"
  :octavo, 2, 17, "... 41-48 33-40"                => "17-32 41-48 33-40"
  :octavo, 3, 1, "1-16 901-902 ... 41-48 33-40"    => "1-16 901-902 17-32 41-48 33-40"
  :octavo, 2, 1, "17 ... 32 1 ... 16"              => "17-32 1-16"
  :octavo, 3, 1, "... 17-32 17-32 ..."             => "1-32 17-48"
}

test "README.md's examples are read as it says" {
  (listed, full) = each(
    ("...", "1-320"),
    ("... 318", "1-318"),
    ("... 6 9 ...", "1-6 9-320"),
    ("... 16 33 ... 320 17-32", "1-16 33-320 17-32"),
    ("... 16 33-48 ... 32 ...", "1-16 33-48 17-32 49-320"),
    ("... 16 97-112 17 ...", "unclear beside 17"),
    ("... 16 97-112 17 ... 96 113 ...", "1-16 97-112 17-96 113-320"),
  )
  expect filled(:octavo, 20, 1, listed) == full
}

test "a list that ends with a page doesn't run on past it" {
  expect filled(:octavo, 20, 1, "... 41-48 33-40 ... 165-168 161-164 173-176 169-172 ... 318")
    == "1-32 41-48 33-40 49-160 165-168 161-164 173-176 169-172 177-318"
}

test "a page from outside doesn't stop the dots, on either side of the book" {
  expect filled(:octavo, 1, 17, "... 3 901 ...") == "17-32 3 901"
}

test "dots may follow a run that's turned, and come upright themselves" {
  expect filled(:octavo, 2, 1, "16-1v ...") == "16-1v 17-32"
}

fn in_octavo(listed: Str) -> Text { filled(:octavo, 20, 1, listed) }

test in_octavo {
  // Dots between a lower and a higher page are just that run, whatever follows.
  "... 16 97-112 33 ... 96 17-32 113 ..." => "1-16 97-112 33-96 17-32 113-320"
  "... 32 41 ... 48 33 ... 40 49 ..."     => "1-32 41-48 33-40 49-320"
  "... 41-48 33 ... 40 ..."               => "1-32 41-48 33-40 49-320"
  "... 34 37-38 35-36 39 ..."             => "1-34 37-38 35-36 39-320"

  // They come first, and leave nothing for any others.
  "1-16 49-64 ... 48 17 ... 48 65 ..."    => "1-16 49-64 48 17-48 65-320"
  "1 ... 16 1 ... 16 ..."                 => "unclear beside 1"

  // Other dots take the run below the lowest page that follows.
  "... 16 97-112 17-96 ..."               => "1-16 97-112 17-96 113-320"
  "9-16 ... 8 ..."                        => "9-16 1-8 17-320"
  "1-16 901-902 ... 41-48 33-40 ..."      => "1-16 901-902 17-32 41-48 33-40 49-320"

  // They go back for nothing else, even the other side of a leaf.
  "1-16 33-48 ..."                        => "1-16 33-320"
  "9-16 ..."                              => "9-320"
  "... 100 103 ..."                       => "1-100 103-320"
  "... 99 104 ..."                        => "1-99 104-320"
  "1-5 7-16 ..."                          => "1-5 7-320"
  "... 32 41-48 33-38 49 ..."             => "1-32 41-48 33-38 49-320"
  "... 6 9 ... 16 33-48 ... 32 ..."       => "1-6 9-16 33-48 17-32 49-320"

  // A run that doesn't join its typed page can't end inside a gathering, even if it's empty.
  "... 41-48 35-40 ..."                   => "unclear beside 41"
  "... 37-38 35-36 39 ..."                => "unclear beside 37"
  "1-4 ... 7-8 5-6 9 ..."                 => "unclear beside 7"

  // Nor can that page lack a neighbour.
  "... 16 97-112 17-32 ..."               => "unclear beside 32"
  "... 41-48 33 ..."                      => "unclear beside 41"
  "... 41-48 33-38 ..."                   => "unclear beside 41"
  "... 41-48 33-39 ..."                   => "unclear beside 41"
}

// A page is picked from the book's own, and the two on either side of them.
type Drawn = List<(u8, Head)?> where it.size <= 8

test "any list is filled in as the model says" (plan: AnyPlan, drawn: Drawn) {
  made = plan.typed()
  var items = drawn.map(it => match it {
    some((pick, head)) => Item.page(Page {
      number: made.shape.first_page - 2 + pick % (made.shape.page_count() + 4),
      head,
    })
    none => Item.dots
  })

  expect fill_for(made, items) == model.reading(made, items)

  // Few dots stand for much unless the pages rise.
  var rising = pages.typed(items).sorted_by(page => page.number).reversed()
  for edit item in items {
    if item is :page(_) and rising.pop() is some(page) { item = :page(page) }
  }

  expect fill_for(made, items) == model.reading(made, items)
}

// What the program makes of this list, or none if it's refused.
fn reading(made: Plan, listed: Str) -> List<Page>? {
  :judged(stretches) = Examination.new(made, listed).outcome else return none
  stretches.flat_map(it => it.seen)
}

// Which ends of a run she types, with dots for the rest of it.
type Ends = both | first | last

// A copy's list, with each upright, rising run shortened in the next of these ways.
fn shortened(seen: [Page], ways: [Ends]) -> Text {
  var runs = List<List<Page>>()
  for at, page in seen {
    runs_on = at > 0 and page.head is :up and seen[at - 1] == Page { number: page.number - 1 }
    if runs_on { runs[runs.size - 1].push(page) } else { runs.push([page]) }
  }

  words = List.filled_by(runs.size, at => {
    [first, .., last] = runs[at] else return pages.format(runs[at])
    match ways[at % ways.size] {
      :both => "{first.number} ... {last.number}"
      :first => "{first.number} ..."
      :last => "... {last.number}"
    }
  })

  words.join(" ")
}

type Losses = List<u8> where it.size <= 3

test "a copy is read just as it is, if she types both ends of each run" (
  drawn: AnyPlan,
  pick: u16,
  losses: Losses,
) {
  made = AnyPlan { ..drawn, gatherings: 3 }.typed()
  var seen = misbound(made, pick, each(Reach.in_one_gathering, :across_gatherings))
  for loss in losses {
    at = 2 * (loss % (seen.size / 2))
    seen.remove_range(at, at + 2)
  }

  expect reading(made, shortened(seen, [:both])) == seen
}

test "misplaced gatherings are read just as they are or else refused, whichever ends she types" {
  made = usual_plan(:folio, 5)
  for mistake in every_mistake(made).filter(it => it is :misgathered(_)) {
    seen = ModelBook.new(made, mistake).pages()
    for choice in 0..3.pow(5) {
      listed = shortened(seen, List.filled_by(5, at => Ends.all[choice / 3.pow(at) % 3]))
      if reading(made, listed) is some(read_as) { expect (listed, read_as) == (listed, seen) }
    }
  }
}

test "a gathering's lost leaf is supplied only if the dots run through it to a page of hers" {
  made = usual_plan(each(Format.all), 3)
  size = made.shape.gathering_pages()
  for mistake in every_mistake(made).filter(it => it is :within(1, _)) {
    bound = copy ModelBook.new(made, mistake).pages()[size..2 * size]
    for leaf in bound.chunks(2) {
      (low, high) = (min(leaf[0].number, leaf[1].number), max(leaf[0].number, leaf[1].number))
      rest = bound.filter(page => not leaf.has(page))
      if rest[0].number == high + 1 or rest[rest.size - 1].number == low - 1 { continue }
      listed = "... {pages.format(rest)} ..."
      if reading(made, listed) is some(read_as) {
        expect (listed, read_as.filter(page => low <= page.number <= high)) == (listed, [])
      }
    }
  }
}

// That this gathering's halves are exchanged, and the others are sound.
fn expect_lone_fault(number: Int, others: Int, keys: Str) {
  screen = after(keys)
  expect screen.contains("Any one of 2 mistakes would explain this copy.")
  expect screen.contains("The other {others} gatherings are complete")
  expect reached(keys) == usual_two(number).cut_text("same way up: ").1
}

test "dots stay as they were typed, and follow the plan" {
  listed = "... 41-48 33-40 ..."
  expect_lone_fault(3, 19, set_up(:octavo, 20) + to_findings(listed))

  back_to_sheet = set_up(:octavo, 20) + to_findings(listed) + back_tab.repeat(4)
  back_to_copy = back_to_sheet + with_number("Gatherings", 30) + to_copy
  expect after(back_to_copy).contains(listed)
  expect_lone_fault(3, 29, back_to_copy + "\r")
}

test "a list with dots has the findings and steps of the same list typed in full" {
  (setup, dotted, full, headline) = each(
    (
      set_up(:octavo, 20),
      "... 41-48 33-40 ... 165-168 161-164 173-176 169-172 ... 318",
      three_faults,
      "3 faults, in 3 of 20 gatherings.",
    ),
    (
      set_up(:duodecimo, 6),
      "... 73-96 49-72 ... 144-121v",
      "1-48 73-96 49-72 97-120 144-121v",
      "2 faults, in 3 of 6 gatherings.",
    ),
  )
  (short, long) = (setup + to_findings(dotted), setup + to_findings(full))
  expect faults_under(headline, short) == faults_under(headline, long)
  expect after(short) == after(long) and after(short + "\r") == after(long + "\r")
}

test "dots lead up to gatherings that changed places, and to one that's upside down" {
  keys = set_up(:duodecimo, 6) + to_findings("... 73-96 49-72 ... 144-121v")
  faults = faults_under("2 faults, in 3 of 6 gatherings.", keys)
  expect faults[0].ends_with("3 (pages 49-72) and gathering 4 (pages 73-96) changed places.")
  expect faults[1].ends_with("6 (pages 121-144), the whole gathering was bound upside down.")
}

test "dots start from the first page that's being checked" {
  keys = with_number("First page", 17) + set_up(:octavo, 2) + to_findings("... 41-48 33-40")
  expect after(keys).contains("Any one of 2 mistakes would explain this copy.")
  expect reached(keys).contains("1. In gathering 2 (pages 33-48), fold 3 of the sheet was reversed")
  expect reached(keys)
    .contains("2. In gathering 2 (pages 33-48), fold 2 of the sheet was made from")
}

test "dots don't hide pages from outside, or repeated ones" {
  keys = set_up(:octavo, 3) + to_findings("1-16 901-902 ... 41-48 33-40")
  faults = faults_under("2 faults, in 2 of 3 gatherings.", keys)
  expect faults[0].starts_with("gathering 1") and faults[0].contains("gatherings' pages: 901-902.")
  expect faults[1] == usual_two(3)

  repeated = set_up(:octavo, 3) + to_findings("... 17-32 17-32 ...")
  expect after(repeated).contains("Gathering 2 (pages 17-32)")
  expect reached(repeated) == "- Listed more than once: 17-32."
}

test "dots reach the last gathering of the longest octavo" {
  expect_lone_fault(256, 255, set_up(:octavo, 256) + to_findings("... 4089-4096 4081-4088"))
}

test "dots don't supply a leaf that she passed over, to be explained as a misfolding" {
  (listed, missing) = each(
    ("... 32 41-48 33-38 49 ...", "Leaf 39/40 is missing."),
    ("... 6 9 ...", "Leaf 7/8 is missing."),
    ("... 32 41-48 ...", "Leaf 33/34 is missing."),
    ("... 16 33 ...", "Gathering 2 (pages 17-32) is missing."),
    ("... 16 33-64 ...", "Gathering 2 (pages 17-32) is missing."),
  )
  keys = set_up(:octavo, 4) + to_findings(listed)
  expect reached(keys).contains(missing) and not after(keys).contains("would explain")
}

// That the dots beside this page are refused on Findings, with no verdict. The status line says so
// too, unless it's given.
fn expect_unclear(page: Int, keys: Str, status: Str? = none) {
  message = "The dots beside {page} are unclear. Type both ends of each run, as in 1 ... 16."
  lines = after(keys).lines().map(line => Text(line.trim()))
  expect lines[22] == (status else message)

  // The joins are drawn to the right of the report.
  report = lines[2..21].map(line => Text(line.cut_text("  ").0))
  expect report[..2].join(" ") == message
  expect not after(keys).contains("explain") and not after(keys).contains("athering")
}

test "dots don't supply a leaf that a misfolded gathering has lost" {
  folio_in_fours = set_up(:folio_in_fours, 3)
  expect_unclear(15, folio_in_fours + to_findings("... 15-16 11-14 17 ..."))
  expect_unclear(10, folio_in_fours + to_findings("... 8 11-14 9-10 ..."))

  keys = folio_in_fours + to_findings("... 8 15-16 11-14 17 ...")
  expect reached(keys).contains("Leaf 9/10 is missing.")
  expect not after(keys).contains("would explain")
}

test "dots don't lose leaves among gatherings that are out of order" {
  (listed, mistake) = each(
    (
      "... 16 33 ... 320 17-32",
      "1. Gathering 2 (pages 17-32) was bound after gathering 20 (pages 305-320).",
    ),
    (
      "... 16 97-112 33 ... 96 17-32 113 ...",
      "1. Gathering 2 (pages 17-32) and gathering 7 (pages 97-112) changed places.",
    ),
  )
  expect reached(set_up(:octavo, 20) + to_findings(listed)) == mistake
}

test "a list whose dots would lose leaves is refused" {
  expect_unclear(17, set_up(:octavo, 20) + to_findings("... 16 97-112 17 ..."))
  expect_unclear(41, set_up(:octavo, 20) + to_findings("... 41-48 33-38 ..."))

  // The message is longest with the highest pages.
  expect_unclear(
    99_992,
    with_number("First page", 99_984) + to_findings("... 99992-99999 99984 ..."),
  )
}

test "with a faulty layout, unclear dots are refused on Findings alone" {
  keys = set_up(:octavo, 2) + misimposed + to_findings("... 25-32 17 ...")
  expect_unclear(25, keys, status: "Folded as intended, this layout gives 9-16 1-8 25-32 17-24")
}

test "dots don't go back for the other side of a leaf, and so jumble the copy" {
  said = reached(set_up(:octavo, 20) + to_findings("... 99 104 ..."))
  expect said.contains("Leaf 101/102 is missing.") and not said.contains("jumbled")
}
