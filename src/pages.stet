// Pages as a reader meets them, and the shorthand for a run of them, such as "1-4 8-5v 9 ...".

pub const max_page = 99_999

// Twice as many as the longest book that can be described, so that extra pages are still reported.
const max_listed = 8_192

// Where the top of a page points in the bound book, and the letter that marks it.
pub table Head | mark: Str {
  up           | ""
  down         | "v"
  to_spine     | "s"
  to_fore_edge | "f"
}

pub data Page { number: Int, head: Head = :up }

pub spec fn numbers(listed: [Page]) -> [Int] { listed.map(page => page.number) }

// How many more of these pages are upright than upside down.
pub fn lean(shown: [Page]) -> Int {
  shown.count(page => page.head is :up) - shown.count(page => page.head is :down)
}

// Whether a copy has the expected order and way up, apart from pages that it lacks or has to spare.
pub fn follows(seen: [Page], expected: [Page]) -> Bool {
  listed = Set.of(seen.map(page => page.number))
  present = expected.filter(page => listed.has(page.number))
  var met = 0
  for page in seen {
    if present.get(met) == page { met += 1 }
  }

  met == present.size
}

// A list as it was typed has pages, and dots where others ran on in order.
pub type Item = page(Page) | dots

pub fn typed(items: [Item]) -> List<Page> {
  items.filter_map(item => if item is :page(page) { page } else { none })
}

pub type ListError = unreadable(Text) | too_long | unclear_dots(beside: Int)

fn parse_number(digits: Str) -> Int? {
  number = try digits.parse_digits(10)
  if 1 <= number <= max_page { Int(number) } else { none }
}

// Reads "7", "1-4" or "8-5", with a head's mark after it.
fn parse_run(word: Str) -> List<Page>? {
  head = Head.all.first_where(it => it is not :up and word.ends_with(it.mark)) else Head.up
  (from, to) = word.trim_suffix(head.mark).cut('-')
  first = try parse_number(from)
  last = try parse_number(to else from)
  step = (last - first).sign()
  List.filled_by((last - first).abs() + 1, at => Page { number: first + at * step, head })
}

pub fn parse(text: Str) -> List<Item> {
  var items = List<Item>(), page_count = 0
  for word in text.replace(",", " ").replace("–", "-").lower_ascii().words() {
    if word == "..." or word == "…" {
      items.push(:dots)
      continue
    }

    run = parse_run(word) else fail ListError.unreadable(word)
    page_count += run.size
    if page_count > max_listed { fail ListError.too_long }
    for page in run { items.push(:page(page)) }
  }

  items
}

// The shorthand that `parse` reads.
pub fn format(listed: [Page]) -> Text {
  var runs = List<Text>(), start = 0
  while start < listed.size {
    first = listed[start]
    end = max(run_end(listed, start, 1), run_end(listed, start, -1))
    through = if end - start > 1 { "-{listed[end - 1].number}" } else { "" }
    runs.push("{first.number}{through}{first.head.mark}")
    start = end
  }

  runs.join(" ")
}

fn run_end(listed: [Page], start: Int, step: Int) -> Int {
  var end = start + 1
  while listed.get(end) == Page { ..listed[start], number: listed[end - 1].number + step } {
    end += 1
  }

  end
}
