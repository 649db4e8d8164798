import ./bundle { Margin }
import ./model { ModelBook }
import ./pages
import ./samples { AnyPlan, picked, usual_plan }
import ./shape { Format }

fn bound(format: Format, gatherings: Int, mistake: Mistake) -> Text {
  made = usual_plan(format, gatherings)
  pages.format(mistake.job(made).book(made).pages())
}

fn slipped(format: Format, slip: Slip) -> Text { bound(format, 1, :within(0, slip)) }

test slipped {
  :folio, :fold_reversed(0, 0)                 => "3-4 1-2"
  :quarto, :fold_reversed(0, 0)                => "3-4 1-2 7-8 5-6"
  :quarto, :fold_reversed(0, 1)                => "5-8 1-4"
  :octavo, :fold_reversed(0, 1)                => "5-8 1-4 13-16 9-12"
  :octavo, :fold_reversed(0, 2)                => "9-16 1-8"
  :quarto, :wrong_flap(0, 0)                   => "5-8 1-4"
  :quarto, :wrong_flap(0, 1)                   => "1-8"
  :quarto, :folds_swapped(0, 0)                => "1-2s 7-8s 5-6s 3-4s"
  :quarto, :sheet_turned(0, :over_sideways)    => "7-8 5-6 3-4 1-2"
  :duodecimo, :piece_turned(1, :over_sideways) => "1-8 11-12 9-10 15-16 13-14 17-24"
  :duodecimo, :section_upside_down(1)          => "1-8 16-9v 17-24"
  :duodecimo, :left_behind(1)                  => "1-8 17-24 9-16"
  :duodecimo, :left_in_front(1)                => "9-16 1-8 17-24"
  :folio_in_sixes, :misnested(:swapped(1, 2))  => "1-2 5-6 3-4 9-10 7-8 11-12"
  :folio_in_sixes, :misnested(:moved(0, 2))    => "3-6 1-2 11-12 7-10"
  :folio_in_sixes, :not_nested                 => "1-2 11-12 3-4 9-10 5-8"
  :folio_in_sixes, :inside_out                 => "7-12 1-6"
  :duodecimo, :inside_out                      => "13-24 1-12"
  :octavo, :upside_down                        => "16-1v"
}

test bound {
  :quarto, 3, :within(1, :upside_down)     => "1-8 16-9v 17-24"
  :quarto, 3, :misgathered(:swapped(0, 2)) => "17-24 9-16 1-8"
  :quarto, 3, :misgathered(:moved(2, 0))   => "17-24 1-16"
  :quarto, 3, :tucked(1, 0)                => "1-4 9-16 5-8 17-24"
  :quarto, 3, :tucked(0, 2)                => "9-20 1-8 21-24"
}

test "a cut from the wrong edge makes an inset of the wrong leaves" {
  made = usual_plan(:duodecimo)
  shown = Mistake.within(0, :wrong_cut(0)).job(made).book(made).pages()
  expect shown[8..16].map(page => page.number).sorted() == [1, 2, 3, 4, 21, 22, 23, 24]

  // The two rows that are left lie foot to foot, so they still fold upright.
  expect shown.all(page => page.head is :up)
}

test "an outer sheet's strip strays to the very middle, and leaves the inner sheet behind" {
  made = Plan.new(Shape { ..Format.duodecimo.shape(), sheets: 2, gatherings: 2 })
  book = Mistake.strayed(Stray { home: 0, section: 1, host: 1 }).job(made).book(made)
  expect pages.format(book.pages()) == "1-8 13-36 41-72 9-12 37-40 73-96"
}

test "two folds that are alike can't be made in the wrong order" {
  made = Plan.new(Shape { extent: paper.Extent { columns: 3, rows: 1 } })
  expect made.folds(:main)[0] == made.folds(:main)[1]
  expect not suspects(made, Span(0, 0)).has(:within(0, :folds_swapped(0, 0)))
}

fn any_mistake(made: Plan, first: u8, last: u8, pick: u16) -> Mistake {
  (from, to) = (first % made.shape.gatherings, last % made.shape.gatherings)
  picked(suspects(made, Span(min(from, to), max(from, to))), pick)
}

test "no mistake loses a leaf, repeats one or parts its pages" (
  drawn: AnyPlan,
  first: u8,
  last: u8,
  pick: u16,
) {
  made = drawn.typed()
  var printed = List<(Int, Int)>()
  for gathering in 0..made.shape.gatherings {
    for sheet in 0..made.shape.sheets {
      for placed in made.sheet(gathering, sheet).leaves {
        printed.push((placed.leaf.front_page, placed.leaf.back_page))
        printed.push((placed.leaf.back_page, placed.leaf.front_page))
      }
    }
  }

  shown = any_mistake(made, first, last, pick).job(made).book(made).pages()
  backed = List.filled_by(shown.size, at => (shown[at].number, shown[at ^ 1].number))
  expect backed.sorted() == printed.sorted()
}

test "joined leaves were neighbours, face the same way and never cross another pair" (
  drawn: AnyPlan,
  first: u8,
  last: u8,
  pick: u16,
) {
  made = drawn.typed()
  leaves = any_mistake(made, first, last, pick).job(made).book(made).leaves()
  joins = bundle.conjugates(leaves)
  for at, join in joins {
    other = join else continue
    (one, two) = (leaves[at], leaves[other])
    expect joins[other] == at and one.leaf.sheet == two.leaf.sheet
    expect (one.leaf.column - two.leaf.column).abs() + (one.leaf.row - two.leaf.row).abs() == 1
    expect one.top() == two.top() and one.is_front_first != two.is_front_first
    for between in at + 1..other { expect at < (joins[between] else between) < other }
  }
}

fn expect_as_modelled(made: Plan, mistake: Mistake) {
  (book, modelled) = (mistake.job(made).book(made), ModelBook.new(made, mistake))
  expect book.pages() == modelled.pages()
  for margin in Margin.all {
    expect bundle.joined_at(book.leaves(), margin) == modelled.joins(margin)
  }
}

test "a mistake gives the model's pages, joins and single leaves" (
  drawn: AnyPlan,
  first: u8,
  last: u8,
  pick: u16,
) {
  made = drawn.typed()
  expect_as_modelled(made, any_mistake(made, first, last, pick))
}

// A mistake that's picked from all of them is seldom one of these.
test "each stray strip and inside-out gathering gives the model's pages and joins" (
  drawn: AnyPlan,
) {
  set_time_limit(120s)
  made = AnyPlan { ..drawn, strip: drawn.strip | 1, gatherings: 3 }.typed()
  for mistake in suspects(made, Span(1, 1)) + suspects(made, Span(1, 2)) {
    if mistake is :strayed(_) | :within(_, :inside_out) { expect_as_modelled(made, mistake) }
  }
}
