import ./bindery { Job }
import ./model
import ./pages { Head }
import ./plan { Plan }
import ./samples { AnyPlan, usual_plan }
import ./shape { Format }

fn fill_for(made: Plan, items: [Item]) -> List<Page> {
  fill(items, made.shape, Job.intended(made).book(made))
}

fn filled(format: Format, gatherings: Int, first_page: Int, listed: Str) -> Text {
  var made = usual_plan(format)
  made.reshape(Shape { ..made.shape, gatherings, first_page })
  pages.format(fill_for(made, pages.parse(listed)))
}

test filled {
  :octavo, 20, 1, "... 41-48 33-40 ..."            => "1-32 41-48 33-40 49-320"
  :duodecimo, 6, 1, "... 73-96 49-72 ... 144-121v" => "1-48 73-96 49-72 97-120 144-121v"
  :octavo, 2, 17, "... 41-48 33-40"                => "17-32 41-48 33-40"
  :octavo, 3, 1, "1-16 901-902 ... 41-48 33-40"    => "1-16 901-902 17-32 41-48 33-40"
  :octavo, 3, 1, "... 17-32 17-32 ..."             => "1-32 17-48"
}

test "README.md's examples are read as it says" {
  (listed, full) = each(
    ("...", "1-320"),
    ("... 318", "1-318"),
    ("... 6 9 ...", "1-6 9-320"),
    ("... 16 33-48 ... 32 ...", "1-16 33-48 17-32 49-320"),
  )
  expect filled(:octavo, 20, 1, listed) == full
}

test "a list that ends with a page doesn't run on past it" {
  expect filled(:octavo, 20, 1, "... 41-48 33-40 ... 165-168 161-164 173-176 169-172 ... 318")
    == "1-32 41-48 33-40 49-160 165-168 161-164 173-176 169-172 177-318"
}

test "a page from outside doesn't stop the dots, on either side of the book" {
  expect filled(:octavo, 1, 17, "... 3 901 ...") == "17-32 3 901"
}

test "dots may follow a run that's turned, and come upright themselves" {
  expect filled(:octavo, 2, 1, "16-1v ...") == "16-1v 17-32"
}

fn in_octavo(listed: Str) -> Text { filled(:octavo, 4, 1, listed) }

test in_octavo {
  // They don't go back for a leaf that she has passed over, and nor do later dots.
  "... 6 9 ..."                     => "1-6 9-64"
  "9-16 ..."                        => "9-64"
  "... 41-48 33-38 ..."             => "1-32 41-48 33-38 49-64"
  "... 6 9 ... 16 33-48 ... 32 ..." => "1-6 9-16 33-48 17-32 49-64"

  // They do if they lead up to a lower page.
  "9-16 ... 8 ..."                  => "9-16 1-8 17-64"
  "... 41-48 33 ... 40 ..."         => "1-32 41-48 33-40 49-64"

  // A leaf isn't missing if she has typed one side of it.
  "... 41-48 33-39 ..."             => "1-32 41-48 33-40 49-64"
  "1-5 7-16 ..."                    => "1-5 7-16 6 17-64"
}

test "a leaf's pages are those that the layout puts back to back" {
  // This trades pages 2 and 7, so that one leaf has 1 and 7, and another 2 and 8.
  var made = usual_plan(:octavo)
  made.set_page(plan.Slot { sheet: 0, column: 0, row: 0, is_inner: true }, 2)
  expect pages.format(fill_for(made, pages.parse("2-6 8 ..."))) == "2-6 8-16"
  expect pages.format(fill_for(made, pages.parse("1-6 9 ..."))) == "1-6 9 7-8 10-16"
}

// A page is picked from the book's own, and the two on either side of them.
type Drawn = List<(u8, Head)?> where it.size <= 8

test "any list is filled in as the model says" (plan: AnyPlan, drawn: Drawn) {
  made = plan.typed()
  var items = drawn.map(it => match it {
    some((pick, head)) => Item.page(Page {
      number: made.shape.first_page - 2 + pick % (made.shape.page_count() + 4),
      head,
    })
    none => Item.dots
  })

  expect fill_for(made, items) == model.in_full(made, items)

  // Few dots stand for much unless the pages rise.
  var rising = pages.typed(items).sorted_by(page => page.number).reversed()
  for edit item in items {
    if item is :page(_) and rising.pop() is some(page) { item = :page(page) }
  }

  expect fill_for(made, items) == model.in_full(made, items)
}
