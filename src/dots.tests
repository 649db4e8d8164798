import ./model
import ./pages { Head }
import ./samples { AnyPlan, usual_plan }
import ./shape { Format }

fn filled(format: Format, gatherings: Int, first_page: Int, listed: Str) -> Text {
  var made = usual_plan(format)
  made.reshape(Shape { ..made.shape, gatherings, first_page })
  pages.format(fill(pages.parse(listed), made.shape))
}

test filled {
  :octavo, 20, 1, "... 41-48 33-40 ..."            => "1-32 41-48 33-40 49-320"
  :duodecimo, 6, 1, "... 73-96 49-72 ... 144-121v" => "1-48 73-96 49-72 97-120 144-121v"
  :octavo, 2, 17, "... 41-48 33-40"                => "17-32 41-48 33-40"
  :octavo, 3, 1, "1-16 901-902 ... 41-48 33-40"    => "1-16 901-902 17-32 41-48 33-40"
  :octavo, 3, 1, "... 17-32 17-32 ..."             => "1-32 17-48"
}

test "a list that ends with a page doesn't run on past it" {
  expect filled(:octavo, 20, 1, "... 41-48 33-40 ... 165-168 161-164 173-176 169-172 ... 318")
    == "1-32 41-48 33-40 49-160 165-168 161-164 173-176 169-172 177-318"
}

test "a page from outside doesn't stop the dots, on either side of the book" {
  expect filled(:octavo, 1, 17, "... 3 901 ...") == "17-32 3 901"
}

test "dots may follow a run that's turned, and come upright themselves" {
  expect filled(:octavo, 2, 1, "16-1v ...") == "16-1v 17-32"
}

// A page is picked from the book's own, and the two on either side of them.
type Drawn = List<(u8, Head)?> where it.size <= 8

test "any list is filled in as the model says" (plan: AnyPlan, drawn: Drawn) {
  made = plan.typed()
  var items = drawn.map(it => match it {
    some((pick, head)) => Item.page(Page {
      number: made.shape.first_page - 2 + pick % (made.shape.page_count() + 4),
      head,
    })
    none => Item.dots
  })

  expect fill(items, made.shape) == model.in_full(made, items)

  // Few dots stand for much unless the pages rise.
  var rising = pages.typed(items).sorted_by(page => page.number).reversed()
  for edit item in items {
    if item is :page(_) and rising.pop() is some(page) { item = :page(page) }
  }

  expect fill(items, made.shape) == model.in_full(made, items)
}
