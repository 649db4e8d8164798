import ./pages
import ./samples { AnyPlan, usual_plan }
import ./shape { Format }

test "a layout that follows its folds binds into order" (drawn: AnyPlan) {
  made = drawn.imposed()
  book = Job.intended(made).book(made)
  expect pages.format(book.pages()) == "{made.shape.first_page}-{made.shape.last_page()}"
}

test "in the usual formats, a gathering's first leaf is joined to its last, and so on inwards" {
  made = usual_plan(each(Format.all), gatherings: 2)
  size = made.shape.gathering_leaves()
  joins = bundle.conjugates(Job.intended(made).book(made).leaves())
  for at in 0..size {
    expect joins[at] == size - 1 - at and joins[size + at] == 2 * size - 1 - at
  }
}

test "a typed layout is bound heads up, whichever way it lies on the table" {
  var made = usual_plan(:folio)
  for column, (front, back) in [(3, 4), (2, 1)] {
    slot = plan.Slot { sheet: 0, column, row: 0, is_front: true }
    made.set_page(slot, front)
    made.set_page(plan.Slot { ..slot, is_front: false }, back)
    made.turn_head(slot)
    made.turn_head(slot)
  }

  expect pages.format(Job.intended(made).book(made).pages()) == "1-4"
}
