import ./bindery
import ./keyboard { lines_of }
import ./mistake { Mistake }
import ./samples { usual_plan }

test "each leaf is drawn with its conjugate" {
  made = usual_plan(:folio_in_sixes)
  leaves = Mistake.within(0, :left_behind(2)).job(made).book(made).leaves()
  expect lines_of(draw("Joins", leaves, bundle.conjugates(leaves), missing: [1])) == [
    "Joins",
    "╭── 1/2    with 11/12",
    "│╭─ 3/4    missing",
    "│╰─ 9/10   with 3/4",
    "╰── 11/12  with 1/2",
    "╭── 5/6    with 7/8",
    "╰── 7/8    with 5/6",
  ]
}

test "brackets pass a single leaf, on either side" {
  brackets = Brackets { partners: [4, none, 3, 2, 0] }
  var frame = Frame.new((7, 5))
  brackets.draw(edit frame, 0, 0, :left)
  brackets.draw(edit frame, 4, 0, :right)
  expect lines_of(frame) == ["╭── ──╮", "│     │", "│╭─ ─╮│", "│╰─ ─╯│", "╰── ──╯"]
}

test "an unopened octavo is closed at every head, and at the fore-edge of its last four leaves" {
  made = usual_plan(:octavo)
  expect lines_of(draw_unopened(bindery.Job.intended(made).book(made).leaves())) == [
    "Spine  Leaf   Head  Fore-edge",
    "╭────  1/2    ──╮",
    "│╭───  3/4    ─╮│",
    "││╭──  5/6    ─╯│",
    "│││╭─  7/8    ──╯",
    "│││╰─  9/10   ──╮   ─╮",
    "││╰──  11/12  ─╮│   ─╯",
    "│╰───  13/14  ─╯│   ─╮",
    "╰────  15/16  ──╯   ─╯",
  ]
}
