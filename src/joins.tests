import ./bindery
import ./mistake { Mistake }
import ./samples { usual_plan }

fn lines(frame: Frame) -> List<Text> { frame.text().lines().map(line => Text(line.trim_end())) }

test "each leaf is drawn with its conjugate" {
  made = usual_plan(:folio_in_sixes)
  leaves = Mistake.within(0, :left_behind(2)).job(made).book(made).leaves()
  expect lines(draw("Joins", leaves, bundle.conjugates(leaves), missing: [1])) == [
    "Joins",
    "╭── 1/2    with 11/12",
    "│╭─ 3/4    missing",
    "│╰─ 9/10   with 3/4",
    "╰── 11/12  with 1/2",
    "╭── 5/6    with 7/8",
    "╰── 7/8    with 5/6",
  ]
}

test "brackets pass a single leaf, on either side" {
  brackets = Brackets { partners: [4, none, 3, 2, 0] }
  var frame = Frame.new((7, 5))
  brackets.draw(edit frame, 0, 0, :left)
  brackets.draw(edit frame, 4, 0, :right)
  expect lines(frame) == ["╭── ──╮", "│     │", "│╭─ ─╮│", "│╰─ ─╯│", "╰── ──╯"]
}

test "an unopened octavo is closed at every head, and at the fore-edge of its last four leaves" {
  made = usual_plan(:octavo)
  expect lines(draw_unopened(bindery.Job.intended(made).book(made).leaves())) == [
    "Spine  Leaf   Head  Fore-edge",
    "╭────  1/2    ──╮",
    "│╭───  3/4    ─╮│",
    "││╭──  5/6    ─╯│",
    "│││╭─  7/8    ──╯",
    "│││╰─  9/10   ──╮   ─╮",
    "││╰──  11/12  ─╮│   ─╯",
    "│╰───  13/14  ─╯│   ─╮",
    "╰────  15/16  ──╯   ─╯",
  ]
}
