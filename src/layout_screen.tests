import ./keyboard {
  after, back_tab, frame_after, left, own_sheet, right, set_up, to_copy, to_layout, up,
}

const quarto = set_up(:quarto) + to_layout

fn cursor_after(keys: Str) -> Text { ui.highlighted_text(frame_after(keys)) }

test "a whole layout can be typed in reading order" {
  screen = after("{quarto}4 5 1 8 6 3 7 2\r")
  expect screen.contains("│  4↓ │  5↓ │   │  6↓ │  3↓ │")
  expect screen.contains("│  1↑ │  8↑ │   │  7↑ │  2↑ │")
    and screen.contains("You typed this layout")
}

test "a head turns on both sides of its leaf, and w undoes the typing" {
  expect after("{quarto}h").contains("│  3← │  6↓ │   │  5↓ │  4→ │")
  expect after("{quarto}h8\rw") == after("{quarto}\r")
}

test "a turned head is enough to make it a typed layout" {
  folds = after("{to_layout}h{back_tab}")
  expect folds.contains("The layout stays as you typed it.")
  expect folds.contains("Folded as intended, this layout gives 1-6 7-8f 9-16")
  expect after("{to_layout}h{back_tab}{back_tab}{right}")
    .contains("That would lose your typed layout. Press w on Layout first.")
}

test "a page of another gathering is refused, and the cursor stays" {
  expect after("{quarto}9\r").contains("This gathering has pages 1-8.")
  expect cursor_after("{quarto}9\r").contains("3↓")
}

test "a number that's half typed is applied on leaving the screen" {
  expect after("{quarto}8{back_tab}").contains("│  8↓ │  6↓ │")
}

test "the cursor crosses to the outer forme, and on to the next sheet" {
  expect cursor_after("{quarto}{left}{up}").contains("1↑")
  expect after(set_up(:quarto_in_eights) + to_layout + each("n", "        "))
    .contains("Sheet 2 of 2")
}

test "the cursor stays in view on a large sheet, and on the sheet when that shrinks" {
  large = own_sheet(16, 16) + to_layout + left + up
  expect cursor_after(large).contains("1↑")

  // On Format, → takes a sheet of her own back to an octavo.
  expect cursor_after("{large}{back_tab}{back_tab}{right}{to_layout}").contains("7↓")
}

test "w also drops a number that's half typed" {
  expect after("{to_layout}10\r5w\t") == after(to_copy)
}
