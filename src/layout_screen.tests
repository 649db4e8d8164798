import ./keyboard { after, back_tab, down, frame_after, left, right, up }

const quarto = "{left}{left}\t\t"

fn cursor_after(keys: Str) -> Text { ui.highlighted_text(frame_after(keys)) }

test "a whole layout can be typed in reading order" {
  screen = after("{quarto}4 5 1 8 6 3 7 2\r")
  expect screen.contains("│  4↓ │  5↓ │   │  6↓ │  3↓ │")
  expect screen.contains("│  1↑ │  8↑ │   │  7↑ │  2↑ │")
    and screen.contains("You typed this layout")
}

test "a head turns on both sides of its leaf, and w undoes the typing" {
  expect after("{quarto}h").contains("│  3← │  6↓ │   │  5↓ │  4→ │")
  expect after("{quarto}h8\rw") == after("{quarto}\r")
}

test "a page of another gathering is refused, and the cursor stays" {
  expect after("{quarto}9\r").contains("This gathering has pages 1-8.")
  expect cursor_after("{quarto}9\r").contains("3↓")
}

test "a number that's half typed is applied on leaving the screen" {
  expect after("{quarto}8{back_tab}").contains("│  8↓ │  6↓ │")
}

test "the cursor crosses to the outer forme, and on to the next sheet" {
  expect cursor_after("{quarto}{left}{up}").contains("1↑")
  expect after("{left}\t\t" + each("n", "        ")).contains("Sheet 2 of 2")
}

test "the cursor stays in view on a large sheet, and on the sheet when that shrinks" {
  large = "{down}16\r16\t\t{left}{up}"
  expect cursor_after(large).contains("1↑")
  expect cursor_after("{large}{back_tab}{back_tab}{up}{up}{right}\t\t").contains("7↓")
}

test "w also drops a number that's half typed" { expect after("\t\t10\r5w\t") == after("\t\t\t") }
