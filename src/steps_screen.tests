import ./keyboard {
  after, back_tab, backspace, down, end_key, home_key, left, misimposed, numbers_in, pages_in,
  right, set_up, three_faults, to_findings, to_steps, to_three_faults,
}
import ./model
import ./samples { AnyPlan, any_slip }

test "a step shows both faces and every layer" {
  screen = after(to_steps + right)
  expect screen.contains("Step 2 of 6: Fold the right half over the left.")
  expect screen.contains("Next, fold the top half over the bottom.")
  expect screen.contains("│  4↑ │ 13↑ │   │ 16↑ │  1↑ │")
  expect screen.contains("7/8 ↓ ─ 10/9 ↓ ─╯") and screen.contains("2/1 ↑ ─ 15/16↑ ─╯")
}

test "a sextodecimo's layers fit the screen at every step" {
  screen = after(set_up(:sextodecimo) + to_steps + right.repeat(each(1..=4)))
  expect screen.contains("Layers") and not screen.contains("More:")
}

test "stepping back shows the sheet as it was" {
  expect after(to_steps + right.repeat(9) + left.repeat(9)) == after(to_steps)
}

test "the brackets go from gathering to gathering, and Space and Home step too" {
  (keys, caption) = each(
    ("]", "Step 6 of 17, gathering 2"),
    ("]]", "Step 11 of 17, gathering 3"),
    ("]]]", "Step 16 of 17: Put the gatherings together."),
    ("] ", "Step 7 of 17"),
    ("] [", "Step 6 of 17"),
    ("] [[", "Step 1 of 17"),
    ("]]{home_key}", "Step 1 of 17"),
  )
  expect after(set_up(:octavo, 3) + to_steps + keys).contains(caption)
}

test "a duodecimo is cut, nested and opened" {
  start = set_up(:duodecimo) + to_steps
  expect after(start).contains("Next, cut along the crosses.")
  expect after(start + right).contains("Cut off the top row")
  expect after(start + right.repeat(6)).contains("Take the strip that was the top row.")
  expect after(start + end_key + left).contains("Nest the strip inside the main piece.")
  expect after(start + end_key).contains("9/10   with 15/16")
}

test "an explanation opens at its wrong step, and ends with the copy's pages" {
  chosen = to_findings("9-16 1-8") + "{down}\r"
  expect after(chosen).contains("Step 3 of 6: (wrong) Fold the bottom half over the top.")
  expect after(chosen + end_key).contains("╭──── 9/10   with 7/8")
  expect after(chosen + "m").contains("Step 4 of 6: (wrong) Fold the right half behind the left.")
  expect after(chosen + "i").contains("Step 1 of 6") and not after(chosen + "i").contains("wrong")
}

test "an explanation is dropped when the copy changes" {
  back_to_copy = to_findings("9-16 1-8") + "\r{back_tab}{back_tab}"
  expect after("{back_to_copy}{backspace}\t\t").lines()[2].contains("Step 1 of 6")
  expect after("{to_steps}m").contains("No mistake has been found")
}

test "every step of any job can be drawn and described" (drawn: AnyPlan, pick: u16) {
  set_time_limit(120s)
  made = drawn.typed()
  var walk = Walk.new(made, any_slip(made, pick))
  loop {
    expect not narration.done(walk).is_empty()
    screen = picture.beside(pictures(walk)).text()

    // Every leaf of a folded packet is in one of the layers.
    if walk.stage() is :folding(_, _, packet) and not packet.folds.is_empty() {
      for placed in packet.leaves {
        expect screen.contains("{placed.upper_page()}/{placed.lower_page()}")
      }
    }

    if not walk.forward() { break }
  }
}

test "whatever the folds and the layout, the outer forme is the side with its sheet's lowest page" (
  drawn: AnyPlan,
  pick: u16,
) {
  set_time_limit(120s)
  made = AnyPlan { ..drawn, gatherings: 1 }.typed()
  outer = List.filled_by(made.shape.sheets, sheet => model.outer_forme(made, 0, sheet))
  for sheet, own in outer {
    for forme in faces.formes(made.sheet(0, sheet)) {
      is_outer = forme.text().starts_with("Outer forme")
      expect pages_in(:yellow, forme) == if is_outer { own } else { [] }
      expect pages_in(:cyan, forme).size == if is_outer { 0 } else { own.size }
    }
  }

  // The colours follow the paper as it's turned, cut and folded.
  var walk = Walk.new(made, any_slip(made, pick))
  loop {
    (shown, said) = (pictures(walk), narration.done(walk))
    whole = picture.beside(shown)
    expect pages_in(:yellow, whole).all(page => outer.any(own => own.has(page)))
    expect not pages_in(:cyan, whole).any(page => outer.any(own => own.has(page)))
    if said.contains("forme") {
      expect said.contains("outer forme up") == outer.has(pages_in(:yellow, shown[0]))
    }

    if not walk.forward() { break }
  }
}

test "the wrong step names the strip that was left in front" {
  expect after(set_up(:duodecimo) + to_findings("9-16 1-8 17-24") + "\r")
    .contains("(wrong) Put the main piece after the strip.")
}

test "a piece whose heads are in the spine isn't said to be held heads up" {
  chosen = set_up(:quarto) + to_findings("1-2s 7-8s 5-6s 3-4s") + "\r"
  expect after(chosen + right + right, (160, 24))
    .contains("Pick up the sheet, and hold it with page 1 in front and the last fold on the left.")
}

test "a gathering is nested as intended, and then folded inside out" {
  chosen = set_up(:duodecimo) + to_findings("13-24 1-12") + "{down}\r"
  expect after(chosen).contains("Step 12 of 13: (wrong) Fold the gathering inside out")
  expect after(chosen + left).contains("Step 11 of 13: Nest the strip inside the main piece.")
  expect after(chosen + end_key).contains("╭────── 13/14  with 11/12")
}

test "a strip is folded before it strays into the gathering in front, which is then drawn with it" {
  screen = after(set_up(:duodecimo, 2) + to_findings("1-12 33-40 13-32 41-48") + "\r", (160, 40))
  expect screen.contains(
    "Step 22 of 24: (wrong) Nest the strip from gathering 2 in the middle of gathering 1."
  )
  expect screen.contains("23/24") and screen.contains("33/34") and not screen.contains("25/26")
}

test "m goes round the mistakes of every fault, which Enter also opens" {
  (presses, caption) = each(
    (0, "In gathering 3 (pages 33-48), fold 3"),
    (1, "In gathering 3 (pages 33-48), fold 2"),
    (2, "In gathering 11 (pages 161-176), fold 2"),
    (3, "In gathering 11 (pages 161-176), the sheet was swung"),
    (4, "In gathering 3 (pages 33-48), fold 3"),
  )
  start = to_three_faults
  screen = after("{start}\r{"m".repeat(presses)}")
  expect screen.contains(caption) and screen.contains("(wrong)")
  expect screen == after("{start}{down.repeat(presses % 4)}\r")
}

test "with several faults, a mistake's steps show no leaf from outside its stretch" {
  examined = Examination.new(samples.usual_plan(:octavo, 20), three_faults)
  var walk = StepsScreen.mistaken(examined, examined.matches()[each(0, 1)]).walk
  walk.to_start()
  loop {
    drawn = picture.beside(pictures(walk)).text().lines()[1..].join(" ")
    expect Set.of(numbers_in(drawn)) == Set.of(List.filled_by(16, at => 33 + at))
    if not walk.forward() { break }
  }

  expect after(to_three_faults + "\r").contains("Step 4 of 6, gathering 3: (wrong)")
}

test "a lone fault's steps cover the whole book, and so do the intended ones" {
  expect after(set_up(:octavo, 20) + to_findings("1-32 41-48 33-40 49-320") + "\r")
    .contains("Step 14 of 102")
  expect after(to_three_faults + "\ri").contains("Step 1 of 102, gathering 1")
}

test "with a faulty layout, a lone fault's steps don't picture the sound gatherings as jumbled" {
  screen = after(misimposed + set_up(:octavo, 2) + to_findings("8-1v 16-9v ...") + "\r" + end_key)
  expect screen.contains("In gathering 1 (pages 1-16)") and screen.contains("Step 7 of 7")
  expect screen.contains("8/7v") and not screen.contains("25/26")
}

test "a fault with no mistake opens the intended work at its first gathering" {
  expect after(to_three_faults + down.repeat(4) + "\r")
    .contains("Step 96 of 102, gathering 20: Lay the sheet")
  expect after(set_up(:octavo, 20) + to_findings("1-48 81-320") + "\r")
    .contains("Step 16 of 102, gathering 4: Lay")
}
