import ./mistake { suspects }
import ./samples { AnyPlan, any_slip, usual_plan }
import ./shape

fn Stage.kind(self) -> Text {
  match self {
    :uncut(_, _) => "lay"
    :folding(_, _, packet) => "{packet.folds.size}"
    :picked_up(_, _) => "up"
    :nested(_, _) => "nest"
    :turned(_) => "turn"
    :strayed(_) => "stray"
    :gathered => "gather"
    :opened => "open"
  }
}

fn kinds(take walk: Walk) -> Text {
  var seen: List<Text> = [walk.stage().kind()]
  while walk.forward() { seen.push(walk.stage().kind()) }
  seen.join(" ")
}

test "a duodecimo is cut, folded in two parts, nested and opened" {
  expect kinds(Walk.new(usual_plan(:duodecimo), none)) == "lay 0 1 2 3 up 0 1 2 up nest open"
  expect kinds(Walk.new(usual_plan(:folio, 2), :within(1, :upside_down)))
    == "0 1 up 0 1 up turn gather open"
}

fn expect_retraced(made: Plan, mistake: Mistake) {
  var walk = Walk.new(made, mistake), trail: List<Stage> = [walk.stage()]
  while walk.forward() { trail.push(walk.stage()) }
  expect trail.size == walk.step_count and walk.stage() is :opened
  for stage in reverse trail {
    expect walk.stage() == stage
    walk.back()
  }
}

test "stepping back retraces every step exactly" (drawn: AnyPlan, pick: u16) {
  made = drawn.typed()
  expect_retraced(made, any_slip(made, pick))
}

test "the folds that are stepped through make the piece that's picked up" (
  drawn: AnyPlan,
  pick: u16,
) {
  made = drawn.typed()
  var walk = Walk.new(made, any_slip(made, pick)), pile = List<paper.Leaf>()
  while walk.forward() {
    if walk.stage() is :folding(_, _, packet) { pile = packet.pile(0, 0).map(it => it.leaf) }
    :picked_up(gathering, section) = walk.stage() else continue
    held =
      walk.job.gatherings[gathering].section(made, gathering, section).leaves().map(it => it.leaf)
    expect held == pile or held == pile.reversed()
  }
}

test "every mistake has a step, and the intended job has none" {
  made = Plan.new(shape.Shape {
    ..each(shape.Format.quarto, :duodecimo).shape(),
    sheets: each(1, 3),
    gatherings: 3,
  })

  for mistake in suspects(made, Span(1, 1))
      + suspects(made, Span(0, 1))
      + suspects(made, Span(0, 2)) {
    var walk = Walk.new(made, mistake)
    walk.to_mistake()
    expect walk.is_mistaken()
    expect walk.stage().gathering()
      == if mistake is :within(gathering, _) | :upended(gathering, _, _) { gathering } else { none }
  }

  var intended = Walk.new(made, none)
  while intended.forward() { expect not intended.is_mistaken() }
}

fn wrong_stages(made: Plan, mistake: Mistake) -> List<Stage> {
  var walk = Walk.new(made, mistake), wrong = List<Stage>()
  loop {
    if walk.is_mistaken() { wrong.push(walk.stage()) }
    if not walk.forward() { return wrong }
  }
}

test "a slip is marked as ever, and so is each piece that then went in the other way up" {
  made = Plan.new(shape.Shape { ..each(shape.Format.quarto, :duodecimo).shape(), sheets: 2 })
  for mistake in suspects(made, Span(0, 0)) {
    :upended(_, slip, sections) = mistake else continue
    wrong = wrong_stages(made, mistake)
    expect wrong.filter(it => it is not :picked_up(_, _)) == wrong_stages(made, :within(0, slip))
    expect wrong.filter(it => it is :picked_up(_, _))
      == sections.indexes().map(section => Stage.picked_up(0, section))
  }
}

test "a stray strip is marked only where it goes in, and its steps are retraced" {
  made = Plan.new(shape.Shape { ..shape.Format.duodecimo.shape(), sheets: 2, gatherings: 3 })
  stray = Stray { home: 1, section: each(1, 3), host: each(0, 2) }
  expect wrong_stages(made, :strayed(stray)) == [:strayed(stray)]
  expect_retraced(made, :strayed(stray))
}

test "skipping by gatherings stops at the start of each" {
  var walk = Walk.new(usual_plan(:folio, 2), none), steps = List<Int>()
  for _ in 0..3 {
    walk.to_next_gathering()
    steps.push(walk.step)
  }

  for _ in 0..4 {
    walk.to_previous_gathering()
    steps.push(walk.step)
  }

  expect steps == [3, 6, 7, 6, 3, 0, 0]
}

test "a walk through some of the gatherings has only their steps and their leaves" {
  made = usual_plan(:folio, 4)
  one = Walk.through(made, :within(2, :upside_down), Span(2, 2))
  expect kinds(one) == "0 1 up turn open" and one.stage().gathering() == 2
  expect one.bound_leaves().map(it => it.recto().number) == [12, 10]

  two = Walk.through(made, :tucked(2, 1), Span(1, 2))
  expect kinds(two) == "0 1 up 0 1 up gather open"
  expect two.bound_leaves().map(it => it.recto().number) == [5, 9, 11, 7]
}

test "it can go straight to the start of a gathering" {
  var walk = Walk.new(usual_plan(:folio, 3), none)
  for gathering in [2, 0, 1] {
    walk.to_gathering(gathering)
    expect walk.step == 3 * gathering
  }
}
