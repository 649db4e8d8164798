import ./mistake { suspects }
import ./samples { AnyPlan, any_slip }
import ./shape { Span }

test "a piece can be held as the words say, and is then as it's drawn" (drawn: AnyPlan, pick: u16) {
  made = drawn.typed()
  var walk = Walk.new(made, any_slip(made, pick))
  while walk.forward() {
    :picked_up(gathering, section) = walk.stage() else continue
    held = walk.job.gatherings[gathering].section(walk.plan, gathering, section).pages()
    (up, down) = (held.count(page => page.head is :up), held.count(page => page.head is :down))
    said = done(walk)
    expect said.contains("heads up") == (up > down) and said.contains("upside down") == (up < down)
    expect up != down or said.contains("page {held[0].number} in front")
  }
}

test "the words for nesting name every piece that's been put together" (drawn: AnyPlan) {
  set_time_limit(120s)
  made = drawn.imposed()
  for mistake in suspects(made, Span(0, 0)) {
    var walk = Walk.new(made, mistake), said = ""
    while walk.forward() and walk.stage().gathering() == 0 {
      :nested(_, count) = walk.stage() else continue
      said.add(done(walk))
      for placing in walk.job.gatherings[0].nesting[..count] {
        expect said.contains(wording.section(made.shape, placing.index))
      }
    }
  }
}
