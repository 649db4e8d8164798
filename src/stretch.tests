import ./model
import ./samples { AnyPlan, Reach, misbound, pages_of, usual_plan }

test "a stretch's mistakes keep their gatherings' numbers in the book" {
  whole = usual_plan(:octavo, 20)
  expect Stretch.new(whole, Span(2, 2), pages_of("41-48 33-40")).matches()
    == [:within(2, :fold_reversed(0, 2)), :within(2, :wrong_flap(0, 1))]
  expect Stretch.new(whole, Span(2, 3), pages_of("49-64 33-48")).matches()
    == [:misgathered(:swapped(2, 3))]
}

test "a stretch is a fault unless it has just its own pages, in order" {
  whole = usual_plan(:octavo, 20)
  listed = each("33-48", "33-46", "33-49", "1-16", "")
  expect Stretch.new(whole, Span(2, 2), pages_of(listed)).is_fault() == (listed != "33-48")
}

test "the gatherings that a mistake disturbs are explained just as the whole book is" (
  drawn: AnyPlan,
  pick: u16,
) {
  set_time_limit(120s)
  whole = AnyPlan { ..drawn, gatherings: 3 }.imposed()
  seen = misbound(whole, pick, each(Reach.in_one_gathering, :across_gatherings))
  faults = model.stretches(whole, seen)
    .map(it => Stretch.new(whole, it.span, it.seen))
    .filter(it => it.is_fault())
  match diagnose(whole, seen) {
    :explained(found, _) => expect faults is [fault] and fault.matches() == found
    else => expect faults.is_empty()
  }
}
