import ./model { ModelBook, every_mistake }
import ./pages { Page }
import ./samples { AnyPlan, usual_plan }
import ./shape { Shape }

type Harm = slip(u16) | misgathering(u16) | lost(at: u16, count: u8) | spare(at: u16, number: u8)

type Harms = List<Harm> where it.size <= 4

fn of_five_gatherings(take made: Plan) -> Plan {
  made.reshape(Shape { ..made.shape, gatherings: 5 })
  made
}

// The pages of a copy that has suffered each of these in turn.
fn harmed(made: Plan, harms: [Harm]) -> List<Page> {
  (sound, known) = (ModelBook.new(made, none).pages(), every_mistake(made))
  var seen = copy sound
  for harm in harms {
    match harm {
      :slip(pick) | :misgathering(pick) => {
        kind = known.filter(it => (it is :within(_, _) | :upended(_, _, _)) == (harm is :slip(_)))
        for at, page in ModelBook.new(made, kind[pick % kind.size]).pages() {
          if at < seen.size and page != sound[at] { seen[at] = page }
        }
      }
      :lost(at, count) => {
        start = at % seen.size
        seen.remove_range(start, min(start + count % seen.size, seen.size))
      }
      :spare(at, number) => seen.insert(at % (seen.size + 1), Page { number: Int(number) + 1 })
    }
  }

  seen
}

test "the faults are the model's unsound stretches, and each mistake gives its stretch's pages" (
  drawn: AnyPlan,
  harms: Harms,
  is_typed: Bool,
) {
  set_time_limit(120s)
  made = of_five_gatherings(if is_typed { drawn.typed() } else { drawn.imposed() })
  (seen, size) = (harmed(made, harms), made.shape.gathering_pages())
  faults = Examination.new(made, pages.format(seen)).faults()
  expect faults.map(it => model.ModelStretch { first: it.first, end: it.end(), seen: it.seen })
    == model.stretches(made, seen)
      .filter(it => it.seen != made.shape.pages_in_order()[it.first * size..it.end * size])

  for fault in faults {
    for mistake in fault.matches() {
      expect ModelBook.new(made, mistake).pages()[fault.first * size..fault.end() * size]
        == fault.seen
    }
  }
}

test "earlier lists leave no trace in the verdict" (drawn: AnyPlan, harms: Harms) {
  set_time_limit(120s)
  made = of_five_gatherings(drawn.imposed())
  var examined = Examination.new(made, "")
  for start in 0..=harms.size {
    listed = pages.format(harmed(made, harms[start..]))
    examined.relist(listed)
    expect examined.outcome == Examination.new(made, listed).outcome
  }
}

test "a search is kept through the half-typed numbers that follow it" {
  (made, listed) = (usual_plan(:octavo, 20), "9-16 1-8 17-160 165-168")
  var examined = Examination.new(made, listed[..8])
  for end in 9..=listed.size {
    examined.relist(listed[..end])
    expect examined.known.get(0)?.verdict is some(:explained(_, _))
    expect examined.outcome == Examination.new(made, listed[..end]).outcome
  }
}
