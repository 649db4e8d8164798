import ./model { ModelBook, every_mistake }
import ./pages { Page }
import ./samples { AnyPlan, Reach, misbound, picked, usual_plan }
import ./shape { Shape }

type Harm = slip(u16) | misgathering(u16) | lost(at: u16, count: u8) | spare(at: u16, number: u8)

type Harms = List<Harm> where it.size <= 4

fn of_five_gatherings(take made: Plan) -> Plan {
  made.reshape(Shape { ..made.shape, gatherings: 5 })
  made
}

// The pages of a copy that has suffered each of these in turn.
fn harmed(made: Plan, harms: [Harm]) -> List<Page> {
  sound = ModelBook.new(made, none).pages()
  var seen = copy sound
  for harm in harms {
    match harm {
      :slip(pick) | :misgathering(pick) => {
        reach: Reach = if harm is :slip(_) { :in_one_gathering } else { :across_gatherings }
        for at, page in misbound(made, pick, reach) {
          if at < seen.size and page != sound[at] { seen[at] = page }
        }
      }
      :lost(at, count) => {
        start = at % seen.size
        seen.remove_range(start, min(start + count % seen.size, seen.size))
      }
      :spare(at, number) => seen.insert(at % (seen.size + 1), Page { number: Int(number) + 1 })
    }
  }

  seen
}

test "the faults are the model's unsound stretches, and each mistake gives its stretch's pages" (
  drawn: AnyPlan,
  harms: Harms,
  is_typed: Bool,
) {
  set_time_limit(120s)
  made = of_five_gatherings(if is_typed { drawn.typed() } else { drawn.imposed() })
  (seen, size) = (harmed(made, harms), made.shape.gathering_pages())
  faults = Examination.new(made, pages.format(seen)).faults()
  unsound = model.stretches(made, seen)
    .filter(it => it.seen != it.share_of(made.shape.pages_in_order(), size))
  expect faults.map(it => model.ModelStretch { span: it.span, seen: it.seen }) == unsound

  for at, fault in faults {
    for mistake in fault.matches() {
      expect unsound[at].share_of(ModelBook.new(made, mistake).pages(), size) == fault.seen
    }
  }
}

// How one gathering of a copy came out.
type Fate = sound | as_laid_out | slipped(u16) | short
type Fates = List<Fate> where it.size == 3

test "whatever the layout, each gathering answers only for its own pages" (
  drawn: AnyPlan,
  fates: Fates,
) {
  set_time_limit(120s)
  made = AnyPlan { ..drawn, gatherings: 3 }.typed()
  size = made.shape.gathering_pages()
  (sound, laid_out) = (made.shape.pages_in_order(), ModelBook.new(made, none).pages())
  var seen = List<Page>()
  for at, fate in fates {
    match fate {
      :sound => seen.extend(sound.chunk(at, size))
      :as_laid_out => seen.extend(laid_out.chunk(at, size))
      :slipped(pick) => {
        slips = every_mistake(made).filter(it => it is :within(where_made, _) and where_made == at)
        seen.extend(ModelBook.new(made, picked(slips, pick)).pages().chunk(at, size))
      }
      :short => seen.extend(sound.chunk(at, size)[2..])
    }
  }

  faults = Examination.new(made, pages.format(seen)).faults()
  for at in 0..3 {
    own = seen.filter(page => sound.chunk(at, size).has(Page { number: page.number }))
    verdicts = faults.filter(it => it.span.first <= at <= it.span.last).map(it => it.verdict)
    if own == sound.chunk(at, size) {
      expect verdicts == []
    } else if own == laid_out.chunk(at, size) {
      expect verdicts == [:as_laid_out]
    } else {
      expect verdicts is [verdict] and verdict is not :as_laid_out
    }
  }
}

test "earlier lists leave no trace in the verdict" (drawn: AnyPlan, harms: Harms) {
  set_time_limit(120s)
  made = of_five_gatherings(drawn.imposed())
  var examined = Examination.new(made, "")
  for start in 0..=harms.size {
    listed = pages.format(harmed(made, harms[start..]))
    examined.relist(listed)
    expect examined.outcome == Examination.new(made, listed).outcome
  }
}

test "a search is kept through the half-typed numbers that follow it" {
  (made, listed) = (usual_plan(:octavo, 20), "9-16 1-8 17-160 165-168")
  var examined = Examination.new(made, listed[..8])
  for end in 9..=listed.size {
    examined.relist(listed[..end])
    expect examined.known.get(0)?.verdict is some(:explained(_, _))
    expect examined.outcome == Examination.new(made, listed[..end]).outcome
  }
}
