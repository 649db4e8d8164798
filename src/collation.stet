// Divides a copy into stretches, and judges each.
part proofs/collation

import ./division { Boundary }
import ./intention { Intention }
import ./pages { Page }
import ./plan { Plan }
import ./shape { Shape, Span }
import ./stretch { Stretch }

// Stretches that have been judged before, by their first gatherings.
pub type Known = Map<Int, Frozen<Stretch>>

pub fn collate(
  plan: Plan,
  intended: Intention,
  seen: [Page],
  known: Known,
) -> List<Frozen<Stretch>> {
  // Each gathering is in exactly one stretch, and each listed page is judged in exactly one.
  claim have_each_gathering(result, plan.shape.gatherings)
  claim result.flat_map(it => it.seen) == seen
  claim every at in 1..result.size { result[at - 1].span.first < result[at].span.first }

  // A stretch is judged by the book's own plan for its gatherings.
  claim every stretch in result { stretch.plan.is_excerpt_of(plan, stretch.span) }

  // A page of the book is judged with its own gathering, so it's never called missing or foreign.
  claim every stretch in result { has_own_pages(stretch.value, plan, seen) }

  // A page from outside goes with the one before it, or else with the first stretch.
  claim every at, stretch in result { at == 0 or starts_inside(stretch.value, plan) }

  // The copy divides just where the rule says, unless it's all as a faulty layout makes it.
  claim if intended.is_layout_faulty and seen == intended.pages {
    result.size == 1
  } else {
    every gathering in 1..plan.shape.gatherings {
      (any stretch in result { stretch.span.first == gathering })
        == division.divides_before(gathering, homes_of(plan.shape, seen))
    }
  }

  count = plan.shape.gatherings
  homes = homes_of(plan.shape, seen)
  found: List<Boundary> = if intended.blames_layout(seen) {
    [Boundary { gatherings: 0, pages: 0 }, Boundary { gatherings: count, pages: seen.size }]
  } else {
    division.boundaries(homes, count)
  }

  prove division.is_division(found, homes, count)
  var stretches = List<Frozen<Stretch>>()
  for at in 0..found.size - 1 {
    invariant stretches.size == at
    invariant every index, stretch in stretches {
      stretch.span.first == found[index].gatherings
        and (index == 0 or starts_inside(stretch.value, plan))
    }

    invariant have_each_gathering(stretches, found[at].gatherings)
    invariant every stretch in stretches {
      stretch.plan.is_excerpt_of(plan, stretch.span) and has_own_pages(stretch.value, plan, seen)
    }

    (from, to) = (found[at], found[at + 1])
    next = judged(plan, Span(from.gatherings, to.gatherings - 1), seen[from.pages..to.pages], known)
    proof boundaries_enclose_own_pages(plan.shape, seen, homes, from, to)
    stretches.push(next)
  }

  stretches
}

// Whether each of the first `count` gatherings is in exactly one, and no other is in any.
pub spec fn have_each_gathering(stretches: [Frozen<Stretch>], count: Int) -> Bool {
  every gathering: Int {
    stretches.count(it => it.span.has(gathering)) == Int(0 <= gathering < count)
  }
}

// Whether, of the book's pages that were listed, it has those of its own gatherings and no others.
spec fn has_own_pages(stretch: Stretch, whole: Plan, seen: [Page]) -> Bool {
  every page in seen {
    if whole.shape.has_page(page.number) {
      stretch.seen.has(page) == stretch.plan.shape.has_page(page.number)
    }
  }
}

spec fn starts_inside(stretch: Stretch, whole: Plan) -> Bool {
  stretch.seen.size == 0 or whole.shape.has_page(stretch.seen[0].number)
}

fn homes_of(shape: Shape, seen: [Page]) -> List<Int?> {
  proved require shape.is_in_range()
  claim are_homes(result, shape, seen)

  seen.map(page => shape.gathering_with(page.number))
}

spec fn are_homes(homes: [Int?], shape: Shape, seen: [Page]) -> Bool {
  homes.size == seen.size and every at, page in seen { shape.is_home(homes[at], page.number) }
}

fn judged(whole: Plan, span: Span, seen: [Page], known: Known) -> Frozen<Stretch> {
  claim result.span == span and result.plan.is_excerpt_of(whole, span) and result.seen == seen

  if known.get(span.first) is some(earlier)
      and earlier.span == span
      and earlier.seen == seen
      and earlier.plan == whole.excerpt(span) {
    return earlier
  }

  Frozen.of(Stretch.new(whole, span, seen))
}
