import ./model
import ./pages { Page }
import ./samples { pages_of, usual_plan }

// Each stretch of a folio, as its first and last gathering and the pages listed in it.
fn divided(count: Int, listed: Str) -> Text {
  (shape, seen) = (usual_plan(:folio, count).shape, pages_of(listed))
  found = boundaries(seen.map(page => shape.gathering_with(page.number)), count)
  List
    .filled_by(found.size - 1, at => {
      (from, to) = (found[at], found[at + 1])
      "{from.gatherings + 1}-{to.gatherings} [{pages.format(seen[from.pages..to.pages])}]"
    })
    .join(" ")
}

test divided {
  3, "1-12"           => "1-1 [1-4] 2-2 [5-8] 3-3 [9-12]"
  3, "5-8 1-4 9-12"   => "1-2 [5-8 1-4] 3-3 [9-12]"
  3, "9-12 1-4"       => "1-3 [9-12 1-4]"
  3, "1-12 4"         => "1-3 [1-12 4]"
  3, "1-8 5-8"        => "1-1 [1-4] 2-2 [5-8 5-8] 3-3 []"
  5, "9"              => "1-2 [] 3-3 [9] 4-5 []"
  3, "1-4 90 9-12 91" => "1-1 [1-4 90] 2-2 [] 3-3 [9-12 91]"
  2, "90-91 5-8"      => "1-1 [90-91] 2-2 [5-8]"
  2, "90"             => "1-2 [90]"
}

// Five folio gatherings have the first 20.
type Number = Int where 1 <= it <= 24
type Numbers = List<Number> where it.size <= 8

test "any list divides as the model says" (numbers: Numbers) {
  var seen = numbers.map(number => Page { number })

  // Few long lists divide at all unless they're partly in order.
  seen[each(0..=seen.size)..].sort_by(page => page.number)
  expect divided(5, pages.format(seen))
    == model.stretches(usual_plan(:folio, 5), seen)
      .map(it => "{it.span.first + 1}-{it.span.last + 1} [{pages.format(it.seen)}]")
      .join(" ")
}
