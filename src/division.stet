// Finds where a copy divides into stretches of gatherings, each of which can be judged by itself.
// A listed page is known here by its home: the gathering that it was printed for, or none if that
// isn't among those being checked.

// A place between two stretches, as how many gatherings and listed pages come before it.
pub data Boundary { gatherings: Int, pages: Int }

// Whether each listed page is on the same side of it as its gathering.
pub spec fn Boundary.separates(self, homes: [Int?]) -> Bool {
  0 <= @pages <= homes.size and every at, home in homes {
    if home is some(gathering) { (at < @pages) == (gathering < @gatherings) }
  }
}

// Whether these run from the start of the copy to its end, and never go back.
pub spec fn is_division(found: [Boundary], homes: [Int?], count: Int) -> Bool {
  found.size >= 2
    and found[0].gatherings == 0
    and found[0].pages == 0
    and found[found.size - 1].gatherings == count
    and found[found.size - 1].pages == homes.size
    and are_rising(found)
    and every boundary in found { boundary.separates(homes) }
}

pub spec fn are_rising(found: [Boundary]) -> Bool {
  every later in 0..found.size {
    every earlier in 0..later {
      found[earlier].gatherings < found[later].gatherings
        and found[earlier].pages <= found[later].pages
    }
  }
}

pub spec fn are_among(homes: [Int?], count: Int) -> Bool {
  every home in homes {
    if home is some(gathering) { 0 <= gathering < count }
  }
}

// The rule in NOTES.md.
pub spec fn divides_before(gathering: Int, homes: [Int?]) -> Bool {
  (homes.has(gathering - 1) or homes.has(gathering)) and not is_crossed(gathering, homes)
}

// Whether a page of this gathering or a later one is listed before a page of an earlier one.
spec fn is_crossed(gathering: Int, homes: [Int?]) -> Bool {
  any second in 0..homes.size {
    any first in 0..second {
      homes[first] is some(high) and homes[second] is some(low) and low < gathering <= high
    }
  }
}

// The start of a copy of `count` gatherings, each place where it divides, and its end.
pub fn boundaries(homes: [Int?], count: Int) -> List<Boundary> {
  proved require count >= 1, are_among(homes, count)
  claim is_division(result, homes, count)
  claim every gathering in 1..count {
    (any boundary in result { boundary.gatherings == gathering })
      == divides_before(gathering, homes)
  }

  // Only the first stretch can begin with a page from outside.
  claim every boundary in result[1..] {
    boundary.pages == homes.size or homes[boundary.pages] is not none
  }

  ends = listed_ends(homes, count)
  var found: List<Boundary> = [Boundary { gatherings: 0, pages: 0 }]
  var earlier_end = 0, later_start = 0
  for gathering in 1..count {
    invariant every boundary in found {
      boundary.separates(homes)
        and boundary.gatherings < gathering
        and boundary.pages <= later_start
    }

    invariant every done in 1..gathering {
      (any boundary in found { boundary.gatherings == done }) == divides_before(done, homes)
    }

    invariant 0 <= later_start <= homes.size and are_among(homes[..later_start], gathering - 1)
    invariant is_end_of(0, gathering - 1, homes, earlier_end)

    earlier_end = max(earlier_end, ends[gathering - 1])
    later_start = next_from(gathering, homes, later_start)

    // The last page of the earlier gatherings and the first of the later ones settle it.
    prove is_crossed(gathering, homes) == (earlier_end > later_start)
    are_both_missing = ends[gathering - 1] == 0 and ends[gathering] == 0
    if earlier_end <= later_start and not are_both_missing {
      found.push(Boundary { gatherings: gathering, pages: later_start })
    }
  }

  found.push(Boundary { gatherings: count, pages: homes.size })
  found
}

// Whether `end` is the position after the last listed page of the gatherings `from..to`, or is 0
// and they have none.
spec fn is_end_of(from: Int, to: Int, homes: [Int?], end: Int) -> Bool {
  0 <= end <= homes.size
    and (end == 0 or (homes[end - 1] is some(last) and from <= last < to))
    and every at in end..homes.size { not (homes[at] is some(home) and from <= home < to) }
}

// For each gathering, the position after its last listed page, or 0 if it's wholly missing.
fn listed_ends(homes: [Int?], count: Int) -> List<Int> {
  claim result.size == count
  claim every gathering, end in result { is_end_of(gathering, gathering + 1, homes, end) }

  var ends = List.filled(count, 0)
  for at, home in homes {
    if home is some(gathering) { ends[gathering] = at + 1 }
  }

  ends
}

// The position of the next page of this gathering or a later one, or else the end of the list.
fn next_from(gathering: Int, homes: [Int?], start: Int) -> Int {
  proved require 0 <= start <= homes.size
  claim start <= result <= homes.size
  claim result == homes.size or (homes[result] is some(home) and home >= gathering)
  claim every at in start..result { not (homes[at] is some(home) and home >= gathering) }

  for at in start..homes.size {
    if homes[at] is some(home) and home >= gathering { return at }
  }

  homes.size
}
