// Lists the mistakes that the search tries.
part of mistake

// The mistakes that disturb the first and the last of these gatherings, and none outside them.
pub fn suspects(plan: Plan, span: Span) -> List<Mistake> {
  require 0 <= span.first <= span.last < plan.shape.gatherings
  claim has_no_repeats(result)
  claim every mistake: Mistake {
    result.has(mistake)
      == (mistake.is_known(plan)
        and mistake.span() == span
        and not mistake.upends_sound_piece(plan))
  }

  Span { first, last } = span
  if first == last {
    known = slips(plan)
    return known.map(slip => Mistake.within(first, slip))
      + upendings(plan, first, known).filter(mistake => not mistake.upends_sound_piece(plan))
  }

  shuffles(first, last).map(shuffle => Mistake.misgathered(shuffle))
    + [:tucked(last, first), :tucked(first, last)]
    + strayings(plan, span)
}

// Whether a piece that it puts the other way up still read as intended after the slip. Such a piece
// is merely upside down, so the search leaves this mistake out.
pub fn Mistake.upends_sound_piece(self, plan: Plan) -> Bool {
  claim result
    == (self is :upended(index, made, turned) and any at in turned.indexes() {
      Mistake.within(index, made).job(plan).gatherings[index].section(plan, index, at).pages()
        == Job.intended(plan).gatherings[index].section(plan, index, at).pages()
    })

  :upended(gathering, slip, sections) = self else return false
  (intended, slipped) = (Job.intended(plan), Mistake.within(gathering, slip).job(plan))
  sections.indexes().any(at => {
    slipped.gatherings[gathering].section(plan, gathering, at).pages()
      == intended.gatherings[gathering].section(plan, gathering, at).pages()
  })
}

// Each strip of either gathering in the other, if they're neighbours.
fn strayings(plan: Plan, span: Span) -> List<Mistake> {
  proved require 0 <= span.first < span.last < plan.shape.gatherings
  claim has_no_repeats(result)
  claim every mistake: Mistake {
    result.has(mistake)
      == (mistake is :strayed(_) and mistake.is_known(plan) and mistake.span() == span)
  }

  Span { first, last } = span
  var found = List<Mistake>()
  if last != first + 1 { return found }

  for at, section in plan.shape.sections() {
    invariant every mistake: Mistake {
      found.has(mistake)
        == (mistake is :strayed(stray)
          and stray.section < at
          and mistake.is_known(plan)
          and mistake.span() == span)
    }

    if section.piece is :strip {
      found.push(:strayed(Stray { home: first, section: at, host: last }))
      found.push(:strayed(Stray { home: last, section: at, host: first }))
    }
  }

  found
}

// Each of these slips, with each choice of the sections that it may have spoiled.
fn upendings(plan: Plan, gathering: Int, known: [Slip]) -> List<Mistake> {
  proved require has_no_repeats(known), every slip in known { slip.is_known(plan) }
  claim has_no_repeats(result)
  claim every mistake: Mistake {
    result.has(mistake) == mistake.upends_after(plan.shape, gathering, known)
  }

  var found = List<Mistake>()
  for at, slip in known {
    invariant every mistake: Mistake {
      found.has(mistake) == mistake.upends_after(plan.shape, gathering, known[..at])
    }

    found.append(
      slip.at_risk(plan.shape).map(sections => Mistake.upended(gathering, slip, sections))
    )
  }

  found
}

spec fn Mistake.upends_after(self, shape: Shape, gathering: Int, known: [Slip]) -> Bool {
  self is :upended(at, slip, sections)
    and at == gathering
    and known.has(slip)
    and slip.may_spoil(shape, sections)
}

fn Slip.at_risk(self, shape: Shape) -> List<Sections> {
  proved require shape.is_in_range()
  proved require if self is :sheet_turned(at, _) | :wrong_cut(at) { 0 <= at < shape.sheets }
  claim every sections: Sections { result.has(sections) == @may_spoil(shape, sections) }

  match self {
    :fold_reversed(at, _) | :wrong_flap(at, _) | :folds_swapped(at, _) | :piece_turned(at, _) => [
      :one(at),
    ]
    :sheet_turned(at, _) | :wrong_cut(at) => {
      main = shape.index_of(at, :main)
      if shape.strip is none { return [:one(main)] }
      strip = shape.index_of(at, :strip)
      [:one(main), :one(strip), :both(main, strip)]
    }
    else => []
  }
}

// The shuffles that name just these two places.
fn shuffles(first: Int, last: Int) -> List<Shuffle> {
  proved require 0 <= first < last
  claim has_no_repeats(result)
  claim every shuffle: Shuffle {
    result.has(shuffle)
      == (shuffle.is_known(last + 1) and shuffle.lower() == first and shuffle.higher() == last)
  }

  // For neighbours, all three are the same.
  if last == first + 1 { return [:swapped(first, last)] }
  [:swapped(first, last), :moved(first, last), :moved(last, first)]
}

fn slips(plan: Plan) -> List<Slip> {
  claim has_no_repeats(result)
  claim every slip: Slip { result.has(slip) == slip.is_known(plan) }

  folding_slips(plan)
    + laying_slips(plan)
    + nesting_slips(plan.shape.sections().size)
    + [:upside_down]
}

fn folding_slips(plan: Plan) -> List<Slip> {
  claim has_no_repeats(result)
  claim every slip: Slip { result.has(slip) == slip.is_in_folding(plan) }

  var found = List<Slip>()
  for index, section in plan.shape.sections() {
    invariant every slip: Slip {
      found.has(slip) == (slip.is_in_folding(plan) and slip.outermost_section() < index)
    }

    found.append(folding_slips_of(plan, index, section.piece))
  }

  found
}

fn folding_slips_of(plan: Plan, section: Int, piece: Piece) -> List<Slip> {
  proved require 0 <= section < plan.shape.section_count()
  proved require piece == plan.shape.section(section).piece
  claim has_no_repeats(result)
  claim every slip: Slip {
    result.has(slip) == (slip.is_in_folding(plan) and slip.outermost_section() == section)
  }

  count = plan.folds(piece).size
  var found = List<Slip>()
  for fold in 0..count {
    invariant every slip: Slip {
      found.has(slip)
        == (slip is :fold_reversed(folded, at) and folded == section and 0 <= at < fold)
    }

    found.push(:fold_reversed(section, fold))
  }

  spec reversals = found
  for fold in 0..count {
    invariant every slip: Slip {
      found.has(slip)
        == (reversals.has(slip)
          or (slip is :wrong_flap(folded, at) and folded == section and 0 <= at < fold))
    }

    found.push(:wrong_flap(section, fold))
  }

  spec unswapped = found
  for fold in 0..count - 1 {
    invariant every slip: Slip {
      found.has(slip) == match slip {
        :folds_swapped(folded, at) => folded == section and at < fold and slip.is_in_folding(plan)
        else => unswapped.has(slip)
      }
    }

    if can_swap_folds(plan, piece, fold) { found.push(:folds_swapped(section, fold)) }
  }

  found
}

// The search lists slips in folding and nesting by this.
spec fn Slip.outermost_section(self) -> Int {
  match self {
    :fold_reversed(section, _) | :wrong_flap(section, _) | :folds_swapped(section, _) => section
    :section_upside_down(section) | :left_in_front(section) | :left_behind(section) => section
    :misnested(shuffle) => shuffle.lower()
    else => 0
  }
}

fn can_swap_folds(plan: Plan, piece: Piece, fold: Int) -> Bool {
  claim result == are_swappable(plan, piece, fold)

  var swapped = copy plan.folds(piece)
  swapped.swap(fold, fold + 1)
  swapped[fold] != swapped[fold + 1]
    and extent_after(plan.shape.extent_of(piece), swapped) is not none
}

fn laying_slips(plan: Plan) -> List<Slip> {
  claim has_no_repeats(result)
  claim every slip: Slip { result.has(slip) == slip.is_in_laying(plan.shape) }

  var found = List<Slip>()
  for sheet in 0..plan.shape.sheets {
    invariant has_no_repeats(found)
    invariant every slip: Slip {
      found.has(slip) == (slip is :sheet_turned(turned, _) and 0 <= turned < sheet)
    }

    found.append(Turn.all.map(turn => Slip.sheet_turned(sheet, turn)))
  }

  if plan.shape.strip is none { return found }
  spec turnings = found
  for sheet in 0..plan.shape.sheets {
    invariant every slip: Slip {
      found.has(slip) == (turnings.has(slip) or (slip is :wrong_cut(cut) and 0 <= cut < sheet))
    }

    found.push(:wrong_cut(sheet))
  }

  for section in 0..plan.shape.sections().size {
    invariant every slip: Slip {
      found.has(slip)
        == (slip.is_in_laying(plan.shape)
          and not (slip is :piece_turned(later, _) and later >= section))
    }

    found.append(Turn.all.map(turn => Slip.piece_turned(section, turn)))
  }

  found
}

fn nesting_slips(section_count: Int) -> List<Slip> {
  claim has_no_repeats(result)
  claim every slip: Slip { result.has(slip) == slip.is_in_nesting(section_count) }

  var found = List<Slip>()
  if section_count < 2 { return found }

  for section in 0..section_count {
    invariant every slip: Slip {
      found.has(slip)
        == (slip.is_in_nesting(section_count)
          and slip is not :not_nested | :inside_out
          and slip.outermost_section() < section)
    }

    found.push(:section_upside_down(section))
    spec earlier = found
    for inner in section + 1..section_count {
      invariant has_no_repeats(found)
      invariant every slip: Slip {
        found.has(slip)
          == (earlier.has(slip)
            or (slip is :misnested(how) and how.is_known(inner) and how.lower() == section))
      }

      found.append(shuffles(section, inner).map(shuffle => Slip.misnested(shuffle)))
    }

    // Of two sections, it's the inner one that's said to be left out.
    if section > 0 or section_count > 2 {
      found.extend([:left_in_front(section), :left_behind(section)])
    }
  }

  if section_count > 2 { found.push(:not_nested) }
  found.push(:inside_out)
  found
}
