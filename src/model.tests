// A slow, plain bindery for other modules' tests. It moves piles of leaves about, and each leaf
// remembers what it's attached to. It takes the printed sheets and the intended folds from the
// plan, and must share no other code with the program.
import ./bindery { Stray }
import ./bundle { Margin }
import ./mistake { Mistake, Shuffle, Slip }
import ./pages { Head, Item, Page }
import ./paper { Edge, Fold, Strip, Turn }
import ./plan { Plan }
import ./shape { Span }

// Directions are quarter turns clockwise from the top. A leaf is known by its lower page number.
data Slab { upper: Int, lower: Int, head: Int, attached: List<Int?> }
type Pile = List<Slab>
type Rows = List<List<Pile>>

table direction(edge: Edge) -> Int {
  :top    => 0
  :right  => 1
  :bottom => 2
  :left   => 3
}

fn printed_sheet(plan: Plan, gathering: Int, sheet: Int) -> Rows {
  leaves = plan.sheet(gathering, sheet).leaves.map(it => it.leaf)
  names = Map.of(leaves, it => ((it.column, it.row), min(it.front_page, it.back_page)))
  var rows: Rows = List.filled(plan.shape.extent.rows, List.filled(plan.shape.extent.columns, []))
  for leaf in leaves {
    var attached = List<Int?>()
    for (right, down) in [(0, -1), (1, 0), (0, 1), (-1, 0)] {
      attached.push(names.get((leaf.column + right, leaf.row + down)))
    }

    slab = Slab {
      upper: leaf.front_page,
      lower: leaf.back_page,
      head: direction(leaf.head),
      attached,
    }

    rows[leaf.row][leaf.column].push(slab)
  }

  rows
}

// The pages on the side of this sheet that has its lowest.
pub fn outer_forme(plan: Plan, gathering: Int, sheet: Int) -> List<Int> {
  slabs = printed_sheet(plan, gathering, sheet).flat_map(row => row.flat_map(pile => pile))
  min(slabs.map(it => it.upper).sorted(), slabs.map(it => it.lower).sorted())
}

fn rotated(take rows: Rows, quarters: Int) -> Rows {
  if quarters % 4 == 0 { return rows }
  once = List.filled_by(rows[0].size, column => rows.reversed().map(row => row[column].map(it => {
    Slab { ..it, head: (it.head + 1) % 4, attached: [3, 0, 1, 2].map(from => it.attached[from]) }
  })))

  rotated(once, quarters - 1)
}

// Turned over from top to bottom.
fn flipped_pile(pile: Pile) -> Pile {
  pile.reversed().map(it => Slab {
    upper: it.lower,
    lower: it.upper,
    head: (6 - it.head) % 4,
    attached: [2, 1, 0, 3].map(from => it.attached[from]),
  })
}

fn flipped(rows: Rows) -> Rows {
  rows.reversed().map(row => row.map(pile => flipped_pile(pile)))
}

fn turned(rows: Rows, turn: Turn) -> Rows {
  match turn {
    :over_head_to_foot => flipped(rows)
    :over_sideways => rotated(flipped(rows), 2)
    :end_for_end => rotated(rows, 2)
  }
}

// The rest of the sheet, and then the strip.
fn cut(rows: Rows, side: Int, width: Int) -> List<Rows> {
  var strip = rotated(rows, 4 - side)
  var rest = strip.split_off(width)
  for edit pile in strip[width - 1] { pile[0].attached[2] = none }
  for edit pile in rest[0] { pile[0].attached[0] = none }
  [rotated(rest, side), rotated(strip, side)]
}

data Crease { side: Int, width: Int, is_over: Bool }

// What lies above the new crease, and what lies below it.
fn halves(rows: Rows, crease: Crease) -> (Rows, Rows) {
  var flap = rotated(rows, 4 - crease.side)
  rest = flap.split_off(crease.width)
  flap = flipped(flap)
  flap.grow_to(rest.size, List.filled(rest[0].size, []))
  (above, below) = if crease.is_over { (flap, rest) } else { (rest, flap) }
  (rotated(above, crease.side), rotated(below, crease.side))
}

// Folded paper with its spine on the left. It opens after `middle` leaves.
data Quire { pile: Pile, middle: Int }

fn Quire.upside_down(self) -> Quire {
  Quire { pile: flipped_pile(@pile), middle: @pile.size - @middle }
}

// What was its middle opening is now its outside.
fn Quire.bent_back(self) -> Quire {
  Quire { pile: @pile[@middle..] + @pile[..@middle], middle: @pile.size - @middle }
}

fn folded(take flat: Rows, creases: [Crease]) -> Quire {
  var rows = flat, middle = 0
  for crease in creases {
    (above, below) = halves(rows, crease)
    middle = above[0][0].size
    rows = List.filled_by(above.size, row => {
      List.filled_by(above[row].size, column => above[row][column] + below[row][column])
    })
  }

  pile = rotated(rows, 7 - creases[creases.size - 1].side)[0][0]
  (up, down) = (pile.count(it => it.head == 0), pile.count(it => it.head == 2))
  is_upright = if up == down { pile[0].upper < pile[pile.size - 1].lower } else { up > down }
  quire = Quire { pile, middle }
  if is_upright { quire } else { quire.upside_down() }
}

fn nested(quires: [Quire]) -> Quire {
  Quire { pile, middle } = quires[0]
  if quires.size == 1 { return quires[0] }
  inner = nested(quires[1..])
  Quire { pile: pile[..middle] + inner.pile + pile[middle..], middle: middle + inner.middle }
}

// Nothing is ever tucked into these, so they have no middle to speak of.
fn stacked(quires: [Quire]) -> Quire { Quire { pile: quires.flat_map(it => it.pile), middle: 0 } }

fn shuffle(edit quires: List<Quire>, how: Shuffle) {
  match how {
    :swapped(first, second) => quires.swap(first, second)
    :moved(from, to) if from < to => for at in from..to { quires.swap(at, at + 1) }
    :moved(from, to) => for at in reverse to..from { quires.swap(at, at + 1) }
  }
}

fn flat_pieces(plan: Plan, gathering: Int, slip: Slip?) -> List<Rows> {
  var pieces = List<Rows>()
  for sheet in 0..plan.shape.sheets {
    var rows = printed_sheet(plan, gathering, sheet)
    if slip is some(:sheet_turned(which, turn)) and which == sheet { rows = turned(rows, turn) }
    if plan.shape.strip is some(Strip { edge, width }) {
      side = direction(edge) + if slip == :wrong_cut(sheet) { 2 } else { 0 }
      pieces.append(cut(rows, side % 4, width))
    } else {
      pieces.push(rows)
    }
  }

  if slip is some(:piece_turned(section, turn)) { pieces[section] = turned(pieces[section], turn) }
  pieces
}

fn creases_of(plan: Plan, section: Int, slip: Slip?) -> List<Crease> {
  is_strip = plan.shape.strip is not none and section % 2 == 1
  var creases = List<Crease>()
  for at, Fold { flap, sense } in plan.folds(if is_strip { :strip } else { :main }) {
    side = direction(flap.edge) + if slip == :wrong_flap(section, at) { 2 } else { 0 }
    is_over = (sense is :over) != (slip == :fold_reversed(section, at))
    creases.push(Crease { side: side % 4, width: flap.width, is_over })
    if slip == :folds_swapped(section, at - 1) { creases.swap(at - 1, at) }
  }

  creases
}

fn folded_pieces(plan: Plan, gathering: Int, slip: Slip?) -> List<Quire> {
  var quires = List<Quire>()
  for section, flat in flat_pieces(plan, gathering, slip) {
    quire = folded(flat, creases_of(plan, section, slip))
    quires.push(if slip == :section_upside_down(section) { quire.upside_down() } else { quire })
  }

  quires
}

fn gathered(plan: Plan, gathering: Int, slip: Slip?, upended: [Int] = []) -> Quire {
  var quires = folded_pieces(plan, gathering, slip)
  for section in upended { quires[section] = quires[section].upside_down() }
  if slip is some(:misnested(how)) { shuffle(edit quires, how) }
  match slip {
    some(:left_in_front(at)) => stacked([quires[at], nested(quires[..at] + quires[at + 1..])])
    some(:left_behind(at)) => stacked([nested(quires[..at] + quires[at + 1..]), quires[at]])
    some(:not_nested) => stacked(quires)
    some(:inside_out) => nested(quires.reversed().map(it => it.bent_back()))
    some(:upside_down) => nested(quires).upside_down()
    else => nested(quires)
  }
}

pub type ModelBook { pile: Pile }

pub fn ModelBook.new(plan: Plan, mistake: Mistake?) -> ModelBook {
  var quires = List.filled_by(plan.shape.gatherings, at => gathered(plan, at, none))
  match mistake {
    some(:within(at, slip)) => quires[at] = gathered(plan, at, slip)
    some(:upended(at, slip, :one(section))) => quires[at] = gathered(plan, at, slip, [section])
    some(:upended(at, slip, :both(main, strip))) =>
      quires[at] = gathered(plan, at, slip, [main, strip])
    some(:misgathered(how)) => shuffle(edit quires, how)
    some(:tucked(guest, host)) => {
      quires[host] = nested([quires[host], quires[guest]])
      quires.remove(guest)
    }
    some(:strayed(Stray { home, section, host })) => {
      pieces = folded_pieces(plan, home, none)
      quires[home] = nested(pieces[..section] + pieces[section + 1..])
      quires[host] = nested(folded_pieces(plan, host, none) + [pieces[section]])
    }
    none => {}
  }

  ModelBook { pile: stacked(quires).pile }
}

pub fn ModelBook.pages(self) -> List<Page> {
  heads = [Head.up, :to_fore_edge, :down, :to_spine]
  @pile.flat_map(it => [it.upper, it.lower].map(number => Page { number, head: heads[it.head] }))
}

// For each leaf, the position of the leaf that it's attached to at this margin.
pub fn ModelBook.joins(self, margin: Margin) -> List<Int?> {
  side = match margin {
    :head => 0
    :fore_edge => 1
    :foot => 2
    :spine => 3
  }

  @pile.map(it => {
    position: Int =
      try @pile.find_where(other => it.attached[side] == min(other.upper, other.lower))
    position
  })
}

fn can_make(flat: Rows, creases: [Crease]) -> Bool {
  var across = [flat.size, flat[0].size]
  for crease in creases {
    if 2 * crease.width > across[crease.side % 2] { return false }
    across[crease.side % 2] -= crease.width
  }

  true
}

fn every_slip(plan: Plan) -> List<Slip> {
  var slips: List<Slip> = [:upside_down, :not_nested, :inside_out]
  for sheet in 0..plan.shape.sheets {
    slips.push(:wrong_cut(sheet))
    for turn in Turn.all { slips.push(:sheet_turned(sheet, turn)) }
  }

  pieces = flat_pieces(plan, 0, none)
  for section, flat in pieces {
    slips.push(:section_upside_down(section))
    for turn in Turn.all { slips.push(:piece_turned(section, turn)) }
    for fold in 0..creases_of(plan, section, none).size {
      slips.extend([:fold_reversed(section, fold), :wrong_flap(section, fold)])
      early = Slip.folds_swapped(section, fold - 1)
      if fold > 0 and can_make(flat, creases_of(plan, section, early)) { slips.push(early) }
    }

    if pieces.size > 1 {
      slips.extend([:left_in_front(section), :left_behind(section)])
    }

    for other in 0..pieces.size {
      slips.push(:misnested(:moved(section, other)))
      if other > section { slips.push(:misnested(:swapped(section, other))) }
    }
  }

  slips
}

fn Quire.reading(self) -> List<(Int, Int, Int)> { @pile.map(it => (it.upper, it.lower, it.head)) }

// The pieces that come out of the folding reading otherwise than intended.
fn spoiled(plan: Plan, slip: Slip, intended: [Quire]) -> List<Int> {
  if slip is :section_upside_down(_) { return [] }
  made = folded_pieces(plan, 0, slip)
  List.filled_by(made.size, at => at).filter(at => made[at].reading() != intended[at].reading())
}

// Each mistake that README.md lists, anywhere in the book. Unlike the search, this keeps those that
// change nothing, and those that are another mistake by a second name.
pub fn every_mistake(plan: Plan) -> List<Mistake> {
  var mistakes = List<Mistake>()
  intended = folded_pieces(plan, 0, none)
  for slip in every_slip(plan) {
    sections = spoiled(plan, slip, intended)
    for at in 0..plan.shape.gatherings {
      mistakes.push(:within(at, slip))
      for section in sections { mistakes.push(:upended(at, slip, :one(section))) }
      if sections is [main, strip] { mistakes.push(:upended(at, slip, :both(main, strip))) }
    }
  }

  for one in 0..plan.shape.gatherings {
    for other in 0..plan.shape.gatherings {
      if other != one {
        mistakes.extend([:misgathered(:moved(one, other)), :tucked(one, other)])
      }

      if other > one { mistakes.push(:misgathered(:swapped(one, other))) }
      if plan.shape.strip is none or (one - other).abs() != 1 { continue }
      for sheet in 0..plan.shape.sheets {
        mistakes.push(:strayed(Stray { home: one, section: 2 * sheet + 1, host: other }))
      }
    }
  }

  mistakes
}

// Some gatherings, and the listed pages that are judged with them.
pub data ModelStretch { span: Span, seen: List<Page> = [] }

// Its share of a list that has this many items for each of the book's gatherings.
pub fn ModelStretch.share_of<T: Copy>(self, items: [T], size: Int) -> List<T> {
  copy items[@span.first * size..(@span.last + 1) * size]
}

fn home_of(plan: Plan, page: Page) -> Int? {
  size = 2 * plan.shape.sheets * plan.shape.extent.columns * plan.shape.extent.rows
  for at in 0..plan.shape.gatherings {
    if at * size <= page.number - plan.shape.first_page < (at + 1) * size { return at }
  }

  none
}

pub fn stretches(plan: Plan, seen: [Page]) -> List<ModelStretch> {
  in_order = List.filled_by(seen.size, at => Page { number: plan.shape.first_page + at })
  if seen == ModelBook.new(plan, none).pages() and seen != in_order {
    return [
      ModelStretch { span: Span { first: 0, last: plan.shape.gatherings - 1 }, seen: copy seen },
    ]
  }

  homes = seen.filter_map(page => home_of(plan, page))
  var found: List<ModelStretch> = [ModelStretch { span: Span { first: 0, last: 0 } }]
  for next in 1..plan.shape.gatherings {
    if homes.map(home => home >= next).is_sorted() and (homes.has(next - 1) or homes.has(next)) {
      found.push(ModelStretch { span: Span { first: next, last: next } })
    }

    found[found.size - 1].span.last = next
  }

  var current = 0
  for page in seen {
    if home_of(plan, page) is some(home) { current = found.count(it => it.span.last < home) }
    found[current].seen.push(page)
  }

  found
}

// A list as it would be typed in full, or else the page whose dots are unclear.
pub type Reading = full(List<Page>) | unclear(Int)

// A set of dots, and the book's pages that are typed on each side of it.
data ModelDots { at: Int, earlier: List<Int>, later: List<Int>, taken: List<Int>? = none }

fn own_pages(plan: Plan, items: [Item]) -> List<Int> {
  items.filter_map(item => {
    :page(page) = item else return none
    if home_of(plan, page) is none { none } else { page.number }
  })
}

pub fn reading(plan: Plan, items: [Item]) -> Reading {
  printed = ModelBook.new(plan, none).pages().map(page => page.number).sorted()
  (start, end) = (printed[0] - 1, printed[printed.size - 1] + 1)
  var sets = List<ModelDots>()
  for at, item in items {
    (earlier, later) = (own_pages(plan, items[..at]), own_pages(plan, items[at..]))
    if item is :dots and sets.all(it => it.earlier != earlier) {
      sets.push(ModelDots { at, earlier, later })
    }
  }

  var free = printed.filter(number => not own_pages(plan, items).has(number))
  for edit dots in sets {
    (low, high) = (dots.earlier.last() else start, dots.later.first() else end)
    between = printed.filter(number => low < number < high)
    if low < high and between.all(number => free.has(number)) {
      free.retain(number => not between.has(number))
      dots.taken = between
    }
  }

  // Each typed page that a run fails to join, and the page just above the run's end on that side.
  var breaks = List<(Int, Int)>()
  for edit dots in sets {
    if dots.taken is not none { continue }
    stop = dots.later.min() else end
    var run = List<Int>()
    while free.has(stop - run.size - 1) { run.insert(0, stop - run.size - 1) }
    free.retain(number => not run.has(number))
    first = stop - run.size
    if dots.earlier.last() is some(page) and page + 1 != first { breaks.push((page, first)) }
    if dots.later.first() is some(page) and page != stop { breaks.push((page, stop)) }
    dots.taken = run
  }

  for (page, above) in breaks {
    is_inside = home_of(plan, Page { number: above - 1 }) == home_of(plan, Page { number: above })
    if is_inside or free.has(page - 1) or free.has(page + 1) { return :unclear(page) }
  }

  var full = List<Page>()
  for at, item in items {
    if item is :page(page) { full.push(page) }
    for number in sets.first_where(it => it.at == at)?.taken else [] { full.push(Page { number }) }
  }

  :full(full)
}
