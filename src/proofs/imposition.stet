// Why a layout has a leaf in each slot, and each page once.
part of imposition

// Whether this is one of the leaves of a printer's dummy.
spec fn is_blank(shape: Shape, leaf: Leaf) -> Bool {
  shape.has_slot(leaf) and leaf.front_page == 0 and leaf.back_page == 0 and leaf.head is :top
}

// The section of the dummy that has this leaf.
spec fn blank_index(shape: Shape, leaf: Leaf) -> Int {
  shape.section_number(leaf.sheet, piece_with(leaf, shape.extent, none, shape.strip))
}

spec fn is_same_slot(one: Leaf, other: Leaf) -> Bool {
  one.sheet == other.sheet and one.row == other.row and one.column == other.column
}

spec fn comes_before(one: Leaf, other: Leaf) -> Bool {
  if one.sheet != other.sheet { return one.sheet < other.sheet }
  if one.row != other.row { one.row < other.row } else { one.column < other.column }
}

spec fn slots(shape: Shape, leaves: [Leaf]) -> [Int] { leaves.map(leaf => shape.slot(leaf)) }

proof fn slots_are_in_order(shape: Shape, one: Leaf, other: Leaf) {
  require shape.has_slot(one), shape.has_slot(other)
  claim 0 <= shape.slot(one) < shape.slot_count()
  claim comes_before(one, other) == (shape.slot(one) < shape.slot(other))
  claim is_same_slot(one, other) == (shape.slot(one) == shape.slot(other))
}

proof fn dummy_fills_slots(shape: Shape, blank: [Leaf], layout: [Leaf]) {
  require shape.is_in_range(),
    every leaf: Leaf { blank.count_of(leaf) == Int(is_blank(shape, leaf)) }
  require layout.size == blank.size, every at, leaf in layout { is_same_slot(leaf, blank[at]) }
  claim every leaf in layout { shape.has_slot(leaf) }
  claim counting.has_each_once(slots(shape, layout), 0, shape.slot_count())

  prove every leaf in blank { is_blank(shape, leaf) } by { count_of_positive(blank, leaf) }
  prove every leaf in layout { 0 <= shape.slot(leaf) < shape.slot_count() } by {
    slots_are_in_order(shape, leaf, leaf)
  }

  prove every later in 0..layout.size {
    every earlier in 0..later { shape.slot(layout[earlier]) != shape.slot(layout[later]) }
  } by {
    if blank[earlier] == blank[later] { counting.repeat_is_counted(blank, earlier, later) }
    slots_are_in_order(shape, layout[earlier], layout[later])
  }

  Extent { columns, rows } = shape.extent
  prove every slot in 0..shape.slot_count() { slots(shape, layout).has(slot) } by {
    (sheet, spot) = (slot / (columns * rows), slot % (columns * rows))
    leaf = Leaf {
      sheet,
      column: spot % columns,
      row: spot / columns,
      front_page: 0,
      back_page: 0,
      head: :top,
    }

    prove is_blank(shape, leaf) and shape.slot(leaf) == slot
    prove blank.count_of(leaf) == 1
    if blank.find(leaf) is some(at) { prove slots(shape, layout)[at] == slot }
  }
}

proof fn sorting_fills_slots(shape: Shape, sorted: [Leaf], unsorted: [Leaf]) {
  require shape.is_in_range(), is_permutation(sorted, unsorted)
  require every at in 1..sorted.size { not comes_before(sorted[at], sorted[at - 1]) }
  require every leaf in unsorted { shape.has_slot(leaf) }
  require counting.has_each_once(slots(shape, unsorted), 0, shape.slot_count())
  claim is_in_slots(shape, sorted)

  (found, in_order) = (slots(shape, sorted), range_list(0, shape.slot_count()))
  counting.each_once_is_range(slots(shape, unsorted), 0, shape.slot_count())
  prove every at in 1..sorted.size { found[at - 1] <= found[at] } by {
    slots_are_in_order(shape, sorted[at], sorted[at - 1])
  }

  permutation_sorted(found, in_order, (one, other) => one < other)
}

proof fn reordering_keeps_pages(after: [Leaf], before: [Leaf]) {
  require is_permutation(after, before), have_pages(before, 0, 2 * before.size)
  claim have_pages(after, 0, 2 * after.size)
}
