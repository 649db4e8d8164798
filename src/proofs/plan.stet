// Why a layout has a leaf in each slot, and each page once.
part of plan

// Whether this is one of the leaves of a printer's dummy.
spec fn is_blank(shape: Shape, leaf: Leaf) -> Bool {
  shape.has_slot(leaf) and leaf.front_page == 0 and leaf.back_page == 0 and leaf.head is :top
}

// The section of the dummy that has this leaf.
spec fn blank_index(shape: Shape, leaf: Leaf) -> Int {
  shape.section_number(leaf.sheet, piece_with(leaf, shape.extent, none, shape.strip))
}

spec fn is_same_slot(one: Leaf, other: Leaf) -> Bool {
  one.sheet == other.sheet and one.row == other.row and one.column == other.column
}

spec fn comes_before(one: Leaf, other: Leaf) -> Bool {
  if one.sheet != other.sheet { return one.sheet < other.sheet }
  if one.row != other.row { one.row < other.row } else { one.column < other.column }
}

spec fn slots(shape: Shape, leaves: [Leaf]) -> [Int] { leaves.map(leaf => shape.slot(leaf)) }

proof fn rows_fill_extent(extent: Extent, leaves: [Leaf]) {
  require extent.has(0, 0), leaves.size == extent.columns * extent.rows
  require every at, leaf in leaves {
    extent.has(leaf.column, leaf.row) and leaf.row * extent.columns + leaf.column == at
  }

  claim extent.is_filled_by(leaves)
  claim every leaf: Leaf { leaves.count_of(leaf) == Int(leaves.has(leaf)) }

  prove every column in 0..extent.columns {
    every row in 0..extent.rows { have_spot(leaves, column, row) }
  } by {
    leaf = leaves[row * extent.columns + column]
    prove leaf.row == row and leaf.column == column
  }
}

proof fn slots_are_in_order(shape: Shape, one: Leaf, other: Leaf) {
  require shape.has_slot(one), shape.has_slot(other)
  claim 0 <= shape.slot(one) < shape.slot_count()
  claim comes_before(one, other) == (shape.slot(one) < shape.slot(other))
  claim is_same_slot(one, other) == (shape.slot(one) == shape.slot(other))
}

proof fn dummy_fills_slots(shape: Shape, blank: [Leaf], layout: [Leaf]) {
  require shape.is_in_range(),
    every leaf: Leaf { blank.count_of(leaf) == Int(is_blank(shape, leaf)) }
  require layout.size == blank.size, every at, leaf in layout { is_same_slot(leaf, blank[at]) }
  claim every leaf in layout { shape.has_slot(leaf) }
  claim counting.has_each_once(slots(shape, layout), 0, shape.slot_count())

  prove every leaf in blank { is_blank(shape, leaf) } by { count_of_positive(blank, leaf) }
  prove every leaf in layout { 0 <= shape.slot(leaf) < shape.slot_count() } by {
    slots_are_in_order(shape, leaf, leaf)
  }

  prove every later in 0..layout.size {
    every earlier in 0..later { shape.slot(layout[earlier]) != shape.slot(layout[later]) }
  } by {
    if blank[earlier] == blank[later] { counting.repeat_is_counted(blank, earlier, later) }
    slots_are_in_order(shape, layout[earlier], layout[later])
  }

  Extent { columns, rows } = shape.extent
  prove every slot in 0..shape.slot_count() { slots(shape, layout).has(slot) } by {
    (sheet, spot) = (slot / (columns * rows), slot % (columns * rows))
    leaf = Leaf {
      sheet,
      column: spot % columns,
      row: spot / columns,
      front_page: 0,
      back_page: 0,
      head: :top,
    }

    prove is_blank(shape, leaf) and shape.slot(leaf) == slot
    prove blank.count_of(leaf) == 1
    if blank.find(leaf) is some(at) { prove slots(shape, layout)[at] == slot }
  }
}

proof fn sorting_fills_slots(shape: Shape, sorted: [Leaf], unsorted: [Leaf]) {
  require shape.is_in_range(), is_permutation(sorted, unsorted)
  require every at in 1..sorted.size { not comes_before(sorted[at], sorted[at - 1]) }
  require every leaf in unsorted { shape.has_slot(leaf) }
  require counting.has_each_once(slots(shape, unsorted), 0, shape.slot_count())
  claim is_in_slots(shape, sorted)

  (found, in_order) = (slots(shape, sorted), range_list(0, shape.slot_count()))
  counting.each_once_is_range(slots(shape, unsorted), 0, shape.slot_count())
  prove every at in 1..sorted.size { found[at - 1] <= found[at] } by {
    slots_are_in_order(shape, sorted[at], sorted[at - 1])
  }

  permutation_sorted(found, in_order, (one, other) => one < other)
}

proof fn reordering_keeps_pages(after: [Leaf], before: [Leaf]) {
  require is_permutation(after, before), have_pages(before, 0, 2 * before.size)
  claim have_pages(after, 0, 2 * after.size)
}

proof fn chunk_is_sheet(shape: Shape, layout: [Leaf], sheet: Int, laid: [Leaf]) {
  spec size = shape.extent.columns * shape.extent.rows

  require shape.is_in_range(),
    is_in_slots(shape, layout),
    0 <= sheet,
    sheet * size + size <= layout.size
  require laid == layout[sheet * size..sheet * size + size]

  claim every at, leaf in laid {
    leaf.sheet == sheet
      and shape.extent.has(leaf.column, leaf.row)
      and leaf.row * shape.extent.columns + leaf.column == at
  }

  claim every leaf in laid { layout.has(leaf) }
  claim every at, leaf in layout {
    if leaf.sheet == sheet { laid.has(leaf) }
  } by {
    prove laid[at - sheet * size] == leaf
  }
}

proof fn each_page_is_printed(plan: Plan, gathering: Int, number: Int) {
  require 0 <= gathering < plan.shape.gatherings
  require plan.shape.start_of(gathering) <= number < plan.shape.start_of(gathering + 1)
  claim any leaf: Leaf { plan.prints(gathering, leaf) and leaf.has_page(number) }

  first = plan.shape.start_of(gathering)
  if plan.layout.first_where(it => it.has_page(number - first)) is some(laid) {
    leaf = Leaf {
      ..laid,
      sheet: gathering * plan.shape.sheets + laid.sheet,
      front_page: first + laid.front_page,
      back_page: first + laid.back_page,
    }

    prove plan.prints(gathering, leaf) and leaf.has_page(number)
  }
}

// The leaves of the gatherings `from..to`, in any order, have each of their pages once.
pub proof fn printed_leaves_have_pages(plan: Plan, from: Int, to: Int, leaves: [Leaf]) {
  require 0 <= from <= to <= plan.shape.gatherings
  require every leaf: Leaf {
    leaves.count_of(leaf) == Int(plan.prints_among(from, to, leaf))
  }

  claim have_pages(leaves, plan.shape.start_of(from), plan.shape.start_of(to))

  (start, end) = (plan.shape.start_of(from), plan.shape.start_of(to))

  prove every number in start..end { have_page(leaves, number) } by {
    gathering = (number - plan.shape.first_page) / (2 * plan.shape.slot_count())
    each_page_is_printed(plan, gathering, number)
  }

  prove every later in 0..leaves.size {
    every earlier in 0..later { not leaves[earlier].shares_page(leaves[later]) }
  } by {
    if leaves[earlier] == leaves[later] { counting.repeat_is_counted(leaves, earlier, later) }
    prove every one in from..to {
      every other in from..to {
        if plan.prints(one, leaves[earlier])
            and plan.prints(other, leaves[later])
            and leaves[earlier].shares_page(leaves[later]) {
          leaves[earlier] == leaves[later]
        }
      }
    }
  }
}
