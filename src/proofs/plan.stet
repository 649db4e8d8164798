// Why a plan's sheets have each of its gatherings' pages once.
part of plan

proof fn chunk_is_sheet(shape: Shape, layout: [Leaf], sheet: Int, laid: [Leaf]) {
  spec size = shape.extent.columns * shape.extent.rows

  require shape.is_in_range(),
    is_in_slots(shape, layout),
    0 <= sheet,
    sheet * size + size <= layout.size
  require laid == layout[sheet * size..sheet * size + size]

  claim every at, leaf in laid {
    leaf.sheet == sheet
      and shape.extent.has(leaf.column, leaf.row)
      and leaf.row * shape.extent.columns + leaf.column == at
  }

  claim every leaf in laid { layout.has(leaf) }
  claim every at, leaf in layout {
    if leaf.sheet == sheet { laid.has(leaf) }
  } by {
    prove laid[at - sheet * size] == leaf
  }
}

proof fn each_page_is_printed(plan: Plan, gathering: Int, number: Int) {
  require 0 <= gathering < plan.shape.gatherings
  require plan.shape.start_of(gathering) <= number < plan.shape.start_of(gathering + 1)
  claim any leaf: Leaf { plan.prints(gathering, leaf) and leaf.has_page(number) }

  first = plan.shape.start_of(gathering)
  if plan.layout.first_where(it => it.has_page(number - first)) is some(laid) {
    leaf = Leaf {
      ..laid,
      sheet: gathering * plan.shape.sheets + laid.sheet,
      front_page: first + laid.front_page,
      back_page: first + laid.back_page,
    }

    prove plan.prints(gathering, leaf) and leaf.has_page(number)
  }
}

// The leaves of the gatherings `from..to`, in any order, have each of their pages once.
pub proof fn printed_leaves_have_pages(plan: Plan, from: Int, to: Int, leaves: [Leaf]) {
  require 0 <= from <= to <= plan.shape.gatherings
  require every leaf: Leaf {
    leaves.count_of(leaf) == Int(plan.prints_among(from, to, leaf))
  }

  claim have_pages(leaves, plan.shape.start_of(from), plan.shape.start_of(to))

  (start, end) = (plan.shape.start_of(from), plan.shape.start_of(to))

  prove every number in start..end { have_page(leaves, number) } by {
    gathering = (number - plan.shape.first_page) / (2 * plan.shape.slot_count())
    each_page_is_printed(plan, gathering, number)
  }

  prove every later in 0..leaves.size {
    every earlier in 0..later { not leaves[earlier].shares_page(leaves[later]) }
  } by {
    // Two printed leaves that share a page are the same leaf, and none is there twice.
    if leaves[earlier] == leaves[later] { counting.repeat_is_counted(leaves, earlier, later) }
    prove every one in from..to {
      every other in from..to {
        if plan.prints(one, leaves[earlier])
            and plan.prints(other, leaves[later])
            and leaves[earlier].shares_page(leaves[later]) {
          leaves[earlier] == leaves[later]
        }
      }
    }
  }
}
