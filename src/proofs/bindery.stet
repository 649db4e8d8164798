// Where each gathering's leaves are to be found in the bound book.
part of bindery

pub proof fn gathering_has_size(plan: Plan, gathering: Int, held: Bundle) {
  require 0 <= gathering < plan.shape.gatherings, is_gathering(plan, gathering, held)
  claim held.front.size + held.back.size == plan.shape.slot_count()

  leaves = as_printed(held.front) + as_printed(held.back)
  printed_leaves_have_pages(plan, gathering, gathering + 1, leaves)
  paper.two_pages_to_a_leaf(
    leaves,
    plan.shape.start_of(gathering),
    plan.shape.start_of(gathering + 1),
  )
}

// Whether each placing is of one of the parts, and each part has this many leaves.
pub spec fn are_of_size(parts: [Bundle], order: [Placing], size: Int) -> Bool {
  (every part in parts { part.front.size + part.back.size == size })
    and every placing in order { 0 <= placing.index < parts.size }
}

pub proof fn stack_has_size(parts: [Bundle], order: [Placing], size: Int) {
  require are_of_size(parts, order, size)
  claim stacked(parts, order).leaves().size == order.size * size

  if order.size > 0 { stack_has_size(parts, order[..order.size - 1], size) }
}

// Whether nothing from this placing on goes inside an earlier one.
pub spec fn is_break(order: [Placing], at: Int) -> Bool {
  at == order.size or (order.get(at) is some(placing) and placing.position is :after)
}

proof fn leaves_stay_before_break(parts: [Bundle], order: [Placing], at: Int) {
  require is_break(order, at)

  spec earlier = stacked(parts, order[..at]).leaves()
  claim earlier.is_prefix_of(stacked(parts, order).leaves())
  claim at == order.size or earlier.is_prefix_of(stacked(parts, order).front)

  if at + 1 < order.size { leaves_stay_before_break(parts, order[..order.size - 1], at) }
}

// Whether these leaves are in the book, starting at this position.
pub spec fn has_run(book: [BoundLeaf], start: Int, run: [BoundLeaf]) -> Bool {
  0 <= start and start + run.size <= book.size and book[start..start + run.size] == run
}

pub proof fn lone_part_is_in_place(parts: [Bundle], order: [Placing], size: Int, at: Int) {
  require are_of_size(parts, order, size), 0 <= at < order.size
  require is_break(order, at), is_break(order, at + 1)

  spec part = parts[order[at].index]
  claim has_run(stacked(parts, order).leaves(), at * size, part.front + part.back)

  stack_has_size(parts, order[..at], size)
  leaves_stay_before_break(parts, order, at + 1)
}

pub proof fn tucked_parts_are_in_place(parts: [Bundle], order: [Placing], size: Int, at: Int) {
  require are_of_size(parts, order, size), 0 <= at < order.size - 1
  require is_break(order, at), order[at + 1].position is :inside, is_break(order, at + 2)

  spec host = parts[order[at].index]
  spec guest = parts[order[at + 1].index]
  spec both = host.front + (guest.front + guest.back) + host.back
  claim has_run(stacked(parts, order).leaves(), at * size, both)

  stack_has_size(parts, order[..at], size)
  leaves_stay_before_break(parts, order, at + 2)
}

proof fn gatherings_share_no_piece(plan: Plan, book: Bundle, done: [Int], part: Bundle, next: Int) {
  require every bound in book.front + book.back {
    any gathering in done { plan.prints(gathering, bound.leaf) }
  }

  require not done.has(next),
    every bound in part.front + part.back { plan.prints(next, bound.leaf) }
  claim book.shares_no_piece(part)
}
