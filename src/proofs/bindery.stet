// Where each gathering's leaves are to be found in the bound book.
part of bindery

proof fn gathering_has_size(plan: Plan, gathering: Int, leaves: [Leaf]) {
  require 0 <= gathering < plan.shape.gatherings
  require every leaf: Leaf { leaves.count_of(leaf) == Int(plan.prints(gathering, leaf)) }
  claim leaves.size == plan.shape.slot_count()

  printed_leaves_have_pages(plan, gathering, gathering + 1, leaves)
  paper.two_pages_to_a_leaf(
    leaves,
    plan.shape.start_of(gathering),
    plan.shape.start_of(gathering + 1),
  )
}

// A gathering that neither loses a section nor gains one has just its own leaves.
pub proof fn other_gathering_is_whole(plan: Plan, job: Job, at: Int, held: Bundle) {
  require 0 <= at < plan.shape.gatherings, job.is_sewn_as(plan, at, held)
  require job.stray?.home != at, job.stray?.host != at
  claim is_gathering(plan, at, held) and held.contents().size == plan.shape.slot_count()

  gathering_has_size(plan, at, as_printed(held.first_half) + as_printed(held.second_half))
}

pub proof fn host_has_size(plan: Plan, job: Job, host: Int, own: Bundle) {
  require job.is_thorough(plan.shape), job.stray?.host == host
  require job.gatherings[host].makes(plan, host, own)
  claim own.contents().size == plan.shape.slot_count()

  prove is_gathering(plan, host, own)

  gathering_has_size(plan, host, as_printed(own.first_half) + as_printed(own.second_half))
}

pub proof fn home_has_size(plan: Plan, job: Job, stray: Stray, rest: Bundle, lost: Bundle) {
  require job.is_thorough(plan.shape), job.stray == stray, job.is_sewn_as(plan, stray.home, rest)
  require every leaf: Leaf {
    lost.copies(leaf)
      == Int(job.gatherings[stray.home].section_with(plan, stray.home, leaf) == stray.section)
  }

  claim rest.contents().size + lost.contents().size == plan.shape.slot_count()

  leaves = as_printed(rest.first_half)
    + as_printed(rest.second_half)
    + as_printed(lost.first_half)
    + as_printed(lost.second_half)
  gathering_has_size(plan, stray.home, leaves)
}

// Whether each placing is of one of the sewn gatherings, and each of those has this many leaves.
pub spec fn are_of_size(sewn: [Bundle], order: [Placing], size: Int) -> Bool {
  (every held in sewn { held.contents().size == size })
    and every placing in order { 0 <= placing.index < sewn.size }
}

pub proof fn stack_has_size(sewn: [Bundle], order: [Placing], size: Int) {
  require are_of_size(sewn, order, size)
  claim stacked(sewn, order).leaves().size == order.size * size

  if order.size > 0 { stack_has_size(sewn, order[..order.size - 1], size) }
}

// Whether nothing from this placing on goes inside an earlier one.
pub spec fn is_break(order: [Placing], at: Int) -> Bool {
  at == order.size or (order.get(at) is some(placing) and placing.position is :after)
}

pub proof fn leaves_stay_before_break(sewn: [Bundle], order: [Placing], at: Int) {
  require is_break(order, at)

  spec earlier = stacked(sewn, order[..at]).leaves()
  claim earlier.is_prefix_of(stacked(sewn, order).leaves())
  claim at == order.size or earlier.is_prefix_of(stacked(sewn, order).first_half)

  if at + 1 < order.size { leaves_stay_before_break(sewn, order[..order.size - 1], at) }
}

// Whether this run is among the leaves, starting at this position.
pub spec fn has_run(leaves: [BoundLeaf], start: Int, run: [BoundLeaf]) -> Bool {
  0 <= start and start + run.size <= leaves.size and leaves[start..start + run.size] == run
}

pub proof fn lone_gathering_is_in_place(sewn: [Bundle], order: [Placing], size: Int, at: Int) {
  require are_of_size(sewn, order, size), 0 <= at < order.size
  require is_break(order, at), is_break(order, at + 1)

  spec held = sewn[order[at].index]
  claim has_run(stacked(sewn, order).leaves(), at * size, held.contents())

  stack_has_size(sewn, order[..at], size)
  leaves_stay_before_break(sewn, order, at + 1)
}

pub proof fn tucked_gatherings_are_in_place(sewn: [Bundle], order: [Placing], size: Int, at: Int) {
  require are_of_size(sewn, order, size), 0 <= at < order.size - 1
  require is_break(order, at), order[at + 1].position is :inside, is_break(order, at + 2)

  spec host = sewn[order[at].index]
  spec guest = sewn[order[at + 1].index]
  spec both = host.first_half + guest.contents() + host.second_half
  claim has_run(stacked(sewn, order).leaves(), at * size, both)

  stack_has_size(sewn, order[..at], size)
  leaves_stay_before_break(sewn, order, at + 2)
}

proof fn sheet_has_one_gathering(plan: Plan, leaf: Leaf, one: Int, other: Int) {
  require plan.prints(one, leaf)
  claim one == other or not (0 <= plan.sheet_with(other, leaf) < plan.shape.sheets)
}

// A gathering's own nesting has all that ends up in it, but for a section that strays in.
proof fn own_leaves_stay(plan: Plan, job: Job, gathering: Int, own: Bundle) {
  require job.is_thorough(plan.shape), 0 <= gathering < plan.shape.gatherings
  require job.gatherings[gathering].makes(plan, gathering, own)
  require every bound in own.contents() { plan.prints(gathering, bound.leaf) }

  spec home = if job.stray is some(stray) { stray.home } else { gathering }
  claim every bound in own.contents() { job.puts_piece_in(plan, gathering, bound) }

  claim every leaf: Leaf {
    own.copies(leaf) == Int(plan.prints(gathering, leaf) and job.puts_in(plan, gathering, leaf))
  } by {
    if plan.prints(gathering, leaf) { sheet_has_one_gathering(plan, leaf, gathering, home) }
  }
}

proof fn leaf_is_put_in_once(plan: Plan, job: Job, leaf: Leaf, one: Int) {
  claim every other: Int {
    if job.puts_in(plan, one, leaf) and job.puts_in(plan, other, leaf) { one == other }
  }
}

proof fn printed_leaf_is_put_in(plan: Plan, job: Job, leaf: Leaf) {
  require job.is_thorough(plan.shape)
  claim (any at in indexes(job.order) { job.puts_in(plan, at, leaf) })
    == plan.prints_among(0, plan.shape.gatherings, leaf)

  prove every at in 0..plan.shape.gatherings {
    if plan.prints(at, leaf) {
      any done in indexes(job.order) { job.puts_in(plan, done, leaf) }
    }
  } by {
    host = job.stray?.host else at
    prove indexes(job.order).has(at) and indexes(job.order).has(host)
  }
}

proof fn gatherings_share_no_piece(
  plan: Plan,
  job: Job,
  book: Bundle,
  done: [Int],
  held: Bundle,
  next: Int,
) {
  require every bound in book.contents() {
    any gathering in done { job.puts_piece_in(plan, gathering, bound) }
  }

  require not done.has(next),
    every bound in held.contents() { job.puts_piece_in(plan, next, bound) }
  claim book.shares_no_piece(held)
}
