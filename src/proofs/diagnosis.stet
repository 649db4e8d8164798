// Why the search can keep to the gatherings whose pages differ: a mistake leaves those outside its
// span as they were, and if it moves a gathering, it puts a stranger at each end of its span.
part of diagnosis

spec fn are_gatherings(plan: Plan, sewn: [Bundle]) -> Bool {
  sewn.size == plan.shape.gatherings and every at, held in sewn {
    held.has_two_halves()
      and held.contents().size == plan.shape.slot_count()
      and every bound in held.contents() { plan.prints(at, bound.leaf) }
  }
}

// Whether a leaf of another gathering is in this one's place.
spec fn has_stranger(plan: Plan, leaves: [BoundLeaf], gathering: Int) -> Bool {
  opaque
  start = gathering * plan.shape.slot_count()
  (first, end) = (plan.shape.start_of(gathering), plan.shape.start_of(gathering + 1))
  any at, bound in leaves {
    start <= at < start + plan.shape.slot_count()
      and not (first <= bound.leaf.front_page < end or first <= bound.leaf.back_page < end)
  }
}

proof fn stranger_at(plan: Plan, leaves: [BoundLeaf], gathering: Int, at: Int, home: Int) {
  spec start = gathering * plan.shape.slot_count()

  require 0 <= at < leaves.size, start <= at < start + plan.shape.slot_count()
  require home != gathering, plan.prints(home, leaves[at].leaf)

  claim has_stranger(plan, leaves, gathering)
}

proof fn misplaced_gathering_is_stranger(plan: Plan, sewn: [Bundle], order: [Placing], at: Int) {
  spec size = plan.shape.slot_count()

  require are_gatherings(plan, sewn), are_of_size(sewn, order, size), 0 <= at < order.size
  require is_break(order, at), is_break(order, at + 1), order[at].index != at

  claim has_stranger(plan, stacked(sewn, order).leaves(), at)

  (leaves, held) = (stacked(sewn, order).leaves(), sewn[order[at].index])
  bindery.lone_gathering_is_in_place(sewn, order, size, at)
  stranger_at(plan, leaves, at, at * size, order[at].index)
}

// The host and its guest each have a leaf in both of their places.
proof fn tucked_gatherings_are_strangers(plan: Plan, sewn: [Bundle], order: [Placing], at: Int) {
  spec size = plan.shape.slot_count()
  spec leaves = stacked(sewn, order).leaves()

  require are_gatherings(plan, sewn), are_of_size(sewn, order, size), 0 <= at < order.size - 1
  require is_break(order, at), order[at + 1].position is :inside, is_break(order, at + 2)
  require order[at].index != order[at + 1].index

  claim has_stranger(plan, leaves, at) and has_stranger(plan, leaves, at + 1)

  (host, guest) = (order[at].index, order[at + 1].index)
  bindery.tucked_gatherings_are_in_place(sewn, order, size, at)
  start = at * size
  if host != at {
    stranger_at(plan, leaves, at, start, host)
  } else {
    stranger_at(plan, leaves, at, start + size - 1, guest)
  }

  if guest != at + 1 {
    stranger_at(plan, leaves, at + 1, start + size, guest)
  } else {
    stranger_at(plan, leaves, at + 1, start + 2 * size - 1, host)
  }
}

spec fn is_as_intended(plan: Plan, job: Job) -> Bool {
  job.gatherings.size == plan.shape.gatherings
    and job.stray is none
    and job.order.size == plan.shape.gatherings
    and every at, placing in job.order { placing.index == at and placing.position is :after }
}

proof fn span_ends_have_strangers(
  plan: Plan,
  mistake: Mistake,
  intended: Job,
  done: Job,
  sewn: [Bundle],
) {
  require mistake.is_known(plan), mistake is :misgathered(_) | :tucked(_, _)
  require is_as_intended(plan, intended), mistake.is_only_change(intended, done)
  require are_gatherings(plan, sewn), are_of_size(sewn, done.order, plan.shape.slot_count())

  spec leaves = stacked(sewn, done.order).leaves()
  claim has_stranger(plan, leaves, mistake.span().first)
    and has_stranger(plan, leaves, mistake.span().last)

  Span { first, last } = mistake.span()
  if mistake is :tucked(guest, host) {
    tucked_gatherings_are_strangers(
      plan,
      sewn,
      done.order,
      if host < guest { host } else { host - 1 },
    )
    if last > first + 1 {
      misplaced_gathering_is_stranger(plan, sewn, done.order, guest)
    }
  } else {
    misplaced_gathering_is_stranger(plan, sewn, done.order, first)
    misplaced_gathering_is_stranger(plan, sewn, done.order, last)
  }
}

proof fn outside_span_is_untouched(
  plan: Plan,
  mistake: Mistake,
  intended: Job,
  done: Job,
  at: Int,
) {
  require mistake.is_known(plan),
    is_as_intended(plan, intended),
    mistake.is_only_change(intended, done)
  require 0 <= at < plan.shape.gatherings, not mistake.span().has(at)
  claim done.gatherings[at] == intended.gatherings[at]
  claim done.order[at].index == at and is_break(done.order, at) and is_break(done.order, at + 1)
}

// A stray section, as the `size` leaves of its host that come after the first `start`.
spec data Loan { home: Int, host: Int, start: Int, size: Int }

spec fn Loan.gain(self, gathering: Int) -> Int {
  if gathering == @host { @size } else if gathering == @home { -@size } else { 0 }
}

// How many leaves late a gathering starts.
spec fn Loan.shift(self, gathering: Int) -> Int {
  (if @host < gathering { @size } else { 0 }) - (if @home < gathering { @size } else { 0 })
}

spec fn Loan.is_held_in(self, plan: Plan, leaves: [BoundLeaf]) -> Bool {
  every at, bound in leaves {
    plan.prints(if @start <= at < @start + @size { @home } else { @host }, bound.leaf)
  }
}

spec fn Loan.has_sizes(self, sewn: [Bundle], size: Int) -> Bool {
  0 <= @home < sewn.size
    and 0 <= @host < sewn.size
    and @home != @host
    and every at, held in sewn { held.contents().size == size + @gain(at) }
}

spec fn Loan.is_among(self, plan: Plan, sewn: [Bundle]) -> Bool {
  @has_sizes(sewn, plan.shape.slot_count())
    and 0 < @start < plan.shape.slot_count()
    and 0 < @size < plan.shape.slot_count()
    and @is_held_in(plan, sewn[@host].contents())
}

spec fn is_gathered_in_order(order: [Placing]) -> Bool {
  every at, placing in order { placing.index == at and placing.position is :after }
}

proof fn loan_shifts_stack(sewn: [Bundle], order: [Placing], size: Int, loan: Loan) {
  require loan.has_sizes(sewn, size), is_gathered_in_order(order), order.size <= sewn.size
  claim stacked(sewn, order).leaves().size == order.size * size + loan.shift(order.size)

  if order.size > 0 { loan_shifts_stack(sewn, order[..order.size - 1], size, loan) }
}

proof fn loan_shifts_gathering(sewn: [Bundle], order: [Placing], size: Int, loan: Loan, at: Int) {
  require loan.has_sizes(sewn, size),
    is_gathered_in_order(order),
    order.size == sewn.size,
    0 <= at < sewn.size
  claim has_run(stacked(sewn, order).leaves(), at * size + loan.shift(at), sewn[at].contents())

  loan_shifts_stack(sewn, order[..at], size, loan)
  bindery.leaves_stay_before_break(sewn, order, at + 1)
}

// The host spills into its neighbour's place, and has a leaf of the stray section in its own.
proof fn loan_makes_strangers(plan: Plan, sewn: [Bundle], order: [Placing], loan: Loan) {
  spec leaves = stacked(sewn, order).leaves()

  require loan.is_among(plan, sewn), is_gathered_in_order(order), order.size == sewn.size
  require loan.host == loan.home + 1 or loan.host == loan.home - 1

  claim has_stranger(plan, leaves, loan.home) and has_stranger(plan, leaves, loan.host)

  size = plan.shape.slot_count()
  loan_shifts_gathering(sewn, order, size, loan, loan.host)
  start = loan.host * size + loan.shift(loan.host)
  (spilled, lent) = if loan.host > loan.home {
    (0, loan.start + loan.size - 1)
  } else {
    (size + loan.size - 1, loan.start)
  }

  stranger_at(plan, leaves, loan.home, start + spilled, loan.host)

  // The stray section's leaf that's furthest from home is in the host's own place.
  stranger_at(plan, leaves, loan.host, start + lent, loan.home)
}

// A book's gatherings, the order that they were put in and the pages that it shows.
spec data Binding { sewn: List<Bundle>, loan: Loan?, order: List<Placing>, shown: List<Page> }

spec fn Binding.leaves(self) -> [BoundLeaf] { stacked(@sewn, @order).leaves() }

spec fn Binding.is_of(self, plan: Plan) -> Bool {
  @sewn.size == plan.shape.gatherings
    and @order.size == @sewn.size
    and are_pages_of(@leaves(), @shown)
    and match @loan {
      some(loan) => loan.is_among(plan, @sewn)
      none => are_gatherings(plan, @sewn) and are_of_size(@sewn, @order, plan.shape.slot_count())
    }
}

spec fn Binding.keeps_place(self, at: Int) -> Bool {
  @order.get(at) is some(placing)
    and placing.index == at
    and is_break(@order, at)
    and is_break(@order, at + 1)
}

proof fn same_gathering_reads_alike(plan: Plan, right: Binding, wrong: Binding, at: Int) {
  require right.is_of(plan), wrong.is_of(plan), right.loan is none, right.keeps_place(at)
  require has_run(wrong.leaves(), at * plan.shape.slot_count(), right.sewn[at].contents())
  claim not differs_in(plan.shape, at, right.shown, wrong.shown)

  size = plan.shape.slot_count()
  (start, run) = (at * size, right.sewn[at].contents())
  bindery.lone_gathering_is_in_place(right.sewn, right.order, size, at)
  prove every page in 2 * start..2 * start + 2 * size {
    right.shown[page] == wrong.shown[page]
  } by {
    prove right.leaves()[page / 2] == run[page / 2 - start]
  }
}

proof fn stranger_is_seen(plan: Plan, right: Binding, wrong: Binding, at: Int) {
  require right.is_of(plan), wrong.is_of(plan), right.loan is none, right.keeps_place(at)
  require has_stranger(plan, wrong.leaves(), at)
  claim differs_in(plan.shape, at, right.shown, wrong.shown)

  size = plan.shape.slot_count()
  (start, run) = (at * size, right.sewn[at].contents())
  bindery.lone_gathering_is_in_place(right.sewn, right.order, size, at)
  prove every position, bound in wrong.leaves() {
    if start <= position < start + size
        and not differs_in(plan.shape, at, right.shown, wrong.shown) {
      plan.shape.start_of(at) <= bound.recto().number < plan.shape.start_of(at + 1)
    }
  } by {
    prove plan.prints(at, right.leaves()[position].leaf)
  }
}

spec fn is_loan_of(loan: Loan?, stray: Stray?) -> Bool {
  match stray {
    some(strayed) => loan is some(lent) and lent.home == strayed.home and lent.host == strayed.host
    none => loan is none
  }
}

proof fn mistake_shows_in_span(
  plan: Plan,
  mistake: Mistake,
  intended: Job,
  done: Job,
  right: Binding,
  wrong: Binding,
) {
  require mistake.is_known(plan),
    is_as_intended(plan, intended),
    mistake.is_only_change(intended, done)
  require right.is_of(plan),
    wrong.is_of(plan),
    right.order == intended.order,
    wrong.order == done.order
  require right.loan is none, is_loan_of(wrong.loan, done.stray)
  require every at in 0..plan.shape.gatherings {
    if done.gatherings[at] == intended.gatherings[at] and done.stray?.host != at {
      right.sewn[at] == wrong.sewn[at]
    }
  }

  spec first = mistake.span().first
  spec last = mistake.span().last
  claim differs_only_in(plan.shape, mistake.span(), right.shown, wrong.shown)
  claim first == last
    or (differs_in(plan.shape, first, right.shown, wrong.shown)
      and differs_in(plan.shape, last, right.shown, wrong.shown))

  prove every at in 0..plan.shape.gatherings {
    if at < first or at > last { not differs_in(plan.shape, at, right.shown, wrong.shown) }
  } by {
    outside_span_is_untouched(plan, mistake, intended, done, at)
    match wrong.loan {
      some(loan) =>
        loan_shifts_gathering(wrong.sewn, wrong.order, plan.shape.slot_count(), loan, at)
      none =>
        bindery.lone_gathering_is_in_place(wrong.sewn, wrong.order, plan.shape.slot_count(), at)
    }

    same_gathering_reads_alike(plan, right, wrong, at)
  }

  if first != last {
    match wrong.loan {
      some(loan) => loan_makes_strangers(plan, wrong.sewn, wrong.order, loan)
      none => span_ends_have_strangers(plan, mistake, intended, done, wrong.sewn)
    }

    stranger_is_seen(plan, right, wrong, first)
    stranger_is_seen(plan, right, wrong, last)
  }
}

fn loan_of(plan: Plan, job: Job, stray: Stray) -> ProofOnly<Loan> {
  proved require job.is_thorough(plan.shape), job.stray == stray
  claim result.home == stray.home and result.host == stray.host
  claim result.is_among(plan, job.sewn_gatherings(plan))

  Stray { home, section, host } = stray
  sewn = job.sewn_gatherings(plan)
  own = job.gatherings[host].gathered(plan, host)
  guest = job.gatherings[home].section(plan, home, section)
  prove sewn[host] == job.sewn_gathering(plan, host)
  prove sewn[host].first_half == own.first_half + guest.first_half
    and sewn[host].second_half == guest.second_half + own.second_half
  proof bindery.host_has_size(plan, job, host, own)
  proof bindery.home_has_size(plan, job, stray, sewn[home], guest)
  prove every at, held in sewn {
    if at != home and at != host { held.contents().size == plan.shape.slot_count() }
  } by {
    bindery.other_gathering_is_whole(plan, job, at, held)
  }

  spec loan = Loan { home, host, start: own.first_half.size, size: guest.contents().size }
  proof_only(loan)
}

// What a proof needs to know of the book that a job makes.
fn binding_of(plan: Plan, job: Job) -> ProofOnly<Binding> {
  proved require job.is_thorough(plan.shape)
  claim result.is_of(plan) and result.order == job.order and is_loan_of(result.loan, job.stray)
  claim result.sewn == job.sewn_gatherings(plan) and result.shown == job.book(plan).pages()

  (sewn, shown) = (job.sewn_gatherings(plan), job.book(plan).pages())
  if job.stray is some(stray) {
    loan = loan_of(plan, job, stray)
    return proof_only(Binding { sewn, loan: some(loan), order: job.order, shown })
  }

  prove every at, held in sewn { held.contents().size == plan.shape.slot_count() } by {
    bindery.other_gathering_is_whole(plan, job, at, held)
  }

  proof_only(Binding { sewn, loan: none, order: job.order, shown })
}

proof fn same_leaves_are_backed_alike(right: [Leaf], wrong: [Leaf], shown: [Page]) {
  require bundle.reads_as(wrong, shown),
    every leaf: Leaf { right.count_of(leaf) == wrong.count_of(leaf) }
  claim is_backed_as(right, shown)
}

// A copy that a known mistake gives is put down to that mistake, unless there's nothing to explain.
// This is only for the prover, which shows that it's true of every plan and mistake.
pub fn is_always_found(plan: Plan, mistake: Mistake) -> Bool {
  proved require mistake.is_known(plan)
  claim result

  // Only a piece that the slip has spoiled is tried the other way up.
  if mistake.upends_sound_piece(plan) { return true }

  (intended, done) = (Job.intended(plan), mistake.job(plan))
  (sound, faulty) = (intended.book(plan), done.book(plan))
  seen = faulty.pages()
  (right, wrong) = (binding_of(plan, intended), binding_of(plan, done))
  proof mistake_shows_in_span(plan, mistake, intended, done, right, wrong)
  spec leaves = as_printed(faulty.contents())
  proof bundle.each_page_is_read_once(leaves, seen, plan.shape.first_page, plan.shape.end())
  proof same_leaves_are_backed_alike(as_printed(sound.contents()), leaves, seen)

  verdict = diagnose(plan, seen)

  // A whole copy that's backed as printed gets as far as the search.
  prove verdict is not :incomplete(_) and verdict is not :wrongly_backed(_)

  // The search then looks in the right place.
  if seen != sound.pages() {
    span = disturbed_gatherings(plan, sound.pages(), seen)
    prove span == mistake.span()
  }

  match verdict {
    :explained(matches, _) => matches.has(mistake)
    :in_order | :as_laid_out => true
    :incomplete(_) | :wrongly_backed(_) | :unexplained(_) => false
  }
}

proof fn chunks_differ(shape: Shape, at: Int, size: Int, intended: [Page], seen: [Page]) {
  require shape.is_in_range(), size == 2 * shape.slot_count(), 0 <= at < shape.gatherings
  require intended.size == seen.size, seen.size == shape.gatherings * size
  claim 0 <= at * size and at * size + size <= seen.size
  claim differs_in(shape, at, intended, seen)
    == (intended[at * size..at * size + size] != seen[at * size..at * size + size])
}

proof fn copy_in_order_is_whole(shape: Shape, seen: [Page]) {
  claim if seen.size == shape.end() - shape.first_page
      and every at, page in seen { page.number == shape.first_page + at } {
    is_whole_copy(shape, seen)
  } by {
    counting.range_has_each_once(pages.numbers(seen), shape.first_page)
  }
}
