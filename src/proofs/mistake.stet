// Why no mistake leaves any of the paper out.
part of mistake

proof fn shuffle_places_each(shuffle: Shuffle, order: [Placing], count: Int) {
  require shuffle.gives(order, count), 0 <= shuffle.span().0, shuffle.span().1 < count
  claim places_each(order, count)

  undoing = if shuffle is :moved(from, to) { Shuffle.moved(to, from) } else { shuffle }
  prove every index in 0..count { bindery.indexes(order).has(index) } by {
    prove bindery.indexes(order)[undoing.source(index)] == index
  }
}

proof fn slip_is_thorough(
  plan: Plan,
  slip: Slip,
  intended: GatheringWork,
  done: GatheringWork,
  upended: Pieces?,
) {
  require slip.is_known(plan),
    intended.is_thorough(plan.shape),
    slip.is_only_change(intended, done, upended)
  claim done.is_thorough(plan.shape)

  count = intended.sections.size
  prove places_each(done.nesting, count) by {
    // Each wrong nesting takes the sections in the order of some shuffle.
    match slip {
      :misnested(shuffle) => shuffle_places_each(shuffle, done.nesting, count)
      :left_in_front(section) => shuffle_places_each(:moved(section, 0), done.nesting, count)
      :left_behind(section) => shuffle_places_each(:moved(section, count - 1), done.nesting, count)
      :not_nested => shuffle_places_each(:moved(0, 0), done.nesting, count)
      else => {}
    }
  }

  prove every at, work in done.sections {
    work.section == plan.shape.section(at) and work.is_thorough(plan.shape)
  }
}

proof fn mistake_is_thorough(plan: Plan, mistake: Mistake, intended: Job, done: Job) {
  require mistake.is_known(plan), intended.is_thorough(plan.shape)
  require mistake.is_only_change(intended, done)
  claim done.is_thorough(plan.shape)

  count = plan.shape.gatherings
  match mistake {
    :within(at, slip) | :upended(at, slip, _) => slip_is_thorough(
      plan,
      slip,
      intended.gatherings[at],
      done.gatherings[at],
      mistake.upended_pieces(),
    )
    :misgathered(shuffle) => shuffle_places_each(shuffle, done.order, count)
    :tucked(guest, host) => shuffle_places_each(
      :moved(guest, if host < guest { host + 1 } else { host }),
      done.order,
      count,
    )
    :strayed(_) => {}
  }
}
