// Why each mistake changes the job, and none leaves any of the paper out.
part of mistake

proof fn shuffle_places_each(shuffle: Shuffle, order: [Placing], count: Int) {
  require shuffle.gives(order, count), 0 <= shuffle.lower(), shuffle.higher() < count
  claim places_each(order, count)

  undoing = if shuffle is :moved(from, to) { Shuffle.moved(to, from) } else { shuffle }
  prove every index in 0..count { bindery.indexes(order).has(index) } by {
    prove bindery.indexes(order)[undoing.source(index)] == index
  }
}

proof fn slip_is_thorough(
  plan: Plan,
  slip: Slip,
  intended: GatheringWork,
  done: GatheringWork,
  upended: Sections?,
) {
  require slip.is_known(plan),
    intended.is_thorough(plan.shape),
    slip.is_only_change(intended, done, upended)
  require places_each(intended.nesting, intended.sections.size)
  claim done.is_thorough(plan.shape) and places_each(done.nesting, done.sections.size)

  count = intended.sections.size
  prove places_each(done.nesting, count) by {
    // Each wrong nesting takes the sections in the order of some shuffle.
    match slip {
      :misnested(shuffle) => shuffle_places_each(shuffle, done.nesting, count)
      :left_in_front(section) => shuffle_places_each(:moved(section, 0), done.nesting, count)
      :left_behind(section) => shuffle_places_each(:moved(section, count - 1), done.nesting, count)
      :not_nested => shuffle_places_each(:moved(0, 0), done.nesting, count)
      else => {}
    }
  }

  prove every at, work in done.sections {
    work.section == plan.shape.section(at) and work.is_thorough(plan.shape)
  }
}

proof fn slip_is_a_change(
  plan: Plan,
  slip: Slip,
  intended: GatheringWork,
  done: GatheringWork,
  upended: Sections?,
) {
  require slip.is_known(plan), intended.follows(plan), intended.is_thorough(plan.shape)
  require intended.nesting.size == intended.sections.size
  require slip.is_only_change(intended, done, upended)
  claim done != intended

  match slip {
    :fold_reversed(at, fold) | :wrong_flap(at, fold) | :folds_swapped(at, fold) => {
      prove done.sections[at].folds[fold] != intended.sections[at].folds[fold]
    }
    :piece_turned(at, _) | :section_upside_down(at) => {
      prove done.sections[at] != intended.sections[at]
    }
    :sheet_turned(at, _) | :wrong_cut(at) => { prove done.sheets[at] != intended.sheets[at] }
    :misnested(shuffle) => {
      prove done.nesting[shuffle.lower()] != intended.nesting[shuffle.lower()]
    }
    :left_in_front(_) | :not_nested => { prove done.nesting[1] != intended.nesting[1] }
    :left_behind(_) => { prove done.nesting.last() != intended.nesting.last() }
    :inside_out | :upside_down => {}
  }
}

spec fn places_each_in_turn(order: [Placing], count: Int) -> Bool {
  places_each(order, count) and every at, placing in order { placing.index == at }
}

proof fn rest_is_nested(intended: [Placing], done: [Placing], section: Int) {
  require places_each_in_turn(intended, intended.size), 0 < section < intended.size
  require done == intended.without(section)
  claim bindery.places_some(done, intended.size)
  claim every index in 0..intended.size { bindery.indexes(done).has(index) == (index != section) }
}

proof fn mistake_is_thorough(plan: Plan, mistake: Mistake, intended: Job, done: Job) {
  require mistake.is_known(plan), intended.is_thorough(plan.shape)
  require intended.stray is none, mistake.is_only_change(intended, done)
  require every work in intended.gatherings {
    places_each_in_turn(work.nesting, work.sections.size)
  }

  claim done.is_thorough(plan.shape)

  count = plan.shape.gatherings
  match mistake {
    :within(at, slip) | :upended(at, slip, _) => slip_is_thorough(
      plan,
      slip,
      intended.gatherings[at],
      done.gatherings[at],
      mistake.upended_sections(),
    )
    :misgathered(shuffle) => shuffle_places_each(shuffle, done.order, count)
    :tucked(guest, host) => shuffle_places_each(
      :moved(guest, if host < guest { host + 1 } else { host }),
      done.order,
      count,
    )
    :strayed(Stray { home, section, .. }) =>
      rest_is_nested(intended.gatherings[home].nesting, done.gatherings[home].nesting, section)
  }
}
