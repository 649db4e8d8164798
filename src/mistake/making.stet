// Makes a mistake in the intended job.
part of mistake

// The intended job, with this mistake made in it.
pub fn Mistake.job(self, plan: Plan) -> Job {
  claim if @is_known(plan) { @is_only_change(Job.intended(plan), result) }
  claim if @is_known(plan) { result != Job.intended(plan) }
  claim if @is_known(plan) { result.is_thorough(plan.shape) }

  var job = Job.intended(plan)
  spec intended = job
  count = plan.shape.gatherings
  match self {
    :within(gathering, slip) => slip.apply(edit job.gatherings[gathering])
    :upended(gathering, slip, sections) => {
      sections.upend(edit job.gatherings[gathering].sections)
      slip.apply(edit job.gatherings[gathering])
    }
    :misgathered(shuffle) => job.order = placings(shuffle.order(count), :after)
    :tucked(guest, host) => {
      job.order.remove(guest)
      job.order.insert(if host < guest { host + 1 } else { host }, Placing {
        index: guest,
        position: :inside,
      })
    }
    :strayed(stray) => {
      job.gatherings[stray.home].nesting.remove(stray.section)
      job.stray = stray
    }
  }

  prove if @is_known(plan) { @is_only_change(intended, job) }
  proof if @is_known(plan) and self is :within(at, slip) | :upended(at, slip, _) {
    slip_is_a_change(plan, slip, intended.gatherings[at], job.gatherings[at], @upended_sections())
  }

  prove if @is_known(plan) { job.is_thorough(plan.shape) } by {
    mistake_is_thorough(plan, self, intended, job)
  }

  job
}

fn Sections.upend(self, edit sections: List<SectionWork>) {
  claim sections.size == (old sections).size
  claim every at, was in old sections {
    sections[at] == SectionWork { ..was, is_upside_down: was.is_upside_down or @has(at) }
  }

  for section in @indexes() { sections[section].is_upside_down = true }
}

fn Shuffle.order(self, count: Int) -> List<Int> {
  claim result.size == count and every at, index in result { index == @source(at) }

  var order = in_turn(count)
  match self {
    :swapped(first, second) => order.swap(first, second)
    :moved(from, to) => {
      order.remove(from)
      order.insert(to, from)
    }
  }

  order
}

fn Slip.apply(self, edit work: GatheringWork) {
  proved require work.nesting.size == work.sections.size
  proved require not work.is_inside_out and not work.is_upside_down
  spec has_strips = every sheet in (old work).sheets { sheet.strip is not none }
  claim if has_strips or self is not :wrong_cut(_) { @is_only_change(old work, work, none) }

  count = work.sections.size
  match self {
    :fold_reversed(section, at) => {
      edit fold = work.sections[section].folds[at]
      fold = fold.reversed()
    }
    :wrong_flap(section, at) => {
      edit flap = work.sections[section].folds[at].flap
      flap = flap.opposite()
    }
    :folds_swapped(section, at) => work.sections[section].folds.swap(at, at + 1)
    :sheet_turned(sheet, turn) => work.sheets[sheet].turn = turn
    :wrong_cut(sheet) =>
      work.sheets[sheet].strip = work.sheets[sheet].strip.map(it => it.opposite())
    :piece_turned(section, turn) => work.sections[section].turn = turn
    :section_upside_down(section) => work.sections[section].is_upside_down = true
    :misnested(shuffle) => work.nesting = placings(shuffle.order(count), :inside)
    :left_in_front(section) =>
      work.nesting = placings([section], :after) + nested_without(section, count)
    :left_behind(section) =>
      work.nesting = nested_without(section, count) + placings([section], :after)
    :not_nested => work.nesting = placings(in_turn(count), :after)
    :inside_out => work.is_inside_out = true
    :upside_down => work.is_upside_down = true
  }
}

fn nested_without(section: Int, count: Int) -> List<Placing> {
  var others = in_turn(count)
  others.remove(section)
  placings(others, :inside)
}
