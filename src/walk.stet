// A binder's job, taken one step at a time in either direction.
import ./bindery { Job, SectionWork, Stray }
import ./bundle { BoundLeaf }
import ./mistake { Mistake }
import ./paper { Fold, Packet }
import ./plan { Plan }
import ./shape { Span }

// What's on the table. A `folding` stage takes a step for each fold, which is really made in its
// packet, and really unfolded on the way back.
pub type Stage =
  | uncut(gathering: Int, sheet: Int)
  | folding(gathering: Int, section: Int, Packet)
  | picked_up(gathering: Int, section: Int)
  | nested(gathering: Int, count: Int)
  | turned(gathering: Int)  // Inside out or upside down.
  | strayed(Stray)          // This waits until every gathering has been made.
  | gathered
  | opened

// None once the gatherings have all been made.
pub fn Stage.gathering(self) -> Int? {
  match self {
    :uncut(index, _)
      | :folding(index, _, _)
      | :picked_up(index, _)
      | :nested(index, _)
      | :turned(index) => index
    :strayed(_) | :gathered | :opened => none
  }
}

pub type Walk {
  pub readonly plan: Plan,
  pub readonly mistake: Mistake?,
  pub readonly job: Job,
  // The gatherings that it covers.
  span: Span,
  stages: List<Stage>,
  at: Size = 0,
  // Counted from 0, with each fold as a step.
  pub readonly step: Int = 0,
  pub readonly step_count: Int,
}

pub fn Walk.new(plan: Plan, mistake: Mistake?) -> Walk {
  Walk.through(plan, mistake, plan.shape.all_gatherings())
}

// The work on just these gatherings, which include all that the mistake involves.
pub fn Walk.through(plan: Plan, mistake: Mistake?, span: Span) -> Walk {
  job = if mistake is some(made) { made.job(plan) } else { Job.intended(plan) }
  var stages = List<Stage>()
  for gathering in span.first..=span.last { stages.append(stages_of(plan, job, gathering)) }
  if job.stray is some(stray) { stages.push(:strayed(stray)) }
  if span.size() > 1 { stages.push(:gathered) }
  stages.push(:opened)

  fold_count = job.gatherings[span.first..=span.last].sum(
    work => work.sections.sum(section => section.folds.size)
  )
  Walk { plan, mistake, job, span, step_count: stages.size + fold_count, stages }
}

fn stages_of(plan: Plan, job: Job, gathering: Int) -> List<Stage> {
  work = job.gatherings[gathering]
  var stages = List<Stage>()
  for index, SectionWork { section, .. } in work.sections {
    if plan.shape.strip is not none and section.piece is :main {
      stages.push(:uncut(gathering, section.sheet))
    }

    stages.push(:folding(gathering, index, work.laid_piece(plan, gathering, index)))
    stages.push(:picked_up(gathering, index))
  }

  for count in 2..=work.nesting.size { stages.push(:nested(gathering, count)) }
  if work.is_inside_out or work.is_upside_down { stages.push(:turned(gathering)) }
  stages
}

pub fn Walk.stage(self) -> read Stage { @stages[@at] }

// The leaves of its gatherings, once they've been put together.
pub fn Walk.bound_leaves(self) -> List<BoundLeaf> {
  copy @plan.shape.leaves_in(@span, @job.book(@plan).leaves())
}

// The fold that the next step makes, if it makes one.
pub fn Walk.next_fold(self) -> Fold? {
  :folding(gathering, section, packet) = @stage() else return none
  @job.gatherings[gathering].sections[section].folds.get(packet.folds.size)
}

// Returns false at the end.
pub fn Walk.forward(edit self) -> ignorable Bool {
  if @step == @step_count - 1 { return false }
  @step += 1
  if @next_fold() is some(fold) and edit @stages[@at] is :folding(_, _, packet) {
    packet = packet.folded(fold)
  } else {
    @at += 1
  }

  true
}

// Returns false at the start.
pub fn Walk.back(edit self) -> ignorable Bool {
  if @step == 0 { return false }
  @step -= 1
  if edit @stages[@at] is :folding(_, _, packet) and not packet.folds.is_empty() {
    packet = packet.unfolded()
  } else {
    @at -= 1
  }

  true
}

pub fn Walk.to_start(edit self) {
  while @back() {}
}

pub fn Walk.to_end(edit self) {
  while @forward() {}
}

pub fn Walk.to_gathering(edit self, gathering: Int) {
  @to_start()
  while @stage().gathering() != gathering and @forward() {}
}

pub fn Walk.to_next_gathering(edit self) {
  current = @stage().gathering()
  while @stage().gathering() == current and @forward() {}
}

// Goes to the start of this gathering, or from there to the start of the one before.
pub fn Walk.to_previous_gathering(edit self) {
  @back()
  current = @stage().gathering()
  while @stage().gathering() == current and @back() {}
  if @stage().gathering() != current { @forward() }
}

// Goes to the first step that isn't as intended, or to the start if they all are.
pub fn Walk.to_mistake(edit self) {
  @to_start()
  if @mistake is none { return }
  while not @is_mistaken() and @forward() {}
}

// Whether the step that led here differs from the intended one.
pub fn Walk.is_mistaken(self) -> Bool {
  shape = @plan.shape
  match @stage() {
    :uncut(gathering, sheet) => @job.gatherings[gathering].sheets[sheet].turn is not none
    :folding(gathering, section, packet) => {
      work = @job.gatherings[gathering].sections[section]
      if packet.folds.last() is some(fold) {
        return fold != @plan.folds(work.section.piece)[packet.folds.size - 1]
      }

      sheet = @job.gatherings[gathering].sheets[work.section.sheet]
      work.turn is not none
        or if shape.strip is none { sheet.turn is not none } else { sheet.strip != shape.strip }
    }
    :picked_up(gathering, section) => @job.gatherings[gathering].sections[section].is_upside_down
    :nested(gathering, count) => {
      nesting = @job.gatherings[gathering].nesting
      var next = nesting[count - 2].index + 1

      // A strip that strays is marked where it goes in, and not in the gap that it leaves.
      if @job.stray is some(stray) and (stray.home, stray.section) == (gathering, next) {
        next += 1
      }

      nesting[count - 1].position is :after or nesting[count - 1].index != next
    }
    :turned(_) | :strayed(_) => true
    :gathered => @mistake is some(:misgathered(_) | :tucked(_, _))
    :opened => false
  }
}
