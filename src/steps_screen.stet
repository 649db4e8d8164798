// The screen on which the user steps through the folding, as intended or with a mistake.
import extra/term_ui as ui
import extra/tui { Frame, Run }
import ./bundle { Bundle }
import ./entry { cycled }
import ./examination { Examination }
import ./faces { Guide }
import ./joins
import ./layers
import ./mistake { Mistake }
import ./narration
import ./picture { Viewport }
import ./plan { Plan }
import ./refusals
import ./report
import ./walk { Walk }
import ./wording

pub const help = "←→ step   Home End   [ ] gathering   m next mistake found   i as intended"

pub type StepsScreen { walk: Walk, viewport: Viewport = Viewport {} }

// Opens the whole book's intended work, at the start of this gathering.
pub fn StepsScreen.intended(plan: Plan, gathering: Int = 0) -> StepsScreen {
  var walk = Walk.new(plan, none)
  walk.to_gathering(gathering)
  StepsScreen { walk }
}

// Opens one of the mistakes on offer, at the step that goes wrong.
pub fn StepsScreen.mistaken(examined: Examination, mistake: Mistake) -> StepsScreen {
  var walk = Walk.through(examined.plan, mistake, report.span_to_step_through(examined, mistake))
  walk.to_mistake()
  StepsScreen { walk }
}

pub fn StepsScreen.show(edit self, examined: Examination, edit notice: Text) {
  @show_caption()
  ui.label("")
  @viewport.show(pictures(@walk))

  step = @walk.step
  if ui.is_pressed(:right) or ui.is_pressed(:char(' ')) { @walk.forward() }
  if ui.is_pressed(:left) { @walk.back() }
  if ui.is_pressed(:home) { @walk.to_start() }
  if ui.is_pressed(:end) { @walk.to_end() }
  if ui.is_pressed(:char(']')) { @walk.to_next_gathering() }
  if ui.is_pressed(:char('[')) { @walk.to_previous_gathering() }
  if @walk.step != step { @viewport = Viewport {} }

  if ui.is_pressed(:char('i')) { self = StepsScreen.intended(examined.plan) }
  if ui.is_pressed(:char('m')) { @show_next_match(examined, edit notice) }
}

fn StepsScreen.show_next_match(edit self, examined: Examination, edit notice: Text) {
  matches = examined.matches()
  if matches.is_empty() {
    notice = refusals.no_mistake_found
    return
  }

  shown = matches.find_where(mistake => @walk.mistake == mistake)
  self =
    StepsScreen.mistaken(examined, matches[shown.map(at => cycled(at, 1, matches.size)) else 0])
}

fn StepsScreen.show_caption(self) {
  shape = @walk.plan.shape
  if @walk.mistake is some(made) {
    ui.text(wording.mistake(@walk.plan, made), style: picture.muted)
  }

  place = match @walk.stage().gathering() {
    some(index) if shape.gatherings > 1 => ", gathering {index + 1}"
    else => ""
  }

  ui.styled_text([
    Run { text: "Step {@walk.step + 1} of {@walk.step_count}{place}: " },
    Run { text: if @walk.is_mistaken() { "(wrong) " } else { "" }, style: picture.alarm },
    Run { text: narration.done(@walk), style: picture.strong },
  ])
  next = narration.next(@walk)
  if not next.is_empty() { ui.label(next, style: faces.crease_style) }
}

fn pictures(walk: Walk) -> List<Frame> {
  (plan, job) = (walk.plan, walk.job)
  match walk.stage() {
    :uncut(gathering, sheet) => {
      work = job.gatherings[gathering]
      guide = work.sheets[sheet].strip.map(strip => Guide.cut(strip))
      faces.both(work.laid_sheet(plan, gathering, sheet), guide)
    }
    :folding(_, _, packet) => {
      both = faces.both(packet, walk.next_fold().map(fold => Guide.crease(fold.flap)))
      if packet.folds.is_empty() { both } else { both + layers.draw(packet) }
    }
    :picked_up(gathering, section) =>
      unopened(job.gatherings[gathering].section(plan, gathering, section))
    :nested(gathering, count) => unopened(job.gatherings[gathering].nested(plan, gathering, count))
    :turned(gathering) => unopened(job.gatherings[gathering].gathered(plan, gathering))
    :strayed(stray) => unopened(job.sewn_gathering(plan, stray.host))
    :gathered => [joins.draw_unopened(walk.bound_leaves())]
    :opened => {
      leaves = walk.bound_leaves()
      [joins.draw("Still joined", leaves, bundle.conjugates(leaves))]
    }
  }
}

fn unopened(held: Bundle) -> List<Frame> { [joins.draw_unopened(held.leaves())] }
