// Says what each step of a walk has just done, and what comes next.
import ./pages { Page }
import ./paper { Packet }
import ./walk { Walk }
import ./wording

pub fn done(walk: Walk) -> Text {
  shape = walk.plan.shape
  match walk.stage() {
    :uncut(gathering, sheet) => laying(walk, gathering, sheet)
    :folding(gathering, section, packet) => folding(walk, gathering, section, packet)
    :picked_up(gathering, section) => {
      held = walk.job.gatherings[gathering].section(walk.plan, gathering, section)
      "Pick up {wording.section(shape, section)}, and hold it {holding(held.pages())}."
    }
    :nested(gathering, count) => {
      nesting = walk.job.gatherings[gathering].nesting
      (last, added) = (nesting[count - 2], nesting[count - 1])
      (name, other) = (wording.section(shape, added.index), wording.section(shape, last.index))
      if added.position is :inside {
        "Nest {name} inside {other}."
      } else {
        "Put {name} after {if count == 2 { other } else { "the rest" }}."
      }
    }
    :turned(gathering) if walk.job.gatherings[gathering].is_inside_out =>
      "Fold the gathering inside out, bending all its pieces back on the spine."
    :turned(_) => "Turn the gathering upside down."
    :strayed(stray) => "Nest {wording.section(shape, stray.section)} from gathering {stray.home + 1} in the middle of gathering {stray.host + 1}."
    :gathered => "Put the gatherings together."
    :opened => "Sew through the spine, and cut the other folds open."
  }
}

fn holding(shown: [Page]) -> Text {
  match pages.lean(shown).sign() {
    1 => "heads up with the last fold on the left"
    -1 => "upside down with the last fold on the left"
    else => "with page {shown[0].number} in front and the last fold on the left"
  }
}

fn laying(walk: Walk, gathering: Int, sheet: Int) -> Text {
  name = wording.sheet(walk.plan.shape, sheet)
  if walk.job.gatherings[gathering].sheets[sheet].turn is some(turn) {
    return "Lay {name}, {wording.turn(turn)}."
  }

  "Lay {name} with its {walk.plan.sheet(gathering, sheet).forme(is_front: true).name} forme up."
}

fn folding(walk: Walk, gathering: Int, section: Int, packet: Packet) -> Text {
  if packet.folds.last() is some(fold) {
    return "Fold {wording.fold(packet.unfolded().extent, fold)}."
  }

  work = walk.job.gatherings[gathering].sections[section]
  sheet = work.section.sheet
  strip =
    walk.job.gatherings[gathering].sheets[sheet].strip else return laying(walk, gathering, sheet)
  turn = if work.turn is some(how) { ", {wording.turn(how)}" } else { "" }
  cut = wording.strip(walk.plan.shape.extent, strip)
  match work.section.piece {
    :main => "Cut off {cut}, set it aside, and keep the rest{turn}."
    :strip => "Take the strip that was {cut}{turn}."
  }
}

// Describes the line that's drawn on the paper, if there is one.
pub fn next(walk: Walk) -> Text {
  match walk.stage() {
    :folding(_, _, packet) if walk.next_fold() is some(fold) =>
      "Next, fold {wording.fold(packet.extent, fold)}."
    :uncut(_, _) => "Next, cut along the crosses."
    else => ""
  }
}
