// The screen on which the user says how each piece was meant to be folded.
import extra/term_ui as ui
import ./bundle { Piece }
import ./faces
import ./folding { piece_of, usual_flap }
import ./paper { Edge, Fold, Strip }
import ./picture { Viewport }
import ./plan { Plan }
import ./refusals
import ./wording

pub const help = "↑↓ choose   l r t b which edge moves   Space over or behind   + - flap's width"

pub type FoldsScreen { chosen: Size = 0, viewport: Viewport = Viewport {} }

pub fn FoldsScreen.new() -> FoldsScreen { FoldsScreen {} }

// One line of the list.
data Line { piece: Piece, at: Int }

fn lines_of(plan: Plan) -> List<Line> {
  plan.shape.pieces()
    .flat_map(piece => List.filled_by(plan.folds(piece).size, at => Line { piece, at }))
}

fn Line.text(self, plan: Plan) -> Text {
  title = match @piece {
    _ if plan.shape.strip is none => "Fold"
    :main => "Main piece, fold"
    :strip => "Strip, fold"
  }

  fold = wording.fold(plan.extent_before(@piece, @at), plan.folds(@piece)[@at])
  remark = if @at == plan.folds(@piece).size - 1 { ", which makes the spine" } else { "" }
  " {title} {@at + 1}: {fold}{remark}"
}

// The list scrolls if it's longer than this.
const max_list_rows = 8

pub fn FoldsScreen.show(edit self, edit plan: Plan, edit notice: Text) {
  lines = lines_of(plan)
  @chosen = ui.list(
    "folds",
    lines.size,
    @chosen,
    height: :fixed(min(lines.size, max_list_rows)),
    at => { ui.label(lines[at].text(plan)) },
  )
  line = lines[@chosen]
  ui.label("")
  ui.label(
    if plan.is_layout_typed {
      "The layout stays as you typed it."
    } else {
      "The layout follows these folds, until you type your own."
    },
    style: picture.muted,
  )
  ui.label("")
  @show_packet(plan, line)

  if changed_fold(plan, line) is some(fold) {
    plan.set_fold(line.piece, line.at, fold) catch problem {
      notice = refusals.of_edit(problem, plan.shape)
    }
  }
}

// The packet just before the chosen fold.
fn FoldsScreen.show_packet(edit self, plan: Plan, line: Line) {
  folds = plan.folds(line.piece)
  var packet = piece_of(plan.sheet(0, 0), plan.shape.strip, line.piece)
  for fold in folds[..line.at] { packet = packet.folded(fold) }
  @viewport.show(faces.both(packet, :crease(folds[line.at].flap)))
}

// What the chosen fold becomes, if one of the keys that change it has been pressed.
fn changed_fold(plan: Plan, line: Line) -> Fold? {
  fold = plan.folds(line.piece)[line.at]
  var changed: Fold? = none
  for (key, edge) in [('l', Edge.left), ('r', :right), ('t', :top), ('b', :bottom)] {
    if ui.is_pressed(:char(key)) {
      is_parallel = edge.is_side() == fold.flap.edge.is_side()
      usual = usual_flap(plan.extent_before(line.piece, line.at), edge)
      changed = Fold { ..fold, flap: if is_parallel { Strip { ..fold.flap, edge } } else { usual } }
    }
  }

  for (key, step) in [('+', 1), ('-', -1)] {
    if ui.is_pressed(:char(key)) {
      changed = Fold { ..fold, flap: Strip { ..fold.flap, width: fold.flap.width + step } }
    }
  }

  if ui.is_pressed(:char(' ')) { changed = fold.reversed() }
  changed
}
