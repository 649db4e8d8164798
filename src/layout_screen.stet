// The screen on which the user types which page is printed where.
import extra/term_ui as ui
import extra/tui { Frame, Key }
import ./entry { Entry, cycled }
import ./faces { Face }
import ./picture { Viewport }
import ./plan { Plan, Slot }
import ./refusals

pub const help = "Arrows move   0-9 Enter set a page   h turn its head   n next sheet   w reset"

// The cursor's column is counted as its forme is seen.
pub type LayoutScreen {
  sheet: Int = 0,
  face: Face = :above,
  column: Int = 0,
  row: Int = 0,
  entry: Entry = Entry.new(),
}

pub fn LayoutScreen.new() -> LayoutScreen { LayoutScreen {} }

fn LayoutScreen.slot(self, plan: Plan) -> Slot {
  is_front = @face is :above
  column = if is_front { @column } else { plan.shape.extent.columns - 1 - @column }
  Slot { sheet: @sheet, column, row: @row, is_front }
}

// Applies a number that has been typed. Returns false if it was refused.
pub fn LayoutScreen.finish(edit self, edit plan: Plan, edit notice: Text) -> ignorable Bool {
  number = @entry.finish() else return true
  plan.set_page(@slot(plan), number) catch problem {
    notice = refusals.of_edit(problem, plan.shape)
    return false
  }

  true
}

// The two formes lie side by side, so the cursor passes from one to the other.
fn LayoutScreen.move(edit self, plan: Plan, across: Int, down: Int) {
  columns = plan.shape.extent.columns
  if not (0 <= @column + across < columns) { @turn_over() }
  @column = cycled(@column, across, columns)
  @row = cycled(@row, down, plan.shape.extent.rows)
}

fn LayoutScreen.turn_over(edit self) {
  @face = if @face is :above { :beneath } else { :above }
}

// Goes on in reading order, through each forme of each sheet.
fn LayoutScreen.advance(edit self, plan: Plan) {
  @column = cycled(@column, 1, plan.shape.extent.columns)
  if @column > 0 { return }
  @row = cycled(@row, 1, plan.shape.extent.rows)
  if @row > 0 { return }
  @turn_over()
  if @face is :above { @sheet = cycled(@sheet, 1, plan.shape.sheets) }
}

pub fn LayoutScreen.show(edit self, edit plan: Plan, edit notice: Text) {
  ui.label(
    "Sheet {@sheet + 1} of {plan.shape.sheets} in the first gathering. The others repeat its pattern."
  )
  ui.label(
    if plan.is_layout_typed {
      "You typed this layout. Press w to work it out from the folds again."
    } else {
      "This was worked out from the folds. Type over it if your sheet differs."
    },
    style: picture.muted,
  )
  ui.label("")
  ui.canvas((edit frame) => @draw(edit frame, plan))

  @entry.read_keys()
  for (key, across, down) in [(Key.left, -1, 0), (:right, 1, 0), (:up, 0, -1), (:down, 0, 1)] {
    if ui.is_pressed(key) and @finish(edit plan, edit notice) { @move(plan, across, down) }
  }

  for key in [Key.enter, :char(' ')] {
    if ui.is_pressed(key) and @finish(edit plan, edit notice) { @advance(plan) }
  }

  if ui.is_pressed(:char('n')) and @finish(edit plan, edit notice) {
    @sheet = cycled(@sheet, 1, plan.shape.sheets)
  }

  if ui.is_pressed(:char('h')) { plan.turn_head(@slot(plan)) }
  if ui.is_pressed(:char('w')) {
    @entry = Entry.new()
    plan.impose()
  }
}

// Draws both formes, scrolled just far enough to show the cursor.
fn LayoutScreen.draw(self, edit frame: Frame, plan: Plan) {
  sheet = plan.sheet(0, @sheet)
  width = faces.cell_width(sheet)
  (page, style) = faces.cell(sheet, @face, @column, @row)
  text = if @entry.digits.is_empty() { page } else { "{@entry.digits}_".pad_start(width) }
  (x, y) = faces.cell_corner(sheet, @column, @row)

  var formes = faces.formes(sheet)
  formes[Int(@face)].put(x, y, text, tui.Style { ..style, reverse: true })
  left = if @face is :above { 0 } else { formes[0].columns + picture.gap }
  corner = Viewport {
    column: max(left + x + width + 1 - frame.columns, 0),
    row: max(y + 2 - frame.rows, 0),
  }

  picture.draw_part(edit frame, picture.beside(formes), corner)
}
