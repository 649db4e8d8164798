// The whole interface: a row of screens that share one plan, with a status line and a line of help.
import extra/term_ui as ui
import extra/tui { Run }
import ./entry { cycled }
import ./folds_screen { FoldsScreen }
import ./layout_screen { LayoutScreen }
import ./picture
import ./plan { Plan }
import ./shape { Format }
import ./sheet_screen { SheetScreen }

table Screen | title: Str | help: Str {
  sheet      | "Sheet"    | sheet_screen.help
  folds      | "Folds"    | folds_screen.help
  layout     | "Layout"   | layout_screen.help
}

pub type App {
  screen: Screen = :sheet,
  plan: Plan,
  // Why the last key was refused.
  notice: Text = "",
  sheet: SheetScreen = SheetScreen.new(),
  folds: FoldsScreen = FoldsScreen.new(),
  layout: LayoutScreen = LayoutScreen.new(),
}

pub fn App.new() -> App {
  App { plan: Plan.new(Format.octavo.shape()) catch _ { panic("an octavo is a valid shape") } }
}

// This runs again after every key, so it changes the state only inside a handler.
pub fn App.show(edit self) {
  ui.intercept_keys(event => {
    :key(key, mods) = event else return false
    @notice.clear()
    if key is not :tab { return false }
    @go_to(Screen.all[cycled(Int(@screen), if mods is :shift { -1 } else { 1 }, Screen.all.size)])
    true
  })

  ui.column(height: :fill, padding: (1, 0), () => {
    @show_tabs()
    ui.separator()
    ui.column(height: :fill, () => @show_screen())
    ui.separator()
    @show_status()
    ui.label(@screen.help, style: picture.muted)
  })

  if ui.is_pressed(:char('q')) { ui.quit() }
}

fn App.go_to(edit self, screen: Screen) {
  @sheet.finish(edit @plan, edit @notice)
  @layout.finish(edit @plan, edit @notice)
  if not @notice.is_empty() { return }

  // The sheet may have shrunk since the layout's cursor was last on it.
  @layout = LayoutScreen.new()
  @screen = screen
}

fn App.show_screen(edit self) {
  match @screen {
    :sheet => @sheet.show(edit @plan, edit @notice)
    :folds => @folds.show(edit @plan, edit @notice)
    :layout => @layout.show(edit @plan, edit @notice)
  }
}

fn App.show_tabs(self) {
  ui.row(() => {
    ui.styled_text(
      Screen.all.map(screen => Run {
        text: " {screen.title} ",
        style: if screen == @screen { picture.selected } else { picture.plain },
      }),
      wraps: false,
    )
    ui.spacer()
    ui.label("Tab next   q quit", style: picture.muted)
  })
}

fn App.show_status(self) {
  if not @notice.is_empty() { return ui.label(@notice, style: picture.alarm) }
  ui.label("Pages {@plan.shape.first_page}-{@plan.shape.last_page()}.")
}
