// The whole interface: a row of screens that share one plan, with a status line and a line of help.
import extra/term_ui as ui
import extra/tui { Run }
import ./copy_screen
import ./entry { cycled }
import ./examination { Examination }
import ./findings_screen { FindingsScreen }
import ./folds_screen { FoldsScreen }
import ./layout_screen { LayoutScreen }
import ./pages
import ./picture
import ./plan { Plan }
import ./report { Finding }
import ./shape { Format }
import ./sheet_screen { SheetScreen }
import ./steps_screen { StepsScreen }

table Screen | title: Str | help: Str {
  sheet      | "Sheet"    | sheet_screen.help
  folds      | "Folds"    | folds_screen.help
  layout     | "Layout"   | layout_screen.help
  seen       | "Copy"     | copy_screen.help
  findings   | "Findings" | findings_screen.help
  steps      | "Steps"    | steps_screen.help
}

pub type App {
  screen: Screen = :sheet,
  plan: Plan,
  listed: Text = "",
  examined: Examination,
  // Why the last key was refused.
  notice: Text = "",
  sheet: SheetScreen = SheetScreen.new(),
  folds: FoldsScreen = FoldsScreen.new(),
  layout: LayoutScreen = LayoutScreen.new(),
  findings: FindingsScreen = FindingsScreen.new(),
  steps: StepsScreen,
}

pub fn App.new() -> App {
  plan = Plan.new(Format.octavo.shape()) catch _ { panic("an octavo is a valid shape") }
  App { plan, examined: Examination.new(plan, ""), steps: StepsScreen.intended(plan) }
}

// This runs several times for each key, so the user's input is changed only inside a handler.
pub fn App.show(edit self) {
  ui.intercept_keys(event => {
    :key(key, mods) = event else return false
    @notice.clear()
    if key is not :tab { return false }
    @go_to(Screen.all[cycled(Int(@screen), if mods is :shift { -1 } else { 1 }, Screen.all.size)])
    true
  })

  ui.column(height: :fill, padding: (1, 0), () => {
    @show_tabs()
    ui.separator()
    ui.column(height: :fill, () => @show_screen())
    ui.separator()
    @show_status()
    ui.label(@screen.help, style: picture.muted)
  })

  if ui.is_pressed(:char('q')) { ui.quit() }
  @examine_if_changed()
}

fn App.examine_if_changed(edit self) {
  if @plan == @examined.plan and @listed == @examined.listed { return }
  if @plan == @examined.plan {
    @examined.relist(@listed)
  } else {
    @examined = Examination.new(@plan, @listed)
  }

  @findings = FindingsScreen.new()
  @steps = StepsScreen.intended(@plan)
}

fn App.go_to(edit self, screen: Screen) {
  @sheet.finish(edit @plan, edit @notice)
  @layout.finish(edit @plan, edit @notice)
  if not @notice.is_empty() { return }

  // The sheet may have shrunk since the layout's cursor was last on it.
  @layout = LayoutScreen.new()
  @screen = screen
}

fn App.show_screen(edit self) {
  match @screen {
    :sheet => @sheet.show(edit @plan, edit @notice)
    :folds => @folds.show(edit @plan, edit @notice)
    :layout => @layout.show(edit @plan, edit @notice)
    :seen => if copy_screen.show(edit @listed, @plan.shape) { @go_to(:findings) }
    :findings => {
      @findings.show(@examined)
      if ui.is_pressed(:enter) {
        @steps = match @findings.choice(@examined) {
          some(Finding { mistake: some(made), .. }) => StepsScreen.mistaken(@examined, made)
          some(Finding { fault, .. }) => StepsScreen.intended(@plan, fault.span.first)
          none => StepsScreen.intended(@plan)
        }

        @go_to(:steps)
      }
    }
    :steps => @steps.show(@examined, edit @notice)
  }
}

fn App.show_tabs(self) {
  ui.row(() => {
    ui.styled_text(
      Screen.all.map(screen => Run {
        text: " {screen.title} ",
        style: if screen == @screen { picture.selected } else { picture.plain },
      }),
      wraps: false,
    )
    ui.spacer()

    // Where pages are being typed, q is just a letter.
    ui.label(
      if @screen is :seen { "Tab next   Ctrl-C quit" } else { "Tab next   q quit" },
      style: picture.muted,
    )
  })
}

fn App.show_status(self) {
  if not @notice.is_empty() { return ui.label(@notice, style: picture.alarm) }
  if @examined.intended.is_layout_faulty {
    shown = pages.format(@examined.intended.pages)
    return ui.label("Folded as intended, this layout gives {shown}", style: picture.alarm)
  }

  ui.styled_text([report.headline(@examined)], wraps: false)
}
