// The screen on which the user says how large the sheets are, and how many she's checking.
import extra/term_ui as ui
import extra/tui { Key, Run }
import ./entry { Entry, cycled }
import ./faces { Guide }
import ./paper { Extent }
import ./picture { Viewport }
import ./plan { Plan }
import ./refusals
import ./shape { Format, Shape }
import ./wording

pub const help = "↑↓ choose a line   ←→ change it   0-9 type a number"

table Field  | title: Str      | hint: Str {
  format     | "Format"        | "sets the next four lines"
  columns    | "Leaves across" | ""
  rows       | "Leaves down"   | ""
  strip      | "Cut off"       | "to be folded by itself, and nested"
  sheets     | "Sheets"        | "nested in each gathering"
  gatherings | "Gatherings"    | "in the part that you're checking"
  first_page | "First page"    | "of the first of those"
}

pub type SheetScreen {
  field: Field = :format,
  entry: Entry = Entry.new(),
  viewport: Viewport = Viewport {},
}

pub fn SheetScreen.new() -> SheetScreen { SheetScreen {} }

fn Field.number(self, current: Shape) -> Int? {
  match self {
    :format | :strip => none
    :columns => current.extent.columns
    :rows => current.extent.rows
    :sheets => current.sheets
    :gatherings => current.gatherings
    :first_page => current.first_page
  }
}

fn Field.with_number(self, current: Shape, number: Int) -> Shape {
  match self {
    :format | :strip => current
    :columns => Shape { ..current, extent: Extent { ..current.extent, columns: number } }
    :rows => Shape { ..current, extent: Extent { ..current.extent, rows: number } }
    :sheets => Shape { ..current, sheets: number }
    :gatherings => Shape { ..current, gatherings: number }
    :first_page => Shape { ..current, first_page: number }
  }
}

fn Field.stepped(self, current: Shape, step: Int) -> Shape {
  if @number(current) is some(number) { return @with_number(current, number + step) }
  if self is :strip {
    strips = current.possible_strips()
    at = strips.find(current.strip) else panic("a plan's strip is a possible one")
    return Shape { ..current, strip: strips[cycled(at, step, strips.size)] }
  }

  format = current.format() else return current.in_format(:octavo)
  current.in_format(Format.all[cycled(Int(format), step, Format.all.size)])
}

fn Field.value(self, current: Shape) -> Text {
  if @number(current) is some(number) { return "{number}" }
  if self is :format {
    return if current.format() is some(format) { format.title } else { "your own" }
  }

  wording.strip(current.extent, current.strip else return "nothing")
}

// Returns false if the shape was refused.
fn reshape(edit plan: Plan, wanted: Shape, edit notice: Text) -> ignorable Bool {
  plan.reshape(wanted) catch problem {
    notice = refusals.of_edit(problem, plan.shape)
    return false
  }

  true
}

// Applies a number that has been typed. Returns false if it was refused.
pub fn SheetScreen.finish(edit self, edit plan: Plan, edit notice: Text) -> ignorable Bool {
  number = @entry.finish() else return true
  reshape(edit plan, @field.with_number(plan.shape, number), edit notice)
}

pub fn SheetScreen.show(edit self, edit plan: Plan, edit notice: Text) {
  for field in Field.all { @show_field(field, plan.shape) }
  ui.label("")
  @viewport.show(faces.formes(plan.sheet(0, 0), plan.shape.strip.map(strip => Guide.cut(strip))))

  if @field.number(plan.shape) is not none { @entry.read_keys() }
  for (key, step) in [(Key.up, -1), (:down, 1), (:enter, 1)] {
    if ui.is_pressed(key) and @finish(edit plan, edit notice) {
      @field = Field.all[cycled(Int(@field), step, Field.all.size)]
    }
  }

  for (key, step) in [(Key.left, -1), (:right, 1)] {
    if ui.is_pressed(key) and @finish(edit plan, edit notice) {
      reshape(edit plan, @field.stepped(plan.shape, step), edit notice)
    }
  }
}

fn SheetScreen.show_field(self, field: Field, current: Shape) {
  is_chosen = field == @field
  value = if is_chosen and not @entry.digits.is_empty() {
    "{@entry.digits}_"
  } else {
    field.value(current)
  }

  ui.styled_text(
    [
      Run { text: field.title.pad_end(14) },
      Run {
        text: " {value.pad_end(19)} ",
        style: if is_chosen { picture.selected } else { picture.strong },
      },
      Run { text: " {field.hint}", style: picture.muted },
    ],
    wraps: false,
  )
}
