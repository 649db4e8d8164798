import ./keyboard { Running, after, back_tab, misimposed, to_copy, to_layout, to_line }
import ./paper { Leaf }

test "Tab goes round the screens, and Shift-Tab goes back" {
  expect after("\t".repeat(6)) == after("")
  expect after("\t\t" + back_tab) == after("\t")
}

test "q quits from every screen but the one where pages are typed" {
  tabs = each(0..6)
  var running = Running()
  running.press("\t".repeat(tabs) + "q")
  expect running.session.has_quit() == (tabs != 3)
}

type Columns = Int where 1 <= it <= 100
type Rows = Int where 1 <= it <= 30
type Presses = List<u8> where it.size <= 60

const keys: List<Text> = [
  "\t",
  "\t",
  keyboard.back_tab,
  keyboard.up,
  keyboard.down,
  keyboard.left,
  keyboard.right,
  keyboard.right,
  keyboard.page_down,
  keyboard.end_key,
  "\r",
  keyboard.backspace,
  " ",
  "1",
  "2",
  "3",
  "0",
  "l",
  "t",
  "b",
  "+",
  "-",
  "h",
  "n",
  "w",
  "m",
  "i",
  "[",
  "]",
  ">",
  "v",
  "é",
]

test "no keys can make it panic or show a stale verdict, on any size of screen" (
  presses: Presses,
  columns: Columns,
  rows: Rows,
  start: u8,
) {
  set_time_limit(120s)
  var running = Running((columns, rows))
  running.press(to_copy + "9-16 1-8" + "\t".repeat(start % 6))
  for press in presses {
    running.press(keys[press % keys.size])
    app = running.app
    expect app.examined.plan == app.plan and app.examined.listed == app.listed
  }
}

test "whichever key ends a number that's refused, it does nothing else" {
  place = each(
    to_line("Leaves across"),
    to_line("Leaves down"),
    to_line("Sheets"),
    to_line("Gatherings"),
    to_line("First page"),
    to_layout,
  )
  var running = Running()
  running.press(place)

  before = running.app
  key = keys[each(0..keys.size)]
  running.press("999999" + key)
  app = running.app

  // h turns a head, and leaves the number half typed.
  expect app.plan == before.plan or key == "h"
  if not app.notice.is_empty() { expect app == App { ..before, notice: app.notice } }
}

test "whatever was typed on the layout, w leaves none of it behind" (presses: Presses) {
  var running = Running()
  typed =
    presses.map(press => keys[press % keys.size]).filter(key => key != "\t" and key != back_tab)
  running.press("{to_layout}{typed.join("")}w\t")
  expect running.app.plan == App.new().plan and running.app.screen is :seen
}

// What's printed on each of the first gathering's sheets, with its pages counted from 0.
fn printed(made: Plan) -> List<Leaf> {
  first = made.shape.first_page
  List
    .filled_by(made.shape.sheets, sheet => made.sheet(0, sheet))
    .flat_map(it => it.leaves)
    .map(it => {
      Leaf {
        ..it.leaf,
        front_page: it.leaf.front_page - first,
        back_page: it.leaf.back_page - first,
      }
    })
}

test "no key but w loses a typed layout, and none changes it away from Layout" (presses: Presses) {
  set_time_limit(120s)
  var running = Running()
  running.press(misimposed)
  for press in presses {
    (key, screen, before) = (keys[press % keys.size], running.app.screen, printed(running.app.plan))
    if screen is :layout and key == "w" { continue }
    running.press(key)
    expect running.app.plan.is_layout_typed
    expect screen is :layout or printed(running.app.plan) == before
  }
}

const readme: [u8] = embed "../README.md"

test "README.md's example has the real screens" {
  var running = Running()
  for pressed in ["{keyboard.up}{keyboard.up}4\r", "\t\t\t1-16 25-32 17-24 33-62\r", "\r"] {
    screen = keyboard.lines_of(running.press(pressed)).join("\n")
    expect readme.contains("```\n{screen}\n```")
  }
}
