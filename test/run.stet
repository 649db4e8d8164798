// Types into the built program, PROGRAM, on a terminal of its own, and checks what it draws.
import exec
import net
import settings
import tasks
import extra/tui

// Plays the program's output on `screen`, which is a terminal emulator, until that shows `text`.
fn wait_for(terminal: net.Conn, edit screen: tui.Pane, text: Str) {
  while not screen.frame(0).text().contains(text) {
    output = tasks.limit_waits(30s, () => terminal.next()) catch _ { none }
    _ = screen.push(output else panic("it didn't show {text}, but {screen.frame(0).text()}"))
  }
}

// Runs the program once. Each exchange is some keys, and the text that they should bring up.
fn play(exchanges: [(Str, Str)]) {
  program = settings.program("PROGRAM") else panic("PROGRAM isn't set")
  options = exec.Start {
    input: :terminal,
    output: :terminal,
    rows: 24,
    columns: 80,
    input_permit: exec.any_input(),
  }

  :started(child) = exec.start(program, options) else panic("it didn't start")
  terminal = Exec.stream(child, :input) else panic("it has no terminal")
  var screen = tui.Pane.new(80, 24, 0)
  wait_for(terminal, edit screen, "octavo")
  for (keys, text) in exchanges {
    terminal.add(keys.bytes)
    wait_for(terminal, edit screen, text)
  }

  terminal.add("q".bytes)

  // Read to the end, since it can't end while the terminal's buffer is full.
  while tasks.limit_waits(30s, () => terminal.next()) is not none {}
  if not exec.wait_for_end(child) is :exited(0) { panic("it didn't end cleanly") }
}

// A paste that lists 4,096 pages in gatherings of this size, each with its second half first.
fn halves_exchanged(size: Int) -> Text {
  runs = List.filled_by(4096 / size, at => {
    (start, middle) = (at * size, at * size + size / 2)
    "{middle + 1}-{start + size} {start + 1}-{middle}"
  })

  "\x1b[200~{runs.join(" ")}\x1b[201~"
}

fn main() {
  // The example in README.md.
  play([
    ("\x1b[A\x1b[A4\r", "type pages 1-64"),
    ("\t\t\t1-16 25-32 17-24 33-62\r", "Fault 2: gathering 4 (pages 49-64)"),
    ("\r", "Step 4 of 6, gathering 2: (wrong) Fold the right half behind the left."),
  ])

  // One misfolded octavo gathering.
  play([
    ("\t\t\t9-16 1-8\r", "Any one of 2 mistakes would explain"),
    ("\r", "(wrong) Fold the right half behind the left."),
  ])

  // A long search: 2,048 leaves, with 16 cut sheets in each gathering.
  play([
    ("\r2\r2\r\x1b[C\r16\r32\r", "type pages 1-4096"),
    ("\t\t\t1-3968 4096-3969v\r", "One mistake would explain"),
    ("\r\x1b[F", "Sew through the spine"),
  ])

  // The most slips to try either way up: 16 cut sheets in one gathering, which is inside out.
  play([
    ("\r16\r8\r\x1b[C\r16\r", "type pages 1-4096"),
    ("\t\t\t2049-4096 1-2048\r", "One mistake would explain"),
    ("\r", "(wrong) Fold the gathering inside out"),
  ])

  // The longest duodecimo, with its last strip in the gathering before.
  play([
    ("\x1b[C\r\r\r\r\r170\r", "type pages 1-4080"),
    ("\t\t\t1-4044 4065-4072 4045-4064 4073-4080\r", "One mistake would explain"),
    ("\r", "(wrong) Nest the strip from gathering 170"),
  ])

  // The largest sheet.
  play([
    ("\r16\r16\r\r8\r", "type pages 1-4096"),
    ("\t\t\t4096-1v\r", "One mistake would explain"),
    ("\r\x1b[H\x1b[C", "Step 2 of"),
  ])

  // The most gatherings, on the highest pages.
  play([
    ("\r2\r1\r\r\r1024\r95904\r", "type pages 95904-99999"),
    ("\t\t\t95908-99999 95904-95907\r", "One mistake would explain"),
    ("\r", "(wrong) Put the gatherings together."),
  ])

  // The longest octavo, with every gathering misfolded.
  play([
    ("\r\r\r\r\r256\r", "type pages 1-4096"),
    ("\t\t\t{halves_exchanged(16)}\r", "256 faults, in 256 of 256 gatherings."),
    ("\x1b[F\r", "Step 3 of 6, gathering 256: (wrong)"),
  ])

  // The most faults.
  play([
    ("\r2\r1\r\r\r1024\r", "type pages 1-4096"),
    ("\t\t\t{halves_exchanged(4)}\r", "1024 faults, in 1024 of 1024 gatherings."),
    ("\x1b[F\r", "gathering 1024: (wrong)"),
  ])

  // The longest octavo, with a typed layout that spoils every gathering, and a leaf from elsewhere.
  play([
    ("\t\t15 2 3 14 10 7 6 11 13 4 1 16 12 5 8 9\r\t\t\t\t", "this layout gives 9-16 1-8"),
    ("\x1b[C", "That would lose your typed layout."),
    ("\r\r\r\r\r256\r", "this layout gives 9-16 1-8 25-32"),
    ("\t\t\t{halves_exchanged(16)} 9001-9002\r", "256 faults, in 256 of 256 gatherings."),
  ])

  // The slowest search that she can go on typing after. Repeated at each key, it would take
  // minutes.
  play([
    ("\r8\r8\r\x1b[C\r16\r2\r", "type pages 1-4096"),
    ("\t\t\t1025-2048 1-1024 ", "2 faults, in 2 of 2 gatherings."),
    ("{List.filled_by(100, at => "{2049 + at}").join(" ")}-4096\r", "One mistake would explain"),
  ])

  // Dots for nearly all of the longest octavo.
  play([
    ("\r\r\r\r\r256\r", "type pages 1-4096"),
    ("\t\t\t... 4089-4096 4081-4088\r", "The other 255 gatherings are complete"),
    ("\r", "Step 1279 of 1282, gathering 256: (wrong)"),
  ])

  // The most pages that can be typed, with dots before each, and a whole book for them to add.
  play([
    ("\r\r\r\r\r256\r", "type pages 1-4096"),
    (
      "\t\t\t\x1b[200~{List.filled_by(8192, at => "... {10_000 + at}").join(" ")}\x1b[201~\r",
      "Gathering 256 (pages 4081-4096)",
    ),
  ])

  // The most dots that can each look through nearly the whole book for their run.
  play([
    ("\r\r\r\r\r256\r", "type pages 1-4096"),
    ("\t\t\t\x1b[200~2 {"1 ... 4096 ".repeat(4095)}\x1b[201~", "The dots beside 1 are unclear."),
    ("\r", "Joined, as intended"),
  ])
}
