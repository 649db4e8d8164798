// Typing a number, one key at a time.
import extra/term_ui as ui

// This is one more than any number that a field accepts has, so that a longer one is refused.
const max_digits = 6

pub type Entry { pub readonly digits: Text = "" }

pub fn Entry.new() -> Entry { Entry {} }

pub fn Entry.read_keys(edit self) {
  for digit in "0123456789".chars {
    if ui.is_pressed(:char(digit)) and @digits.size < max_digits { @digits.push_char(digit) }
  }

  if ui.is_pressed(:backspace) { _ = @digits.pop() }
  if ui.is_pressed(:escape) { @digits.clear() }
}

// The number that has been typed, if any. The entry then starts again.
pub fn Entry.finish(edit self) -> Int? { replace(edit @digits, "").to_int() }

// The next or the previous of `count` choices, going round at the ends.
pub fn cycled(choice: Int, step: Int, count: Int) -> Int { (choice + step).floor_mod(count) }
