test "pages are listed singly or in runs, in either direction" {
  expect parse("").is_empty()
  expect typed(parse(" 1-3, 7  6–5 ")).map(page => page.number) == [1, 2, 3, 7, 6, 5]
}

test "a mark turns every page of its run" {
  expect typed(parse("2-1V 3s 4f 5")).map(page => page.head)
    == [:down, :down, :to_spine, :to_fore_edge, :up]
}

test "dots are a word by themselves" {
  expect parse("... 2,…,...") == [:dots, :page(Page { number: 2 }), :dots, :dots]
}

test "anything else is refused, by name" {
  word = each(
    "0",
    "100000",
    "99999999999999999999",
    "-3",
    "3-",
    "1-2-3",
    "3v-4",
    "3vv",
    "v",
    "iv",
    "+3",
    "é",
    "1...16",
    "...v",
    "..",
    "....",
    "……",
    "1…",
  )
  expect parse("1 {word} 2") fails ListError.unreadable(word)
}

test "a list that no book could have is refused" {
  expect parse("1-8192").size == 8192
  expect parse("1-8192 1") fails ListError.too_long
}

test "dots don't count towards that limit" {
  expect typed(parse("... 1-8192 ...")).size == 8192
  expect parse("... 1-8192 ... 1") fails ListError.too_long
}

test "runs are written short" {
  expect format(typed(parse("1 2 3 4v 8v 7v 6v 9 9"))) == "1-3 4v 8-6v 9 9"
}

type Number = Int where 1 <= it <= 4

test "what's written reads back the same" (drawn: List<(Number, Head)>) {
  listed = drawn.map(((number, head)) => Page { number, head })
  expect parse(format(listed)) == listed.map(page => Item.page(page))
}

test "a shortened run is read as running backwards" {
  expect typed(parse("169-76")) == List.filled_by(94, at => Page { number: 169 - at })
}
