test "each usual format is allowed, and is known by its shape" {
  format = each(Format.all)
  expect format.shape().refusal() is none
  expect Shape { ..format.shape(), gatherings: 3, first_page: 17 }.format() == format
}

test "a duodecimo has a main piece of eight leaves, with four inside it" {
  shape = Format.duodecimo.shape()
  expect shape.sections().map(section => shape.extent_of(section.piece).leaf_count()) == [8, 4]
}

test "a section is found again by its sheet and its piece" {
  shape = Shape { ..each(Format.quarto, :duodecimo).shape(), sheets: 3 }
  for at, section in shape.sections() { expect shape.index_of(section.sheet, section.piece) == at }
}

test "no piece is left as a single leaf" {
  expect Shape { extent: Extent { columns: 1, rows: 1 } }.refusal() == :lone_leaf
  expect Format.folio.shape().possible_strips() == [none]
  expect Format.quarto.shape().possible_strips().size == 5
}

test "the limits are exact" {
  octavo = Format.octavo.shape()
  expect Shape { ..octavo, gatherings: 256 }.refusal() is none
  expect Shape { ..octavo, gatherings: 257 }.refusal() == :too_long
  expect Shape { ..octavo, gatherings: 0 }.refusal() == :no_gatherings
  expect Shape { ..octavo, first_page: 99_984 }.refusal() is none
  expect Shape { ..octavo, first_page: each(0, 99_985) }.refusal() == :bad_page
  expect Shape { ..octavo, sheets: each(0, 17) }.refusal() == :bad_sheets
  expect Shape { extent: Extent { columns: 17, rows: 1 } }.refusal() == :bad_side
}

test "any numbers at all are accepted or refused" (shape: Shape) {
  expect shape.refusal() is not none or 4 <= shape.page_count() <= 2 * max_leaves
}
