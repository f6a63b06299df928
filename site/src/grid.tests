fn block(left: Int, top: Int, columns: Columns, inches: Inches, page: PageNumber = 1) -> Block {
  Block { spot: Spot { page, left, top }, size: AdSize { columns, inches } }
}

test "a block may touch each margin, but not cross it" {
  expect block(0, 0, 5, 12).is_inside_margin()
  expect block(3, 9, 2, 3).is_inside_margin()
  expect not block(-1, 0, 2, 3).is_inside_margin()
  expect not block(0, -1, 2, 3).is_inside_margin()
  expect not block(4, 9, 2, 3).is_inside_margin()
  expect not block(3, 10, 2, 3).is_inside_margin()
  expect not block(Int.max_value(), 0, 2, 3).is_inside_margin()
}

test "blocks overlap only if they share a cell" {
  expect block(0, 0, 2, 3).overlaps(block(1, 2, 2, 3))
  expect block(0, 5, 5, 1).overlaps(block(2, 0, 1, 12))
  expect not block(0, 0, 2, 3).overlaps(block(2, 0, 2, 3))
  expect not block(0, 0, 2, 3).overlaps(block(0, 3, 2, 3))
  expect not block(0, 0, 2, 3).overlaps(block(0, 0, 2, 3, page: 2))
}
