test "a sum of rows has the sum of the cells in each column" (
  first: Row,
  second: Row,
  shift: u8,
  columns: u8,
) {
  sum = first.plus_shifted(second, shift, columns)
  for column in 0..Int(columns) {
    expect sum.cell(column) == first.cell(column).add(second.cell(column - shift))
  }

  expect sum.cell(-1).is_zero() and sum.cell(columns).is_zero()
}

test "a carry runs through every plane and into a new one" {
  full = Row { planes: [[u64.max_value()], [u64.max_value()]] }
  expect full.plus_shifted(Row.ones(1), 0, 1).cell(0) == Nat.from_u64(1).shl(128)
}

test "a row that's shifted past the last column adds nothing" {
  expect Row.ones(2).plus_shifted(Row.ones(2), i128.max_value(), 2) == Row.ones(2)
}
