test "a sum of rows has the sum of the cells in each column" (
  first: Row,
  second: Row,
  shift: u8,
  columns: u8,
) {
  sum = first.plus_shifted(second, shift, columns)
  for column in 0..Int(columns) {
    expect sum.cell(column) == first.cell(column).add(second.cell(column - shift))
  }

  expect sum.cell(-1).is_zero() and sum.cell(columns).is_zero()
}

test "a carry runs through every plane and into a new one" {
  full = Row { planes: [[u64.max_value()], [u64.max_value()]] }
  expect full.plus_shifted(Row.ones(1), 0, 1).cell(0) == Nat.from_u64(1).shl(128)
}

test "a row that's shifted past the last column adds nothing" {
  expect Row.ones(2).plus_shifted(Row.ones(2), i128.max_value(), 2) == Row.ones(2)
}

fn check_convolution(first: Row, second: Row, column: Int) {
  var expected = Nat.zero()
  for at in 0..=column {
    expected = expected.add(first.cell(at).mul(second.cell(column - at)))
  }

  expect first.convolve_at(second, column) == expected
}

test "a convolution is the sum of the products of the cells" (first: Row, second: Row, column: u8) {
  check_convolution(first, second, column)
}

test "a convolution of the largest cells keeps its last carry" {
  full = Row {
    planes: List.filled(each(3, many_planes, many_planes + 1), List.filled(5, u64.max_value())),
  }

  check_convolution(full, full, 4)
}

test "the cells that are put in a row are read back" (cells: List<Nat>) {
  var row = Row.zero()
  for column, cell in cells { row.put(column, cell, cells.size) }
  expect List.filled_by(cells.size, column => row.cell(column)) == cells
  expect row.plane_count() == (cells.map(cell => cell.limbs.size).max() else 0)
}
