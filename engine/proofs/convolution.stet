part of row

// The value of the first `count` sums, each at the place of its limb.
spec fn weighted(sums: [i128], count: Int) -> Int {
  decreases count

  if count <= 0 { return 0 }
  weighted(sums, count - 1) + big.place_value(2 * (count - 1)) * (sums.get(count - 1) else 0)
}

// These three are `Row.products` for parts of the rows. This takes one plane of each.
spec fn limb_products(first: [u64], second: [u64], column: Int, count: Int) -> Int {
  decreases count

  if count <= 0 { return 0 }
  at = count - 1
  limb_products(first, second, column, at)
    + limb_or_zero(first, at) * limb_or_zero(second, column - at)
}

// One plane of the first row, and the lowest `k` of the second.
spec fn plane_products(first: [u64], second: [List<u64>], k: Int, column: Int, count: Int) -> Int {
  claim if k == 0 { result == 0 }
  decreases count

  if count <= 0 { return 0 }
  at = count - 1
  plane_products(first, second, k, column, at)
    + limb_or_zero(first, at) * low_value(second, k, column - at)
}

// The lowest `j` planes of the first row, and all of the second.
spec fn low_products(first: [List<u64>], j: Int, second: Row, column: Int, count: Int) -> Int {
  claim if j == 0 { result == 0 }
  decreases count

  if count <= 0 { return 0 }
  at = count - 1
  low_products(first, j, second, column, at) + low_value(first, j, at) * second.value(column - at)
}

proof fn adding_two_sums(before: [i128], after: [i128], at: Int, low: Int, high: Int, count: Int) {
  require after.size == before.size, 0 <= at, 0 <= count <= before.size
  require every index, sum in before {
    after[index] == sum + if index == at { low } else if index == at + 1 { high } else { 0 }
  }

  claim weighted(after, count)
    == weighted(before, count)
      + (if count > at { big.place_value(2 * at) * low } else { 0 })
      + if count > at + 1 { big.place_value(2 * at) * (1 << 64) * high } else { 0 }
  decreases count

  if count > 0 { adding_two_sums(before, after, at, low, high, count - 1) }
}

proof fn later_products_are_zero(first: [u64], second: [u64], column: Int, count: Int) {
  spec last = min(first.size, column + 1)

  require count >= last

  claim limb_products(first, second, column, count) == limb_products(first, second, column, last)
}

proof fn one_more_second_plane(first: [u64], second: [List<u64>], k: Int, column: Int, count: Int) {
  require 0 <= k < second.size
  claim plane_products(first, second, k + 1, column, count)
    == plane_products(first, second, k, column, count)
      + big.place_value(2 * k) * limb_products(first, second[k], column, count)
  decreases count

  if count > 0 { one_more_second_plane(first, second, k, column, count - 1) }
}

proof fn one_more_pair_of_planes(first: [u64], j: Int, second: [List<u64>], k: Int, column: Int) {
  require 0 <= j, 0 <= k < second.size
  claim big.place_value(2 * j) * plane_products(first, second, k + 1, column, column + 1)
    == big.place_value(2 * j) * plane_products(first, second, k, column, column + 1)
      + big.place_value(2 * (j + k)) * limb_products(first, second[k], column, first.size)

  one_more_second_plane(first, second, k, column, column + 1)
  later_products_are_zero(first, second[k], column, first.size)
  big.place_value_of_sum(2 * j, 2 * k)
}

proof fn one_more_first_plane(first: [List<u64>], j: Int, second: Row, column: Int, count: Int) {
  require 0 <= j < first.size
  claim low_products(first, j + 1, second, column, count)
    == low_products(first, j, second, column, count)
      + big.place_value(2 * j) * plane_products(
        first[j],
        second.planes,
        second.planes.size,
        column,
        count,
      )
  decreases count

  if count > 0 { one_more_first_plane(first, j, second, column, count - 1) }
}

proof fn all_planes_give_the_products(first: Row, second: Row, column: Int, count: Int) {
  claim low_products(first.planes, first.planes.size, second, column, count)
    == first.products(second, column, count)
}
