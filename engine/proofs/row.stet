part of row

spec fn limb_or_zero(plane: [u64], column: Int) -> u64 { plane.get(column) else 0 }

spec fn limb_at(planes: [List<u64>], k: Int, column: Int) -> u64 {
  if 0 <= k < planes.size { limb_or_zero(planes[k], column) } else { 0 }
}

// The value of a cell's lowest `count` limbs.
spec fn low_value(planes: [List<u64>], count: Int, column: Int) -> Int {
  claim if column < 0 { result == 0 }
  decreases count

  if count <= 0 { return 0 }
  low_value(planes, count - 1, column)
    + big.place_value(2 * (count - 1)) * limb_at(planes, count - 1, column)
}

proof fn missing_planes_add_nothing(planes: [List<u64>], count: Int, column: Int) {
  require count >= planes.size
  claim low_value(planes, count, column) == low_value(planes, planes.size, column)
}

proof fn a_new_plane_is_above_the_rest(
  planes: [List<u64>],
  top: List<u64>,
  count: Int,
  column: Int,
) {
  require count <= planes.size
  claim low_value(planes + [top], count, column) == low_value(planes, count, column)
}

proof fn low_value_of_limbs(planes: [List<u64>], limbs: [u64], count: Int, column: Int) {
  require 0 <= count <= limbs.size
  require every k in 0..limbs.size { limbs[k] == limb_at(planes, k, column) }
  claim big.limbs_value(limbs[..count]) == low_value(planes, count, column)
  decreases count

  if count > 0 {
    low_value_of_limbs(planes, limbs, count - 1, column)
    big.prefix_value_step(limbs, count - 1)
  }
}

// In one column, `done` and a carry make the sum of as many planes of two rows.
spec fn is_partial_sum(
  first: [List<u64>],
  second: [List<u64>],
  offset: Int,
  done: [List<u64>],
  carry: Int,
  column: Int,
) -> Bool {
  low_value(done, done.size, column) + big.place_value(2 * done.size) * carry
    == low_value(first, done.size, column)
      + if column >= offset { low_value(second, done.size, column - offset) } else { 0 }
}

proof fn one_more_plane(
  first: [List<u64>],
  second: [List<u64>],
  offset: Int,
  done: [List<u64>],
  sums: List<u64>,
  carry_in: Int,
  carry_out: Int,
  column: Int,
) {
  require is_partial_sum(first, second, offset, done, carry_in, column)
  require limb_or_zero(sums, column) + (1 << 64) * carry_out
    == limb_at(first, done.size, column) + limb_at(second, done.size, column - offset) + carry_in
  claim is_partial_sum(first, second, offset, done + [sums], carry_out, column)

  a_new_plane_is_above_the_rest(done, sums, done.size, column)
}

// The lowest `count` limbs of one cell are these, and no other limb has changed.
spec fn is_put(
  before: [List<u64>],
  after: [List<u64>],
  column: Int,
  limbs: [u64],
  count: Int,
) -> Bool {
  every k: Size {
    every at: Int {
      limb_at(after, k, at)
        == if at == column and k < count { limb_or_zero(limbs, k) } else { limb_at(before, k, at) }
    }
  }
}

proof fn the_limbs_give_the_value(
  before: [List<u64>],
  after: [List<u64>],
  column: Int,
  limbs: [u64],
  at: Int,
  count: Size,
) {
  require is_put(before, after, column, limbs, after.size), count <= after.size
  require Int.min_value() <= at <= Int.max_value()
  claim low_value(after, count, at)
    == if at == column {
      big.limbs_value(limbs[..min(count, limbs.size)])
    } else {
      low_value(before, count, at)
    }

  decreases count

  if count == 0 { return }
  the_limbs_give_the_value(before, after, column, limbs, at, count - 1)
  if count <= limbs.size { big.prefix_value_step(limbs, count - 1) }
}

proof fn putting_sets_one_cell(
  before: [List<u64>],
  after: [List<u64>],
  column: Int,
  limbs: [u64],
  at: Int,
) {
  require is_put(before, after, column, limbs, after.size)
  require max(before.size, limbs.size) <= after.size <= Size.max_items()
  require Int.min_value() <= at <= Int.max_value()
  claim low_value(after, after.size, at)
    == if at == column { big.limbs_value(limbs) } else { low_value(before, before.size, at) }

  the_limbs_give_the_value(before, after, column, limbs, at, after.size)
  missing_planes_add_nothing(before, after.size, at)
}
