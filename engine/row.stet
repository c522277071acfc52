// A row of large integers, with one for each column of the table.
//
// A List<Nat> would take an allocation for every cell. Here plane k holds the k-th 64-bit limb of
// every cell, so rows are added in flat loops, and a row gains a plane only when a cell needs one.

part proofs/row, proofs/convolution

import big { Nat }

// Weights can make cells so long that `Nat.mul` is far faster than taking every pair of planes.
const many_planes = 64

// Any limb that isn't stored is 0, so `Row {}` is 0 in every column.
pub type Row { planes: List<List<u64>> = [] }

pub spec fn Row.value(self, column: Int) -> Int { low_value(@planes, @planes.size, column) }

// The memory that its numbers take.
pub spec fn Row.bytes(self) -> Int { 8 * @planes.sum(plane => plane.size) }

// The first `count` terms of `convolve_at`.
pub spec fn Row.products(self, other: Row, column: Int, count: Int) -> Int {
  decreases count

  if count <= 0 { return 0 }
  @products(other, column, count - 1) + @value(count - 1) * other.value(column - (count - 1))
}

pub fn Row.zero() -> Row {
  claim every column: Int { result.value(column) == 0 }

  Row {}
}

// A row with 1 in its first `count` columns.
pub fn Row.ones(count: Size) -> Row {
  claim every column: Int {
    result.value(column) == if 0 <= column < count { 1 } else { 0 }
  }

  Row { planes: [List.filled(count, u64(1))] }
}

pub fn Row.plane_count(self) -> Size { @planes.size }

pub fn Row.cell(self, column: Int) -> Nat {
  claim result.value() == @value(column)

  limbs = @planes.map(plane => limb(plane, column))
  proof low_value_of_limbs(@planes, limbs, limbs.size, column)
  Nat.from_limbs(limbs)
}

// Sets one cell. Any plane that it needs is made with this many columns.
pub fn Row.put(edit self, column: Size, number: Nat, columns: Size) {
  claim every at: Int {
    @value(at) == if at == column { number.value() } else { (old self).value(at) }
  }

  count = max(@planes.size, number.limbs.size)
  for k in 0..count {
    invariant is_put(old @planes, @planes, column, number.limbs, k)

    if k == @planes.size { @planes.push(List.filled(columns, u64(0))) }
    @planes[k][column] = limb(number.limbs, k)
  }

  prove every at: Int {
    @value(at) == if at == column { number.value() } else { (old self).value(at) }
  } by {
    putting_sets_one_cell(old @planes, @planes, column, number.limbs, at)
  }
}

// The first `columns` columns of this row plus another, which is moved `shift` columns to the
// right.
pub fn Row.plus_shifted(self, other: Row, shift: i128, columns: Size) -> Row {
  require shift >= 0
  claim every column in 0..columns {
    result.value(column)
      == @value(column) + if column >= shift { other.value(column - shift) } else { 0 }
  }

  claim result.bytes() == 8 * columns * result.plane_count()

  offset = Size(min(shift, columns))
  var planes = List<List<u64>>(), carries = List.filled(columns, u64(0))
  for k in 0..max(@planes.size, other.planes.size) {
    invariant every column in 0..columns {
      is_partial_sum(@planes, other.planes, offset, planes, carries[column], column)
    }

    invariant planes.sum(plane => plane.size) == columns * planes.size

    spec carried_in = carries
    sums = add_planes(@plane(k), other.plane(k), offset, edit carries)
    prove every column in 0..columns {
      is_partial_sum(@planes, other.planes, offset, planes + [sums], carries[column], column)
    } by {
      one_more_plane(
        @planes,
        other.planes,
        offset,
        planes,
        sums,
        carried_in[column],
        carries[column],
        column,
      )
    }

    planes.push(sums)
  }

  spec lower = planes
  spec top = carries
  if carries.any(carry => carry != 0) { planes.push(carries) }
  prove every column in 0..columns {
    low_value(planes, planes.size, column)
      == @value(column) + if column >= offset { other.value(column - offset) } else { 0 }
  } by {
    missing_planes_add_nothing(@planes, lower.size, column)
    a_new_plane_is_above_the_rest(lower, top, lower.size, column)
  }

  Row { planes }
}

// The sum of the products of a cell here and a cell of `other`, whose columns add up to `column`.
pub fn Row.convolve_at(self, other: Row, column: Int) -> Nat {
  spec terms = column + 1
  claim result.value() == @products(other, column, terms)

  if min(@planes.size, other.planes.size) > many_planes { return @convolve_cells(other, column) }

  // A sum for each limb of the result. The carries between them are left until the end.
  var sums = List.filled(@planes.size + other.planes.size, i128(0))
  for j, first in @planes {
    invariant weighted(sums, sums.size) == low_products(@planes, j, other, column, terms)

    for k, second in other.planes {
      invariant weighted(sums, sums.size)
        == low_products(@planes, j, other, column, terms)
          + big.place_value(2 * j) * plane_products(first, other.planes, k, column, terms)

      var low: i128 = 0, high: i128 = 0
      for at, factor in first {
        invariant low + (1 << 64) * high == limb_products(first, second, column, at)

        partner = limb(second, column - at)
        low += factor *% partner
        high += factor.mul_high(partner)
      }

      spec before = sums
      sums[j + k] += low
      sums[j + k + 1] += high
      proof adding_two_sums(before, sums, j + k, low, high, sums.size)
      proof one_more_pair_of_planes(first, j, other.planes, k, column)
    }

    proof one_more_first_plane(@planes, j, other, column, terms)
  }

  proof all_planes_give_the_products(self, other, column, terms)

  carry_through(sums)
}

fn Row.convolve_cells(self, other: Row, column: Int) -> Nat {
  spec terms = column + 1
  claim result.value() == @products(other, column, terms)

  var total = Nat.zero()
  for at in 0..column + 1 { total = total.add(@cell(at).mul(other.cell(column - at))) }

  total
}

fn carry_through(sums: [i128]) -> Nat {
  claim result.value() == weighted(sums, sums.size)

  var limbs = List<u64>(), carry: i128 = 0
  for at, sum in sums {
    invariant limbs.size == at
    invariant big.limbs_value(limbs) + big.place_value(2 * at) * carry == weighted(sums, at)

    low = u64.wrap(sum + carry)
    proof big.value_after_push(limbs, low)
    limbs.push(low)
    carry = (sum + carry) >> 64
  }

  limbs.push(u64(carry))
  Nat.from_limbs(limbs)
}

fn add_planes(first: [u64], second: [u64], offset: Size, edit carries: [u64]) -> List<u64> {
  claim result.size == carries.size
  claim every column in 0..carries.size {
    result[column] + (1 << 64) * carries[column]
      == limb_or_zero(first, column) + limb_or_zero(second, column - offset) + (old carries)[column]
  }

  var sums = List.filled(carries.size, u64(0))
  for column in 0..carries.size {
    sum = i128(limb(first, column)) + limb(second, column - offset) + carries[column]
    sums[column] = u64.wrap(sum)
    carries[column] = u64(sum >> 64)
  }

  sums
}

fn Row.plane(self, k: Int) -> [u64] { @planes.get(k) else [] }

fn limb(plane: [u64], column: Int) -> u64 { plane.get(column) else 0 }
