// Adds up the table's size as it's built, and refuses the problem as soon as that passes the limit.

import ./problem { Refusal, Whole }

// Estimates of what a fork, a tally and a plane take apart from their numbers.
const fork_overhead = 160
const tally_overhead = 160
const plane_overhead = 64
const word_size = 8

// A plane's place in its row's list, which may have room for twice as many.
const list_entry = 48

// The allocator was measured to round a block up in three ways, by the bytes that it has to hold.
// A small block grows by a third or less. Every medium block takes the most that one can hold, and
// a header. A large block has a header too, and is then rounded up to an odd number of lines.
const most_in_small_block = 1360
const most_in_medium_block = 2048
const medium_header = 32
const large_header = 16
const line_size = 64

// The planes' shortfall is charged only beyond this much. So it raises the limit that a problem
// needs only where the table would really pass it.
const free_shortfall = 1 << 20

// A plane is always charged its `estimate`, and really takes up to `shortfall` more.
data PlaneSize { estimate: i128, shortfall: i128 }

pub type Meter {
  limit: Whole,
  used: Whole,
  plane: PlaneSize,
  // The shortfall of all the planes so far.
  shortfall: i128 = 0,
  // Memory that's in `used` but has been freed, and so can make up for a shortfall.
  freed: i128 = 0,
} where used <= limit

pub spec fn Meter.room(self) -> Int { @limit - @used }

// It counts at least 8 bytes for each cell of a plane that has this many columns.
pub spec fn Meter.covers(self, columns: Int) -> Bool { @plane.estimate >= 8 * columns }

// It's the earlier meter, after counting at least this many more planes.
pub spec fn Meter.has_counted(self, earlier: Meter, planes: Int) -> Bool {
  @plane == earlier.plane and @room() <= earlier.room() - @plane.estimate * planes
}

// Fails if this many steps can't fit, whatever the budget. Each step has a fork at least.
pub fn check_steps(limit: Whole, steps: Size) fails Refusal {
  if i128(fork_overhead) * steps > limit { fail :too_large(limit) }
}

// Starts with the table's last row, which every problem needs.
pub fn Meter.new(limit: Whole, budget: Int) -> Meter fails Refusal {
  spec columns = max(budget + 1, 0)
  claim if succeeds {
    result.covers(columns) and result.room() <= limit - 8 * columns
  }

  var meter = Meter { limit, used: 0, plane: PlaneSize(max(i128(budget) + 1, 0)) }
  meter.add_planes(1)
  meter
}

// Counts a fork, the two tallies that it leads to, and its row's first plane. The row isn't made
// until later, so most problems that are too large are refused before there are any rows.
pub fn Meter.add_fork(edit self, counters: Size) fails Refusal {
  @add(@fork_size(counters), planes: 1)

  // The tallies will be gone by the time that the rows are made.
  @freed += 2 * tally_overhead
}

// Follows a layer's last fork. The layer's own lists use up what one fork's tallies leave.
pub fn Meter.end_layer(edit self) { @freed -= 2 * tally_overhead }

pub fn Meter.add_planes(edit self, count: Size) fails Refusal {
  @add(@plane.estimate * count, planes: count)
}

// Counts some rows that are each this many planes deep.
pub fn Meter.add_rows(edit self, count: Size, planes: Size) fails Refusal {
  @add_planes(Size.of(i128(count) * planes) else fail @refusal())
}

// Counts some large integers that each have this many limbs.
pub fn Meter.add_numbers(edit self, count: Size, limbs: Size) fails Refusal {
  @add(i128(word_size) * count * limbs, planes: 0)
}

// Counts some rows of a weighted table, each with its first plane and a plane of exponents.
pub fn Meter.add_weighted_rows(edit self, count: Size) fails Refusal {
  @add((fork_overhead + 2 * @plane.estimate) * count, planes: 2 * count)
}

// Fails if there's no room for this many forks, but doesn't count them. It's only an early refusal,
// so it leaves the shortfall to `add`, which by then knows how much has been freed.
pub fn Meter.check_forks(self, count: Size) fails Refusal { @check(@fork_size(0) * count) }

// The same for planes. Their count is a forecast, which may be a little high, so the shortfall is
// left until the real ones are added.
pub fn Meter.check_planes(self, count: Size) fails Refusal { @check(@plane.estimate * count) }

pub fn Meter.refusal(self) -> Refusal { :too_large(@limit) }

// A layer's tallies are dropped once the next is built. They stay counted, so that the limit also
// bounds the time that they take.
fn Meter.fork_size(self, counters: Size) -> i128 {
  tally_size = tally_overhead + word_size * i128(counters)
  fork_overhead + 2 * tally_size + @plane.estimate
}

fn Meter.add(edit self, bytes: i128, planes: Int) fails Refusal {
  @shortfall += @plane.shortfall * planes
  @check(bytes + max(@shortfall - @freed - free_shortfall, 0))
  @used += Int(bytes)
}

fn Meter.check(self, bytes: i128) fails Refusal {
  if bytes > @limit - @used { fail @refusal() }
}

// This is all that the meter knows of the allocator's rounding.
fn PlaneSize.new(columns: i128) -> PlaneSize {
  numbers = word_size * columns
  with_a_third = numbers + numbers / 3
  if numbers <= most_in_small_block {
    return PlaneSize { estimate: plane_overhead + with_a_third, shortfall: 0 }
  }

  (estimated_block, real_block) = if numbers <= most_in_medium_block {
    (min(with_a_third, most_in_medium_block), i128(most_in_medium_block + medium_header))
  } else {
    lines = (numbers + large_header + line_size - 1) / line_size
    (numbers, line_size * if lines % 2 == 1 { lines } else { lines + 1 })
  }

  estimate = plane_overhead + estimated_block
  PlaneSize { estimate, shortfall: list_entry + real_block - estimate }
}
