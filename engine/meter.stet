// Adds up the table's size as it's built, and refuses the problem as soon as that passes the limit.

import ./problem { Refusal, Whole }

// Estimates of what a fork, a tally and a plane take apart from their numbers.
const fork_overhead = 160
const tally_overhead = 160
const plane_overhead = 64
const word_size = 8

// A plane's place in its row's list, which may have room for twice as many.
const list_entry = 48

// The allocator was measured to round most small blocks up by a third or less, and none past this.
const small_block = 2048

// Rounding that the estimates miss is charged only once it passes this. So it raises the limit that
// a problem needs only where the table would really pass it.
const free_rounding = 1 << 20

pub type Meter {
  limit: Whole,
  used: Whole,
  plane_size: i128,
  // What a plane really takes beyond `plane_size`, and what all of them so far have.
  rounding: i128,
  uncounted: i128,
} where used <= limit

pub spec fn Meter.room(self) -> Int { @limit - @used }

// It counts at least 8 bytes for each cell of a plane that has this many columns.
pub spec fn Meter.covers(self, columns: Int) -> Bool { @plane_size >= 8 * columns }

// It's the earlier meter, after counting at least this many more planes.
pub spec fn Meter.has_counted(self, earlier: Meter, planes: Int) -> Bool {
  @plane_size == earlier.plane_size and @room() <= earlier.room() - @plane_size * planes
}

// Fails if this many steps can't fit, whatever the budget. Each step has a fork at least.
pub fn check_steps(limit: Whole, steps: Size) fails Refusal {
  if i128(fork_overhead) * steps > limit { fail :too_large(limit) }
}

// Starts with the table's last row, which every problem needs.
pub fn Meter.new(limit: Whole, budget: Int) -> Meter fails Refusal {
  spec columns = max(budget + 1, 0)
  claim if succeeds {
    result.covers(columns) and result.room() <= limit - 8 * columns
  }

  numbers = word_size * max(i128(budget) + 1, 0)
  plane_size = plane_overhead + max(numbers, min(numbers + numbers / 3, small_block))
  rounding = if numbers <= 1360 { i128(0) } else { block_for(numbers) + list_entry - plane_size }
  var meter = Meter { limit, used: 0, plane_size, rounding, uncounted: 0 }
  meter.add_planes(1)
  meter
}

// Counts a fork, the two tallies that it leads to, and its row's first plane. The row isn't made
// until later, so most problems that are too large are refused before there are any rows.
pub fn Meter.add_fork(edit self, counters: Size, is_first_of_layer: Bool) fails Refusal {
  // The tallies are freed, which leaves room for rounding. A layer's own lists use up the first's.
  if not is_first_of_layer { @uncounted -= 2 * tally_overhead }
  @add(@fork_size(counters), planes: 1)
}

// Fails if there's no room for this many forks, but doesn't count them.
pub fn Meter.check_room(self, forks: Size) fails Refusal {
  if @fork_size(0) * forks > @limit - @used { fail @refusal() }
}

pub fn Meter.add_planes(edit self, count: Size) fails Refusal {
  @add(@plane_size * count, planes: count)
}

// Fails if there's no room for this many planes, but doesn't count them.
pub fn Meter.check_planes(self, count: Size) fails Refusal {
  if @plane_size * count > @limit - @used { fail @refusal() }
}

// Counts some rows that are each this many planes deep.
pub fn Meter.add_rows(edit self, count: Size, planes: Size) fails Refusal {
  @add_planes(Size.of(i128(count) * planes) else fail @refusal())
}

// Counts some large integers that each have this many limbs.
pub fn Meter.add_numbers(edit self, count: Size, limbs: Size) fails Refusal {
  @add(i128(word_size) * count * limbs, planes: 0)
}

// Counts some rows of a weighted table, each with its first plane and a plane of exponents.
pub fn Meter.add_weighted_rows(edit self, count: Size) fails Refusal {
  @add((fork_overhead + 2 * @plane_size) * count, planes: 2 * count)
}

pub fn Meter.refusal(self) -> Refusal { :too_large(@limit) }

// A layer's tallies are dropped once the next is built. They stay counted, so that the limit also
// bounds the time that they take.
fn Meter.fork_size(self, counters: Size) -> i128 {
  tally_size = tally_overhead + word_size * i128(counters)
  fork_overhead + 2 * tally_size + @plane_size
}

fn Meter.add(edit self, bytes: i128, planes: Int) fails Refusal {
  @uncounted += @rounding * planes
  if bytes + max(@uncounted - free_rounding, 0) > @limit - @used { fail @refusal() }
  @used += Int(bytes)
}

// The block that a plane of more than 1,360 bytes was measured to take. The next size is the
// largest small one. Any larger has a header of 16 bytes, and is an odd multiple of 64.
fn block_for(numbers: i128) -> i128 {
  if numbers <= small_block { small_block + 32 } else { (numbers + 16 + 63) / 128 * 128 + 64 }
}
