// How many planes of this many columns fit in 64 MiB.
fn planes_that_fit(columns: Size) -> Int {
  var meter = Meter(64 << 20, columns - 1), planes = 1
  loop {
    meter.add_planes(1) catch _ { return planes }
    planes += 1
  }
}

// These are on each side of every width at which the rounding changes.
test planes_that_fit {
  1    => 906876
  170  => 35753
  171  => 32028
  191  => 31941
  192  => 31775
  256  => 31775
  257  => 31554
  262  => 31068
  263  => 29789
  1000 => 8322
}

test "freed tallies make up for a shortfall, but not for an estimate" {
  var meter = Meter(64 << 20, 170)
  for _ in 0..20_000 { meter.add_fork(0) }
  meter.end_layer()

  // These planes alone have a shortfall of more than 2 MiB.
  planes = (meter.limit - meter.used) / Int(meter.plane.estimate)
  expect planes * meter.plane.shortfall > 2 << 20
  meter.add_planes(planes)
  expect meter.add_planes(1) fails :too_large(_)
}
