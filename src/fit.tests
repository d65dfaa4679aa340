import ./patterns { samples }

fn fit_of(pattern: Str) -> Fit {
  measure(Rhythm { period: 10_000, start: 0, length: 2000 }, samples(pattern))
}

fn is_accepted(pattern: Str, bar: Bar = :to_adopt) -> Bool {
  fit_of(pattern).is_good_enough(bar, 1000)
}

test "packets are counted on the side that they fall" {
  fit = fit_of("xx...x....x........x")
  expect fit.across == Tally { sent: 4, lost: 3 } and fit.between == Tally { sent: 16, lost: 2 }
}

test "a perfect fit needs enough history" {
  expect fit_of("xx........").quality() == 1.0
  expect not is_accepted("xx........".repeat(4))
  expect is_accepted("xx........".repeat(5))
}

test "three quarters of the packets across a blockage have to be lost" {
  expect is_accepted("xx........x.........".repeat(20))
  expect not is_accepted("xx........x.........".repeat(20) + ".")
}

test "the blockages have to account for most losses" {
  expect is_accepted("xx.x..x...".repeat(100))
  expect not is_accepted("xx.x.x.xx.".repeat(100))
}

test "a rhythm is kept while it accounts for a quarter of the losses" {
  expect is_accepted("xx.x.x.xx.".repeat(100), :to_keep)

  brief = Rhythm { period: 10_000, start: 0, length: 1000 }
  expect not measure(brief, samples("x.xxxxxxxx".repeat(500))).is_good_enough(:to_keep, 1000)
}

test "a rhythm whose gaps lose more than its blockages is refused" {
  backward = Rhythm { period: 10_000, start: 0, length: 8000 }
  expect not measure(backward, samples("xxx.xxxxxx".repeat(200))).is_good_enough(:to_keep, 1000)
}

test "a clear link and a dead one have no rhythm" {
  pattern = each("", ".", "x").repeat(500)
  expect not is_accepted(pattern) and fit_of(pattern).quality() == 0.0
}
