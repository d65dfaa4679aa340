import ./patterns { samples, whole_blocks }

const two_in_ten = Rhythm { period: 10_000, start: 0, length: 2000 }

fn fit_of(pattern: Str) -> Fit { measure(two_in_ten, samples(pattern)) }

fn is_accepted(pattern: Str, bar: Bar = :to_adopt) -> Bool {
  is_good_enough(two_in_ten, samples(pattern), bar, whole_blocks())
}

test "packets are counted on the side that they fall" {
  fit = fit_of("xx...x....x........x")
  expect fit.across == Tally { sent: 4, lost: 3 } and fit.between == Tally { sent: 16, lost: 2 }
}

// The proofs show only that the code and the rule have the same formula. This is worked another
// way, from the counts that were seen and expected: 3 ln(3/1) + 1 ln(1/3) + 2 ln(2/4) + 14
// ln(14/12).
expect fit_of("xx...x....x........x").evidence().to_fixed(9) == "2.969039734"

test "a perfect fit needs enough history" {
  expect fit_of("xx........").quality() == 1.0
  (bar, cycles) = each((Bar.to_adopt, 7), (Bar.to_keep, 5))
  expect not is_accepted("xx........".repeat(cycles - 1), bar)
  expect is_accepted("xx........".repeat(cycles), bar)
}

test "a run of losses is evidence only for where it begins and ends" {
  rhythm = Rhythm { period: 22_000, start: 0, length: 12_000 }

  // One of the ten packets at depth 0 is lost, and one of the eight at depth 5 arrives.
  expect run_evidence(rhythm, samples("xxxxxxxxxxxx.........."), 1000)
    == Tally { sent: 10, lost: 1 }.surprise() + Tally { sent: 8, lost: 7 }.surprise()
}

test "three outages can't start a rhythm, though they line up exactly" {
  rhythm = Rhythm { period: 20_000, start: 0, length: 10_000 }
  history = samples("xxxxxxxxxx..........".repeat(3))
  expect measure(rhythm, history).evidence() > min_evidence
  expect not is_good_enough(rhythm, history, :to_adopt, whole_blocks())
  expect is_good_enough(rhythm, history, :to_keep, whole_blocks())
}

test "three quarters of the packets across a blockage have to be lost" {
  expect is_accepted("xx........x.........".repeat(20))
  expect not is_accepted("xx........x.........".repeat(20) + ".")
}

test "the blockages have to account for most losses" {
  expect is_accepted("xx.x..x...".repeat(100))
  expect not is_accepted("xx.x.x.xx.".repeat(100))
}

// Ordinary sending would lose 3 blocks to each blockage, and 3 of the other 7 to noise.
test "exactly half of the losses is enough" {
  half = ("xxx.x.x...".repeat(4) + "xxx.x.x.x.".repeat(3)).repeat(20)
  expect is_accepted(half) and not is_accepted(half + "xxx")
}

test "a rhythm is kept while it accounts for a quarter of the losses" {
  expect is_accepted("xx.x.x.xx.".repeat(100), :to_keep)

  brief = Rhythm { period: 10_000, start: 0, length: 1000 }
  expect not is_good_enough(brief, samples("x.xxxxxxxx".repeat(500)), :to_keep, whole_blocks())
}

test "a rhythm whose gaps lose more than its blockages is refused" {
  backward = Rhythm { period: 10_000, start: 0, length: 8000 }
  expect not is_good_enough(backward, samples("xxx.xxxxxx".repeat(200)), :to_keep, whole_blocks())
}

test "a clear link and a dead one have no rhythm" {
  pattern = each("", ".", "x").repeat(500)
  expect not is_accepted(pattern) and fit_of(pattern).quality() == 0.0
}

// Every full packet meets a blockage of this rhythm, and few small ones do.
test "a link that loses just its large packets has no rhythm" {
  channel = Channel { airtime: 32_000, slice_size: 128 }
  rhythm = Rhythm { period: 30_000, start: 0, length: 100 }
  var history = List<Sample>(), clock = 0
  for i in 0..256 {
    is_large = i % 2 == 0
    end = clock + channel.time_for(if is_large { 8 } else { 1 })
    history.push(Sample { stamp: clock, end, is_lost: is_large })
    clock = end
  }

  expect measure(rhythm, history).evidence() > min_evidence
  expect not is_good_enough(rhythm, history, each(Bar.all), channel)
}
