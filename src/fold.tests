import ./patterns { samples }

fn folded_by_ten(pattern: Str) -> Rhythm? { best_blockage(samples(pattern), 10_000, 100) }

test "losses that line up give the blockage" {
  expect folded_by_ten("..xxx.....".repeat(4))
    == Rhythm { period: 10_000, start: 2000, length: 3000 }
}

test "a blockage may run across the fold" {
  expect folded_by_ten("x.......xx".repeat(4))
    == Rhythm { period: 10_000, start: 8000, length: 3000 }
}

test "a blockage may take most of the period" {
  expect folded_by_ten(".xxxxxxxxx".repeat(4))
    == Rhythm { period: 10_000, start: 1000, length: 9000 }
}

test "stray losses don't stretch it" {
  expect folded_by_ten("..xxxx.....xxxx...x...xxx..x..") == folded_by_ten("..xxx.....")
}

test "there's no blockage if the losses don't line up, or if nothing or everything is lost" {
  pattern = each("x......".repeat(10), "", ".".repeat(40), "x".repeat(40))
  expect folded_by_ten(pattern) is none
}

test "a blockage doesn't reach into the last microsecond of a packet that arrived" {
  expect best_blockage(samples("..x".repeat(4)), 3000, 4096)
    == Rhythm { period: 3000, start: 2000, length: 1000 }
}

test "a packet that's as long as the period doesn't move the blockage" {
  length = each(9950, 10_000, 25_000)
  long = List.filled_by(9, i => {
    stamp = 47_000 + i * 30_000
    Sample { stamp, end: stamp + length, is_lost: true }
  })

  history = samples("..xxx.....".repeat(4))
  expect best_blockage(history + long, 10_000, 100) == best_blockage(history, 10_000, 100)
}

type ShortPeriod = Int where 65 <= it <= 512

test "with a bin for each microsecond, a blockage meets just the packets that were lost" (
  period: ShortPeriod,
  start: u16,
  length: u16,
) {
  rotor = Rhythm { period, start, length: 1 + length % (period - 64) }
  history = List.filled_by(100, i => {
    (stamp, end) = (i * 32, (i + 1) * 32)
    Sample { stamp, end, is_lost: rotor.meets(stamp, end) }
  })

  found = best_blockage(history, period, 512) else panic("no blockage was found")
  for sample in history {
    expect found.meets(sample.stamp, sample.end) == sample.is_lost
  }
}
