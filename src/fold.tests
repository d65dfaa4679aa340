import ./patterns { samples }

fn folded_by_ten(pattern: Str) -> Rhythm? { best_blockage(samples(pattern), 10_000, 100) }

test "losses that line up give the blockage" {
  expect folded_by_ten("..xxx.....".repeat(4))
    == Rhythm { period: 10_000, start: 2000, length: 3000 }
}

test "a blockage may run across the fold" {
  expect folded_by_ten("x.......xx".repeat(4))
    == Rhythm { period: 10_000, start: 8000, length: 3000 }
}

test "a blockage may take most of the period" {
  expect folded_by_ten(".xxxxxxxxx".repeat(4))
    == Rhythm { period: 10_000, start: 1000, length: 9000 }
}

test "stray losses don't stretch it" {
  expect folded_by_ten("..xxxx.....xxxx...x...xxx..x..") == folded_by_ten("..xxx.....")
}

test "there's no blockage if the losses don't line up, or if nothing or everything is lost" {
  pattern = each("x......".repeat(10), "", ".".repeat(40), "x".repeat(40))
  expect folded_by_ten(pattern) is none
}

test "a blockage doesn't reach into the last microsecond of a packet that arrived" {
  expect best_blockage(samples("..x".repeat(4)), 3000, 4096)
    == Rhythm { period: 3000, start: 2000, length: 1000 }
}
