// Numbers this small often tie.
type Small = Int where 1 <= it <= 12

fn Rhythm.is_blocked_during(self, from: Int, span: Size) -> Bool {
  for blade in -20..200 {
    for time in from..from + span {
      if 0 <= time - (@start + blade * @period) < @length { return true }
    }
  }

  false
}

test "the next clear time is the first one" (
  start: Small,
  length: Small,
  span: Small,
  slack: Small,
  from: u8,
) {
  rhythm = Rhythm { period: length + span + slack - 1, start, length }
  var first = Int(from)
  while rhythm.is_blocked_during(first, span) { first += 1 }

  expect rhythm.next_clear(from, span) == first
}

expect "{Rhythm { period: 40_000, start: 0, length: 9500 }}" == "blocked for 9.5ms in every 40ms"
