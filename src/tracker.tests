import random
import ./patterns { samples, whole_blocks }

fn rhythm_after(pattern: Str) -> Rhythm? {
  var tracker = Tracker(whole_blocks())
  history = samples(pattern)
  for round in history.chunks(64) { tracker.observe(round) }

  tracker.rhythm
}

fn cycles(period: Size, blocked: Size, count: Size) -> Text {
  ("x".repeat(blocked) + ".".repeat(period - blocked)).repeat(count)
}

// Both numbers are in milliseconds, and may be off by a fiftieth of the period.
fn is_near(found: Rhythm?, period: Size, blocked: Size) -> Bool {
  rhythm = found else return false
  (rhythm.period - period * 1000).abs() <= period * 20
    and (rhythm.length - blocked * 1000).abs() <= period * 20
}

test "a period is found, and not a multiple or a part of it" {
  (period, blocked, count) =
    each((4, 1, 64), (37, 1, 14), (41, 10, 10), (50, 40, 11), (1024, 200, 7))
  expect is_near(rhythm_after(cycles(period, blocked, count)), period, blocked)
}

test "a rhythm is dropped when the link clears, or goes dead" {
  expect rhythm_after(cycles(40, 10, 10) + each(".", "x").repeat(320)) is none
}

test "a rhythm that still fits gives way to one that explains more" {
  expect is_near(rhythm_after(cycles(80, 10, 10) + cycles(40, 10, 20)), 40, 10)
}

test "a rhythm isn't followed past the periods that the history can show" {
  set_time_limit(120s)
  var pattern = cycles(1000, 200, 8)
  for period in 1000..1100 by 4 { pattern.add(cycles(period, 200, 1)) }

  expect (rhythm_after(pattern)?.period else 0) <= 1_040_000
}

test "one or two outages aren't a rhythm" {
  expect rhythm_after(".".repeat(2000) + cycles(300, 100, each(1, 2))) is none
}

test "random losses never look like a rhythm" {
  percent = each(2, 20, 50, 90)
  var rng = random.new(percent), pattern = "", tracker = Tracker(whole_blocks())
  for _ in 0..2048 {
    pattern.add(if rng.below(100) < percent { "x" } else { "." })
  }

  history = samples(pattern)
  for round in history.chunks(64) {
    tracker.observe(round)
    expect tracker.rhythm is none
  }
}

test "the history doesn't outgrow the longest window" {
  var tracker = Tracker(whole_blocks())
  tracker.observe(samples(".".repeat(10_000)))
  expect tracker.history.size == 8192
}
