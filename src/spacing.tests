import ./patterns { samples }

fn period_in(pattern: Str) -> Size? { period_of(samples(pattern), 6, 1000) }

fn cycle(period: Size) -> Text { "xx" + ".".repeat(period - 2) }

test "evenly spaced runs give their period, and not a multiple of it" {
  expect period_in(cycle(100).repeat(each(6, 20))) == 100_000
  expect period_in((cycle(100) + cycle(101)).repeat(3)) == 100_400
}

test "stray losses don't hide it" {
  stray = "xx" + ".".repeat(30) + "x" + ".".repeat(67)
  expect period_in(cycle(100).repeat(3) + stray + cycle(100) + stray) == 100_000
}

test "runs give no period if they're too few, uneven, over or too many" {
  pattern = each(
    "",
    cycle(100).repeat(5),
    cycle(100).repeat(2) + cycle(104) + cycle(96) + cycle(100).repeat(2),
    cycle(100).repeat(6) + ".".repeat(100),
    cycle(15).repeat(20),
  )
  expect period_in(pattern) is none
}
