test "a full packet takes an airtime" (channel: Channel) {
  expect channel.time_for(channel.full_count()) == channel.airtime
}

test "a smaller packet pays for its headers, and is rounded up to a microsecond" {
  (airtime, count, time) =
    each((19_000, 2, 5463), (32_000, 3, 13_000), (32_000, 1, 5400), (184, 1, 32))
  expect Channel { airtime, slice_size: 128 }.time_for(count) == time
}

expect time_for_bytes(183, 128) == 31
