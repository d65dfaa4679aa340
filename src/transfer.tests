fn started(block_count: Size) -> Transfer {
  var transfer = Transfer(block_count, 1000)
  expect transfer.hear(Report { round: 0, arrived: 0 }) == :next_round
  transfer
}

test "a lost block is sent again, with a new stamp, until it's acknowledged" {
  var transfer = started(3)
  expect transfer.packets.map(packet => packet.stamp) == [0, 1000, 2000]
  expect transfer.hear(Report { round: 1, arrived: 0b101 }) == :next_round
  for round in 2..500 {
    stamp = (round + 1) * 1000
    expect transfer.packets == [Packet { stamp, end: stamp + 1000, cargo: :block(1) }]
    expect transfer.hear(Report { round, arrived: 0 }) == :next_round
  }

  expect transfer.hear(Report { round: 500, arrived: 1 }) == :finished
}

test "a report on another round acknowledges nothing" {
  var transfer = started(3)
  _ = transfer.hear(Report { round: 1, arrived: 0 })
  before = copy transfer
  expect transfer.hear(Report { round: 1, arrived: 0b111 }) == :repeated
  expect transfer.hear(Report { round: each(0, 3), arrived: 0b111 }) == :stale
  expect transfer == before
}

test "bits past the end of a round acknowledge nothing" {
  var transfer = started(1)
  expect transfer.hear(Report { round: 1, arrived: ~u64(1) }) == :next_round
}

test "an empty file is finished at once" {
  var transfer = Transfer(0, 1000)
  expect transfer.hear(Report { round: 0, arrived: 0 }) == :finished
}
