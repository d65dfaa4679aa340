import ./link { Packet }

fn delivery(round: Size, index: wire.Index, block: Size, bytes: [u8]) -> Delivery {
  Delivery { round, index, packet: Packet { stamp: 0, end: 1, cargo: :block(block) }, bytes }
}

test "blocks come out once and in order, however they arrive" (order: List<u8>) {
  blocks = ["a".repeat(1024), "b".repeat(1024), "c".repeat(1024), "d".repeat(7)]
  var inbox = Inbox(3079, Antenna {}), saved = List<u8>()
  for block in order.map(n => Int(n % 4)) + [3, 2, 1, 0] {
    saved.append(inbox.accept(delivery(1, block, block, blocks[block])))
    expect inbox.is_complete() == (saved.size == 3079)
  }

  expect saved == blocks.join("")
  expect inbox.end_round() == Report { round: 1, arrived: 0b1111 }
  expect inbox.end_round() == Report { round: 2, arrived: 0 }
}

test "a packet of another round, or with an impossible block, isn't acknowledged" {
  var inbox = Inbox(2, Antenna {})
  wrong = each(delivery(0, 0, 0, "ab"), delivery(1, 0, 1, "ab"), delivery(1, 0, 0, "a"))
  expect inbox.accept(wrong).is_empty()
  expect inbox.end_round().arrived == 0
}
