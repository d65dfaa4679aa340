import ./link { Packet }

fn delivery(round: Size, index: wire.Index, slice: Size, bytes: [u8]) -> Delivery {
  Delivery { round, index, packet: Packet { stamp: 0, end: 1, cargo: :slice(slice) }, bytes }
}

test "slices come out once and in order, however they arrive" (order: List<u8>) {
  slices = ["a".repeat(1024), "b".repeat(1024), "c".repeat(1024), "d".repeat(7)]
  var inbox = Inbox(3079, 1024, Antenna {}), saved = List<u8>()
  for slice in order.map(n => Int(n % 4)) + [3, 2, 1, 0] {
    saved.append(inbox.accept(delivery(1, slice, slice, slices[slice])))
    expect inbox.is_complete() == (saved.size == 3079)
  }

  expect saved == slices.join("")
  expect inbox.end_round() == Report { round: 1, arrived: 0b1111 }
  expect inbox.end_round() == Report { round: 2, arrived: 0 }
}

test "a packet of another round, or with an impossible slice, isn't acknowledged" {
  var inbox = Inbox(2, 1024, Antenna {})
  wrong = each(delivery(0, 0, 0, "ab"), delivery(1, 0, 1, "ab"), delivery(1, 0, 0, "a"))
  expect inbox.accept(wrong).is_empty()
  expect inbox.end_round().arrived == 0
}
