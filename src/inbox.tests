import ./link { Packet, SliceCount }
import ./patterns { slices_from }

fn delivery(
  round: Size,
  index: wire.Index,
  slice: Size,
  bytes: [u8],
  count: SliceCount = 1,
) -> Delivery {
  Delivery {
    round,
    index,
    packet: Packet { stamp: 0, end: 1, cargo: slices_from(slice, count) },
    bytes,
  }
}

test "slices come out once and in order, however they arrive" (order: List<u8>) {
  slices = ["a".repeat(1024), "b".repeat(1024), "c".repeat(1024), "d".repeat(7)]
  var inbox = Inbox(3079, 1024, Antenna {}), saved = List<u8>()
  for slice in order.map(n => Int(n % 4)) + [3, 2, 1, 0] {
    saved.append(inbox.accept(delivery(1, slice, slice, slices[slice])))
    expect inbox.is_complete() == (saved.size == 3079)
  }

  expect saved == slices.join("")
  expect inbox.end_round() == Report { round: 1, arrived: 0b1111 }
  expect inbox.end_round() == Report { round: 2, arrived: 0 }
}

test "a packet with an impossible slice isn't acknowledged" {
  var inbox = Inbox(2, 1024, Antenna {})
  wrong = each(delivery(1, 0, 1, "ab"), delivery(1, 0, 0, "a"))
  expect inbox.accept(wrong).is_empty()
  expect inbox.end_round().arrived == 0
}

test "the file comes out whole, however its packets are cut and overlap" (
  slice_size: SliceSize,
  cuts: List<(u8, SliceCount)>,
) {
  file = List.filled_by(19 * slice_size + 7, i => u8(i % 251))
  var inbox = Inbox(file.size, slice_size, Antenna {}), saved = List<u8>()
  for (place, most) in cuts + [(16, 8), (8, 8), (0, 8)] {
    first = Int(place) % 20
    count = min(most, 20 - first)
    bytes = file[first * slice_size..].first_items(count * slice_size)
    saved.append(inbox.accept(delivery(inbox.round, 0, first, bytes, count)))
    expect inbox.end_round().arrived == 1
  }

  expect saved == file and inbox.is_complete()
}

test "a packet whose bytes aren't just those of its slices isn't acknowledged" {
  var inbox = Inbox(300, 128, Antenna {})
  (first, count, size) = each((0, 2, 128), (0, 2, 257), (0, 4, 300), (1, 2, 256), (2, 2, 44))
  expect inbox.accept(delivery(1, 0, first, "a".repeat(size), count)).is_empty()
  expect inbox.end_round().arrived == 0
}
