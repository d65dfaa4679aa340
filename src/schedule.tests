import ./patterns { slices_from, slices_of, whole_blocks }

test "slices wait for the gap, and the pause is probed" {
  rhythm = Rhythm { period: 6400, start: 2500, length: 3000 }
  packets = between_blockages([7, 8, 9], 0, whole_blocks(), rhythm)
  slices = packets.filter(packet => packet.cargo is not :probe)
  expect slices == [
    Packet { stamp: 0, end: 1000, cargo: slices_from(7) },
    Packet { stamp: 1000, end: 2000, cargo: slices_from(8) },
    Packet { stamp: 5600, end: 6600, cargo: slices_from(9) },
  ]
  expect packets.size == 11 and packets[2..10].all(packet => packet.cargo is :probe)
}

test "a gap of exactly one airtime is used" {
  rhythm = Rhythm { period: 5000, start: 0, length: 4000 }
  slices = between_blockages([0, 1], 0, whole_blocks(), rhythm)
    .filter(packet => packet.cargo is not :probe)
  expect slices.map(packet => packet.stamp) == [4000, 9000]
}

// One slice takes 5.4 ms, and each further one 3.8 ms.
const slow_link = Channel { airtime: 32_000, slice_size: 128 }

fn runs_in(packets: [Packet]) -> List<(Time, Size, SliceCount)> {
  packets.filter_map(packet => packet.run().map(run => (packet.stamp, run.first, run.count)))
}

test "a gap gets full packets, and then one that takes what's left, to the microsecond" {
  (length, last) = each((17_000, 3), (17_001, 2))
  rhythm = Rhythm { period: 64_000, start: 64_000 - length, length }
  packets = between_blockages(List.filled_by(19, slice => slice), 0, slow_link, rhythm)
  expect runs_in(packets)[..3] == [(1000, 0, 8), (33_000, 8, last), (65_000, 8 + last, 8)]
}

test "a packet stops at a slice that isn't owed" {
  rhythm = Rhythm { period: 64_000, start: 60_000, length: 4000 }
  expect runs_in(between_blockages([3, 4, 6, 8, 9, 10], 0, slow_link, rhythm))
    == [(1000, 3, 2), (10_200, 6, 1), (15_600, 8, 3)]
}

test "the margin shrinks for one slice, and not for a second" {
  (gap, stamp) = each((5400, 0), (6400, 500), (9200, 1000))
  rhythm = Rhythm { period: 64_000, start: gap, length: 64_000 - gap }
  expect runs_in(between_blockages([0, 1], 0, slow_link, rhythm))
    == [(stamp, 0, 1), (64_000 + stamp, 1, 1)]
}

test "any round has its first slices in order, and one packet on the link at a time" (
  slice_count: u8,
  now: u32,
  channel: Channel,
  start: u32,
  length: u32,
  slack: u32,
) {
  rhythm = Rhythm {
    period: 1 + channel.slice_time() + length + slack,
    start,
    length: 1 + Int(length),
  }

  var slices = List<Size>()
  for slice in 0..=slice_count { slices.push(slice) }

  packets = between_blockages(slices, now, channel, rhythm)
  sent = slices_of(packets)
  expect not sent.is_empty() and sent == slices[..sent.size]

  var clock = Int(now), probes_in_pause = 0
  for packet in packets {
    expect clock <= packet.stamp < packet.end
    is_probe = packet.cargo is :probe
    bytes = channel.slice_size * slices_of([packet]).size
    expect bytes <= 1024
    expect packet.end - packet.stamp == (channel.airtime * (1024 + 19 * bytes) + 20_479) / 20_480
    probes_in_pause = if is_probe { probes_in_pause + 1 } else { 0 }
    expect probes_in_pause <= 8
    clock = packet.end
  }
}

test "every blockage between two slices meets a probe" (
  airtime: Airtime,
  now: u32,
  start: u32,
  length: u16,
  slack: u16,
) {
  rhythm = Rhythm { period: 2 * airtime + 1 + length + slack, start, length: 1 + Int(length) }
  packets =
    between_blockages(List.filled_by(64, slice => slice), now, whole_blocks(airtime), rhythm)
  slices = packets.filter(packet => packet.cargo is not :probe)
  for i in 1..slices.size {
    (from, to) = (slices[i - 1].end, slices[i].stamp)
    if from == to { continue }
    expect packets.any(probe => from <= probe.stamp < to and rhythm.meets(probe.stamp, probe.end))
  }
}
