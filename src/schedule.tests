import ./patterns { slices_of, whole_blocks }

test "slices wait for the gap, and the pause is probed" {
  rhythm = Rhythm { period: 6400, start: 2500, length: 3000 }
  packets = between_blockages([7, 8, 9], 0, whole_blocks(), rhythm)
  slices = packets.filter(packet => packet.cargo is not :probe)
  expect slices == [
    slice_at(0, 7, whole_blocks()),
    slice_at(1000, 8, whole_blocks()),
    slice_at(5600, 9, whole_blocks()),
  ]
  expect packets.size == 11 and packets[2..10].all(packet => packet.cargo is :probe)
}

test "a gap of exactly one airtime is used" {
  rhythm = Rhythm { period: 5000, start: 0, length: 4000 }
  slices = between_blockages([0, 1], 0, whole_blocks(), rhythm)
    .filter(packet => packet.cargo is not :probe)
  expect slices.map(packet => packet.stamp) == [4000, 9000]
}

test "any round has its first slices in order, and one packet on the link at a time" (
  slice_count: u8,
  now: u32,
  airtime: Airtime,
  start: u32,
  length: u32,
  slack: u32,
) {
  rhythm = Rhythm { period: 1 + airtime + length + slack, start, length: 1 + Int(length) }
  var slices = List<Size>()
  for slice in 0..=slice_count { slices.push(slice) }

  packets = between_blockages(slices, now, whole_blocks(airtime), rhythm)
  sent = slices_of(packets)
  expect not sent.is_empty() and sent == slices[..sent.size]

  var clock = Int(now), probes_in_pause = 0
  for packet in packets {
    expect clock <= packet.stamp < packet.end
    is_probe = packet.cargo is :probe
    expect packet.end - packet.stamp == if is_probe { (airtime + 19) / 20 } else { airtime }
    probes_in_pause = if is_probe { probes_in_pause + 1 } else { 0 }
    expect probes_in_pause <= 8
    clock = packet.end
  }
}

test "every blockage between two slices meets a probe" (
  airtime: Airtime,
  now: u32,
  start: u32,
  length: u16,
  slack: u16,
) {
  rhythm = Rhythm { period: 2 * airtime + 1 + length + slack, start, length: 1 + Int(length) }
  packets =
    between_blockages(List.filled_by(64, slice => slice), now, whole_blocks(airtime), rhythm)
  slices = packets.filter(packet => packet.cargo is not :probe)
  for i in 1..slices.size {
    (from, to) = (slices[i - 1].end, slices[i].stamp)
    if from == to { continue }
    expect packets.any(probe => from <= probe.stamp < to and rhythm.meets(probe.stamp, probe.end))
  }
}
