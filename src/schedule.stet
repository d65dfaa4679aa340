// Gives each packet of a round its time on the link.
import random
import ./backlog { is_rising }
import ./link { Airtime, Channel, Packet, Run, SliceCount, Time, max_round_size }
import ./rhythm { Rhythm }

const max_probes_per_pause = 8

// Plans one round, from `now`, with as many of `slices` as it has room for. With no rhythm, a
// packet has up to `most` of them.
pub fn plan(
  slices: [Size],
  now: Time,
  channel: Channel,
  rhythm: Rhythm?,
  most: SliceCount,
) -> List<Packet> {
  proved require is_rising(slices) and most * channel.slice_size <= 1024
  claim result.size <= max_round_size and carries_only(result, slices)
  claim if not slices.is_empty() { carries(result, slices[0]) }
  claim takes_all_that_fit(result, slices, rhythm)
  claim take_turns(result, now, end_of(result, now)) and are_timed(result, channel)
  claim if rhythm is some(found) {
    avoids(result, found)
      and fills_gaps(result, now, found, channel)
      and are_cut_to_fit(result, slices, found, channel)
  } else {
    is_back_to_back(result, now) and are_cut_to(result, slices, most)
  }

  match rhythm {
    some(found) => between_blockages(slices, now, channel, found)
    none => back_to_back(slices, now, channel, most)
  }
}

// Ordinary sending: the slices go back to back, from `now`.
fn back_to_back(slices: [Size], now: Time, channel: Channel, most: SliceCount) -> List<Packet> {
  proved require is_rising(slices) and most * channel.slice_size <= 1024
  claim is_back_to_back(result, now) and are_cut_to(result, slices, most)
  claim result.size <= max_round_size and takes_all_that_fit(result, slices, none)
  claim take_turns(result, now, end_of(result, now)) and are_timed(result, channel)

  var packets = List<Packet>(), clock = now, taken = 0
  while taken < slices.size and packets.size < max_round_size {
    invariant slices_in(packets) == slices[..taken]
    invariant clock == end_of(packets, now) and take_turns(packets, now, clock)

    run = first_run(slices[taken..], most)
    packets.push(packet_at(clock, run, channel))
    clock += channel.time_for(run.count)
    taken += run.count
  }

  packets
}

// Fits slices into the rhythm's gaps, in order, until the round is full. Each packet takes all that
// it has room for. The link would be idle in the pauses between them, so those are probed.
fn between_blockages(slices: [Size], now: Time, channel: Channel, rhythm: Rhythm) -> List<Packet> {
  require channel.slice_time() <= rhythm.gap()
  proved require is_rising(slices)
  claim avoids(result, rhythm) and fills_gaps(result, now, rhythm, channel)
  claim are_cut_to_fit(result, slices, rhythm, channel)

  claim result.size <= max_round_size and carries_only(result, slices)
  claim if not slices.is_empty() { carries(result, slices[0]) }
  claim takes_all_that_fit(result, slices, rhythm)
  claim take_turns(result, now, end_of(result, now)) and are_timed(result, channel)

  margin = margin_for(rhythm, channel)
  var packets = List<Packet>(), clock = now, taken = 0
  while taken < slices.size {
    invariant slices_in(packets) == slices[..taken]
    invariant clock == end_of(packets, now) and take_turns(packets, now, clock)
    invariant fills_gaps(packets, now, rhythm, channel) and avoids(packets, rhythm)
    invariant are_timed(packets, channel) and are_cut_to_fit(packets, slices, rhythm, channel)
    invariant packets.size <= 9 * packets.count(packet => packet.cargo is :slices(_))

    stamp = rhythm.next_clear(clock - margin, channel.slice_time() + 2 * margin) + margin
    var probes = probes_between(clock, stamp, channel.airtime)

    // Only a probe can show that the blockage is still there.
    if not probes.any(probe => rhythm.meets(probe.stamp, probe.end)) {
      probes = probes_at_blockage(clock, stamp, channel.airtime, stamp - margin, rhythm.length)
    }

    if packets.size + probes.size >= max_round_size { break }
    run = first_run(slices[taken..], room_at(stamp, rhythm, channel))
    packets.append(probes)
    packets.push(packet_at(stamp, run, channel))
    clock = stamp + channel.time_for(run.count)
    taken += run.count
  }

  packets
}

// The most slices that a packet can have, if it starts where there's room for one.
fn room_at(stamp: Time, rhythm: Rhythm, channel: Channel) -> SliceCount {
  require channel.slice_time() <= rhythm.gap()
  proved require has_room(rhythm, stamp, 1, channel)
  claim result * channel.slice_size <= 1024 and has_room(rhythm, stamp, result, channel)
  claim is_largest_that_fits(stamp, result, rhythm, channel)

  margin = margin_for(rhythm, channel)
  var count: SliceCount = 1
  while count < channel.full_count()
      and not rhythm.meets(stamp, stamp + channel.time_for(count + 1) + margin) {
    count += 1
  }

  count
}

// The first of `slices` and those that follow on from it, up to `most` in all.
fn first_run(slices: [Size], most: SliceCount) -> Run {
  require not slices.is_empty()
  claim result.count <= min(most, slices.size) and result.first == slices[0]
  claim slices[..result.count] == range_list(result.first, result.first + result.count)
  claim result.count == most or not is_rising(slices) or not goes_on(result, slices)

  var count: SliceCount = 1
  while count < most and slices.get(count) == slices[0] + count { count += 1 }

  Run { first: slices[0], count }
}

// The packets are on the link one at a time, in their order, and all between `from` and `to`.
pub spec fn take_turns(packets: [Packet], from: Int, to: Int) -> Bool {
  from <= to
    and (every packet in packets { from <= packet.stamp < packet.end <= to })
    and every later in 0..packets.size {
      every earlier in 0..later { packets[earlier].end <= packets[later].stamp }
    }
}

// When a round that began at `from` is over.
pub spec fn end_of(packets: [Packet], from: Int) -> Int {
  if packets.is_empty() { from } else { packets[packets.size - 1].end }
}

pub spec fn is_back_to_back(packets: [Packet], from: Int) -> Bool {
  every i, packet in packets {
    packet.cargo is :slices(_) and packet.stamp == if i == 0 { from } else { packets[i - 1].end }
  }
}

// Each packet has `most` slices, or stops short at one that isn't among `slices`.
pub spec fn are_cut_to(packets: [Packet], slices: [Size], most: Int) -> Bool {
  every packet in packets {
    if packet.cargo is :slices(run) {
      run.count == most or (run.count < most and not goes_on(run, slices))
    }
  }
}

// No packet has more than 1,024 bytes, and each is given the time that its slices take.
pub spec fn are_timed(packets: [Packet], channel: Channel) -> Bool {
  every packet in packets {
    if packet.cargo is :slices(run) {
      run.count * channel.slice_size <= 1024
        and packet.end == packet.stamp + channel.duration(run.count)
    }
  }
}

pub spec fn avoids(packets: [Packet], rhythm: Rhythm) -> Bool {
  every packet in packets {
    packet.cargo is :probe or rhythm.is_clear(packet.stamp, packet.end)
  }
}

// A packet starts only where there's room for it. And wherever there's room for one slice, from
// `from` until the round ends, slices are on the link. So none waits for a probe, or a later gap.
pub spec fn fills_gaps(packets: [Packet], from: Int, rhythm: Rhythm, channel: Channel) -> Bool {
  (every packet in packets {
    if packet.cargo is :slices(run) { has_room(rhythm, packet.stamp, run.count, channel) }
  })
    and every time in from..end_of(packets, from) {
      if has_room(rhythm, time, 1, channel) { has_slice_at(packets, time) }
    }
}

// Each packet is as large as fits, or stops short at a slice that isn't among `slices`.
pub spec fn are_cut_to_fit(
  packets: [Packet],
  slices: [Size],
  rhythm: Rhythm,
  channel: Channel,
) -> Bool {
  every packet in packets {
    if packet.cargo is :slices(run) and goes_on(run, slices) {
      is_largest_that_fits(packet.stamp, run.count, rhythm, channel)
    }
  }
}

pub spec fn goes_on(run: Run, slices: [Size]) -> Bool {
  any slice in slices { slice == run.first + run.count }
}

pub spec fn is_largest_that_fits(stamp: Int, count: Int, rhythm: Rhythm, channel: Channel) -> Bool {
  count * channel.slice_size == 1024 or not has_room(rhythm, stamp, count + 1, channel)
}

// A packet of `count` slices from `time` would keep a 64th of the period away from the blockages on
// both sides, or as far as leaves the gap room for one slice.
pub spec fn has_room(rhythm: Rhythm, time: Int, count: Int, channel: Channel) -> Bool {
  spare = rhythm.period - rhythm.length - channel.duration(1)
  margin = min((rhythm.period + 63) / 64, spare / 2)
  rhythm.is_clear(time - margin, time + channel.duration(count) + margin)
}

pub spec fn has_slice_at(packets: [Packet], time: Int) -> Bool {
  any packet in packets {
    packet.cargo is :slices(_) and packet.stamp <= time < packet.end
  }
}

// The round has the first of `slices`, in order, with at most eight probes for each packet of them.
// It leaves one out only if it's full.
pub spec fn takes_all_that_fit(packets: [Packet], slices: [Size], rhythm: Rhythm?) -> Bool {
  taken = slices_in(packets)
  taken.is_prefix_of(slices)
    and packets.size <= 9 * packets.count(packet => packet.cargo is :slices(_))
    and (taken.size == slices.size or is_full(packets, rhythm))
}

// A round holds 64 packets. With a rhythm, a packet may need room for eight probes before it.
pub spec fn is_full(packets: [Packet], rhythm: Rhythm?) -> Bool {
  packets.size + (if rhythm is none { 1 } else { 9 }) > 64
}

pub spec fn slices_in(packets: [Packet]) -> [Int] {
  claim result.size <= 8 * packets.size by { lists_what_is_carried(packets) }
  claim every slice: Int { result.has(slice) == carries(packets, slice) } by {
    lists_what_is_carried(packets)
  }

  packets.flat_map(packet => slices_on(packet))
}

spec fn slices_on(packet: Packet) -> [Int] {
  claim result.size <= 8
  claim every slice: Int { result.has(slice) == packet.has(slice) }

  run = packet.run() else return []
  slices = range_list(run.first, run.first + run.count)
  prove every slice in run.first..run.first + run.count { slices[slice - run.first] == slice }
  slices
}

proof fn lists_what_is_carried(packets: [Packet]) {
  spec listed = packets.flat_map(packet => slices_on(packet))
  claim listed.size <= 8 * packets.size
  claim every slice: Int { listed.has(slice) == carries(packets, slice) }

  if packets.last() is some(last) {
    before = packets[..packets.size - 1]
    lists_what_is_carried(before)
  }
}

pub spec fn carries(packets: [Packet], slice: Int) -> Bool {
  any packet in packets { packet.has(slice) }
}

pub spec fn carries_only(packets: [Packet], slices: [Size]) -> Bool {
  every slice: Size {
    if carries(packets, slice) { slices.has(slice) }
  }
}

// How far packets keep from each end of a blockage, since the rotor's speed may have changed.
// Rounding up leaves room for a probe even in the shortest pause.
fn margin_for(rhythm: Rhythm, channel: Channel) -> Size {
  require channel.slice_time() <= rhythm.gap()

  min(rhythm.period.ceil_div(64), (rhythm.gap() - channel.slice_time()) / 2)
}

// Spreads probes evenly over a pause. Each pause shifts them by a different amount, so that a few
// pauses together locate a blockage's ends more finely than one could.
fn probes_between(from: Time, to: Time, airtime: Airtime) -> List<Packet> {
  require from <= to
  claim result.size <= max_probes_per_pause
  claim every packet in result { packet.cargo is :probe }
  claim take_turns(result, from, to)

  count = min((to - from) / (airtime / 4), max_probes_per_pause)
  if count == 0 { return [] }

  spacing = (to - from) / count
  length = link.probe_time(airtime)
  var rng = random.new(from)
  first = from + rng.below(spacing - length)
  List.filled_by(count, i => {
    stamp = first + i * spacing
    Packet { stamp, end: stamp + length, cargo: :probe }
  })
}

// For a blockage that spread probes miss, puts one somewhere across it. Another on each side, where
// the pause has room, shows how far it reaches.
fn probes_at_blockage(
  from: Time,
  to: Time,
  airtime: Airtime,
  blockage_end: Int,
  blockage_length: Size,
) -> List<Packet> {
  claim every packet in result { packet.cargo is :probe }
  claim result.size <= max_probes_per_pause
  claim if from <= to { take_turns(result, from, to) }

  length = link.probe_time(airtime)
  if to - from < length { return [] }

  var rng = random.new(to), probes = List<Packet>()
  middle = (blockage_end - 1 - rng.below(blockage_length + length - 1)).clamp(from, to - length)
  for side in -1..=1 {
    stamp = middle + side * length
    if from <= stamp <= to - length {
      probes.push(Packet { stamp, end: stamp + length, cargo: :probe })
    }
  }

  probes
}

fn packet_at(stamp: Time, run: Run, channel: Channel) -> Packet {
  Packet { stamp, end: stamp + channel.time_for(run.count), cargo: :slices(run) }
}
