// Gives each packet of a round its time on the link.
import random
import ./link { Airtime, Channel, Packet, Run, Time, max_round_size }
import ./rhythm { Rhythm }

const max_probes_per_pause = 8

// Plans one round, from `now`, with as many of `slices` as it has room for.
pub fn plan(slices: [Size], now: Time, channel: Channel, rhythm: Rhythm?) -> List<Packet> {
  claim result.size <= max_round_size and carries_only(result, slices)
  claim if not slices.is_empty() { carries(result, slices[0]) }
  claim takes_all_that_fit(result, slices, rhythm)
  claim take_turns(result, now, end_of(result, now))
  claim if rhythm is some(found) {
    avoids(result, found, channel) and fills_gaps(result, now, found, channel)
  } else {
    is_back_to_back(result, now, channel)
  }

  match rhythm {
    some(found) => between_blockages(slices, now, channel, found)
    none => back_to_back(slices, now, channel)
  }
}

// Ordinary sending: the slices go back to back, from `now`.
fn back_to_back(slices: [Size], now: Time, channel: Channel) -> List<Packet> {
  claim result.size == min(slices.size, max_round_size)
  claim is_back_to_back(result, now, channel)
  claim every i, packet in result { packet.cargo == :slices(Run { first: slices[i], count: 1 }) }

  List.filled_by(
    min(slices.size, max_round_size),
    i => slice_at(now + i * channel.slice_time(), slices[i], channel),
  )
}

// Fits slices into the rhythm's gaps, in order, until the round is full. The link would be idle in
// the pauses between them, so those are probed.
fn between_blockages(slices: [Size], now: Time, channel: Channel, rhythm: Rhythm) -> List<Packet> {
  require channel.slice_time() <= rhythm.gap()
  claim avoids(result, rhythm, channel) and fills_gaps(result, now, rhythm, channel)
  claim result.size <= max_round_size and carries_only(result, slices)
  claim if not slices.is_empty() { carries(result, slices[0]) }
  claim takes_all_that_fit(result, slices, rhythm)
  claim take_turns(result, now, end_of(result, now))

  margin = margin_for(rhythm, channel)
  var packets = List<Packet>(), clock = now
  for count, slice in slices {
    invariant slices_in(packets) == slices[..count] and packets.size <= 9 * count
    invariant clock == end_of(packets, now) and take_turns(packets, now, clock)
    invariant fills_gaps(packets, now, rhythm, channel)

    stamp = rhythm.next_clear(clock - margin, channel.slice_time() + 2 * margin) + margin
    var probes = probes_between(clock, stamp, channel.airtime)

    // Only a probe can show that the blockage is still there.
    if not probes.any(probe => rhythm.meets(probe.stamp, probe.end)) {
      probes = probes_at_blockage(clock, stamp, channel.airtime, stamp - margin, rhythm.length)
    }

    if packets.size + probes.size >= max_round_size { break }
    packets.append(probes)
    packets.push(slice_at(stamp, slice, channel))
    clock = stamp + channel.slice_time()
  }

  packets
}

// The packets are on the link one at a time, in their order, and all between `from` and `to`.
pub spec fn take_turns(packets: [Packet], from: Int, to: Int) -> Bool {
  from <= to
    and (every packet in packets { from <= packet.stamp < packet.end <= to })
    and every later in 0..packets.size {
      every earlier in 0..later { packets[earlier].end <= packets[later].stamp }
    }
}

// When a round that began at `from` is over.
pub spec fn end_of(packets: [Packet], from: Int) -> Int {
  if packets.is_empty() { from } else { packets[packets.size - 1].end }
}

pub spec fn is_back_to_back(packets: [Packet], from: Int, channel: Channel) -> Bool {
  every i, packet in packets {
    packet.cargo is :slices(_)
      and packet.stamp == from + i * channel.duration(1)
      and packet.end == packet.stamp + channel.duration(1)
  }
}

// Each slice is given its whole time, and none of that is in a blockage.
pub spec fn avoids(packets: [Packet], rhythm: Rhythm, channel: Channel) -> Bool {
  every packet in packets {
    packet.cargo is :probe
      or (packet.end == packet.stamp + channel.duration(1)
        and rhythm.is_clear(packet.stamp, packet.end))
  }
}

// A slice starts only where there's room for one. And wherever there's room, from `from` until the
// round ends, a slice is on the link. So none waits for a probe, or for a later gap.
pub spec fn fills_gaps(packets: [Packet], from: Int, rhythm: Rhythm, channel: Channel) -> Bool {
  (every packet in packets {
    packet.cargo is :probe or has_room(rhythm, packet.stamp, channel)
  })
    and every time in from..end_of(packets, from) {
      if has_room(rhythm, time, channel) { has_slice_at(packets, time) }
    }
}

// A slice from `time` would keep a 64th of the period away from the blockages on both sides, or as
// far as the gap allows.
pub spec fn has_room(rhythm: Rhythm, time: Int, channel: Channel) -> Bool {
  spare = rhythm.period - rhythm.length - channel.duration(1)
  margin = min((rhythm.period + 63) / 64, spare / 2)
  rhythm.is_clear(time - margin, time + channel.duration(1) + margin)
}

pub spec fn has_slice_at(packets: [Packet], time: Int) -> Bool {
  any packet in packets {
    packet.cargo is :slices(_) and packet.stamp <= time < packet.end
  }
}

// The round has the first of `slices`, in order, with at most eight probes for each. It leaves one
// out only if it's full.
pub spec fn takes_all_that_fit(packets: [Packet], slices: [Size], rhythm: Rhythm?) -> Bool {
  taken = slices_in(packets)
  taken.is_prefix_of(slices)
    and packets.size <= 9 * taken.size
    and (taken.size == slices.size or is_full(packets, rhythm))
}

// A round holds 64 packets. With a rhythm, a slice may need room for eight probes before it.
pub spec fn is_full(packets: [Packet], rhythm: Rhythm?) -> Bool {
  packets.size + (if rhythm is none { 1 } else { 9 }) > 64
}

pub spec fn slices_in(packets: [Packet]) -> [Int] {
  packets.flat_map(packet => match packet.cargo {
    :slices(run) => range_list(run.first, run.first + run.count)
    :probe => []
  })
}

pub spec fn carries(packets: [Packet], slice: Size) -> Bool {
  any packet in packets { packet.has(slice) }
}

pub spec fn carries_only(packets: [Packet], slices: [Size]) -> Bool {
  every slice: Size {
    if carries(packets, slice) { slices.has(slice) }
  }
}

// How far slices keep from each end of a blockage, since the rotor's speed may have changed.
// Rounding up leaves room for a probe even in the shortest pause.
fn margin_for(rhythm: Rhythm, channel: Channel) -> Size {
  require channel.slice_time() <= rhythm.gap()

  min(rhythm.period.ceil_div(64), (rhythm.gap() - channel.slice_time()) / 2)
}

// Spreads probes evenly over a pause. Each pause shifts them by a different amount, so that a few
// pauses together locate a blockage's ends more finely than one could.
fn probes_between(from: Time, to: Time, airtime: Airtime) -> List<Packet> {
  require from <= to
  claim result.size <= max_probes_per_pause
  claim every packet in result { packet.cargo is :probe }
  claim take_turns(result, from, to)

  count = min((to - from) / (airtime / 4), max_probes_per_pause)
  if count == 0 { return [] }

  spacing = (to - from) / count
  length = link.probe_time(airtime)
  var rng = random.new(from)
  first = from + rng.below(spacing - length)
  List.filled_by(count, i => {
    stamp = first + i * spacing
    Packet { stamp, end: stamp + length, cargo: :probe }
  })
}

// For a blockage that spread probes miss, puts one somewhere across it. Another on each side, where
// the pause has room, shows how far it reaches.
fn probes_at_blockage(
  from: Time,
  to: Time,
  airtime: Airtime,
  blockage_end: Int,
  blockage_length: Size,
) -> List<Packet> {
  claim every packet in result { packet.cargo is :probe }
  claim result.size <= max_probes_per_pause
  claim if from <= to { take_turns(result, from, to) }

  length = link.probe_time(airtime)
  if to - from < length { return [] }

  var rng = random.new(to), probes = List<Packet>()
  middle = (blockage_end - 1 - rng.below(blockage_length + length - 1)).clamp(from, to - length)
  for side in -1..=1 {
    stamp = middle + side * length
    if from <= stamp <= to - length {
      probes.push(Packet { stamp, end: stamp + length, cargo: :probe })
    }
  }

  probes
}

fn slice_at(stamp: Time, slice: Size, channel: Channel) -> Packet {
  Packet {
    stamp,
    end: stamp + channel.slice_time(),
    cargo: :slices(Run { first: slice, count: 1 }),
  }
}
