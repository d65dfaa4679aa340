// Gives each packet of a round its time on the link.
import random
import ./backlog { is_rising }
import ./link { Airtime, Channel, Packet, Run, SliceCount, Time, max_round_size }
import ./plan_rules {
  are_cut_to, are_cut_to_fit, are_timed, avoids, carries, carries_only, end_of, fills_gaps, goes_on,
  has_room, is_back_to_back, is_largest_that_fits, slices_in, take_turns, takes_all_that_fit,
}
import ./rhythm { Rhythm }

const max_probes_per_pause = 8

// A probe takes a twentieth of an airtime. So at this rate they fill only about a fifth of a pause,
// which leaves room to shift them.
const max_probes_per_airtime = 4

// Plans one round, from `now`, with as many of `slices` as it has room for. With no rhythm, a
// packet has up to `most` of them.
pub fn plan(
  slices: [Size],
  now: Time,
  channel: Channel,
  rhythm: Rhythm?,
  most: SliceCount,
) -> List<Packet> {
  proved require is_rising(slices) and most * channel.slice_size <= 1024
  claim result.size <= max_round_size and carries_only(result, slices)
  claim if not slices.is_empty() { carries(result, slices[0]) }
  claim takes_all_that_fit(result, slices, rhythm)
  claim take_turns(result, now, end_of(result, now)) and are_timed(result, channel)
  claim if rhythm is some(found) {
    avoids(result, found)
      and fills_gaps(result, now, found, channel)
      and are_cut_to_fit(result, slices, found, channel)
  } else {
    is_back_to_back(result, now) and are_cut_to(result, slices, most)
  }

  match rhythm {
    some(found) => between_blockages(slices, now, channel, found)
    none => back_to_back(slices, now, channel, most)
  }
}

// Ordinary sending: the slices go back to back, from `now`.
fn back_to_back(slices: [Size], now: Time, channel: Channel, most: SliceCount) -> List<Packet> {
  proved require is_rising(slices) and most * channel.slice_size <= 1024
  claim is_back_to_back(result, now) and are_cut_to(result, slices, most)
  claim result.size <= max_round_size and takes_all_that_fit(result, slices, none)
  claim take_turns(result, now, end_of(result, now)) and are_timed(result, channel)

  var packets = List<Packet>(), clock = now, taken = 0
  while taken < slices.size and packets.size < max_round_size {
    invariant slices_in(packets) == slices[..taken]
    invariant clock == end_of(packets, now) and take_turns(packets, now, clock)

    run = first_run(slices[taken..], most)
    packets.push(packet_at(clock, run, channel))
    clock += channel.time_for(run.count)
    taken += run.count
  }

  packets
}

// Fits slices into the rhythm's gaps, in order, until the round is full. Each packet takes all that
// it has room for. The link would be idle in the pauses between them, so those are probed.
fn between_blockages(slices: [Size], now: Time, channel: Channel, rhythm: Rhythm) -> List<Packet> {
  require channel.slice_time() <= rhythm.gap()
  proved require is_rising(slices)
  claim avoids(result, rhythm) and fills_gaps(result, now, rhythm, channel)
  claim are_cut_to_fit(result, slices, rhythm, channel)

  claim result.size <= max_round_size and carries_only(result, slices)
  claim if not slices.is_empty() { carries(result, slices[0]) }
  claim takes_all_that_fit(result, slices, rhythm)
  claim take_turns(result, now, end_of(result, now)) and are_timed(result, channel)

  margin = margin_for(rhythm, channel)
  var packets = List<Packet>(), clock = now, taken = 0
  while taken < slices.size {
    invariant slices_in(packets) == slices[..taken]
    invariant clock == end_of(packets, now) and take_turns(packets, now, clock)
    invariant fills_gaps(packets, now, rhythm, channel) and avoids(packets, rhythm)
    invariant are_timed(packets, channel) and are_cut_to_fit(packets, slices, rhythm, channel)
    invariant packets.size <= 9 * packets.count(packet => packet.cargo is :slices(_))

    stamp = rhythm.next_clear(clock - margin, channel.slice_time() + 2 * margin) + margin
    var probes = probes_between(clock, stamp, channel.airtime)

    // Only a probe can show that the blockage is still there.
    if not probes.any(probe => rhythm.meets(probe.stamp, probe.end)) {
      probes = probes_at_blockage(clock, stamp, channel.airtime, stamp - margin, rhythm.length)
    }

    if packets.size + probes.size >= max_round_size { break }
    run = first_run(slices[taken..], room_at(stamp, rhythm, channel))
    packets.append(probes)
    packets.push(packet_at(stamp, run, channel))
    clock = stamp + channel.time_for(run.count)
    taken += run.count
  }

  packets
}

// The most slices that a packet can have, if it starts where there's room for one.
fn room_at(stamp: Time, rhythm: Rhythm, channel: Channel) -> SliceCount {
  require channel.slice_time() <= rhythm.gap()
  proved require has_room(rhythm, stamp, 1, channel)
  claim result * channel.slice_size <= 1024 and has_room(rhythm, stamp, result, channel)
  claim is_largest_that_fits(stamp, result, rhythm, channel)

  margin = margin_for(rhythm, channel)
  var count: SliceCount = 1
  while count < channel.full_count()
      and not rhythm.meets(stamp, stamp + channel.time_for(count + 1) + margin) {
    count += 1
  }

  count
}

// The first of `slices` and those that follow on from it, up to `most` in all.
fn first_run(slices: [Size], most: SliceCount) -> Run {
  require not slices.is_empty()
  claim result.count <= min(most, slices.size) and result.first == slices[0]
  claim slices[..result.count] == range_list(result.first, result.first + result.count)
  claim result.count == most or not is_rising(slices) or not goes_on(result, slices)

  var count: SliceCount = 1
  while count < most and slices.get(count) == slices[0] + count { count += 1 }

  Run { first: slices[0], count }
}

// How far packets keep from each end of a blockage, since the rotor's speed may have changed.
// Rounding up leaves room for a probe even in the shortest pause.
fn margin_for(rhythm: Rhythm, channel: Channel) -> Size {
  require channel.slice_time() <= rhythm.gap()

  min(rhythm.period.ceil_div(64), (rhythm.gap() - channel.slice_time()) / 2)
}

// Spreads probes evenly over a pause. Each pause shifts them by a different amount, so that a few
// pauses together locate a blockage's ends more finely than one could.
fn probes_between(from: Time, to: Time, airtime: Airtime) -> List<Packet> {
  require from <= to
  claim result.size <= max_probes_per_pause
  claim every packet in result { packet.cargo is :probe }
  claim take_turns(result, from, to)

  count = min((to - from) / (airtime / max_probes_per_airtime), max_probes_per_pause)
  if count == 0 { return [] }

  spacing = (to - from) / count
  length = link.probe_time(airtime)
  var rng = random.new(from)
  first = from + rng.below(spacing - length)
  List.filled_by(count, i => {
    stamp = first + i * spacing
    Packet { stamp, end: stamp + length, cargo: :probe }
  })
}

// For a blockage that spread probes miss, puts one somewhere across it. Another on each side, where
// the pause has room, shows how far it reaches.
fn probes_at_blockage(
  from: Time,
  to: Time,
  airtime: Airtime,
  blockage_end: Int,
  blockage_length: Size,
) -> List<Packet> {
  claim every packet in result { packet.cargo is :probe }
  claim result.size <= max_probes_per_pause
  claim if from <= to { take_turns(result, from, to) }

  length = link.probe_time(airtime)
  if to - from < length { return [] }

  var rng = random.new(to), probes = List<Packet>()
  middle = (blockage_end - 1 - rng.below(blockage_length + length - 1)).clamp(from, to - length)
  for side in -1..=1 {
    stamp = middle + side * length
    if from <= stamp <= to - length {
      probes.push(Packet { stamp, end: stamp + length, cargo: :probe })
    }
  }

  probes
}

fn packet_at(stamp: Time, run: Run, channel: Channel) -> Packet {
  Packet { stamp, end: stamp + channel.time_for(run.count), cargo: :slices(run) }
}
