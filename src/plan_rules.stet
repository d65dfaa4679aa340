// The rules that a round's plan has to keep, for claims to use. They state the margins and limits
// apart from the code in schedule, so that one slip can't change both.
import ./link { Channel, Packet, Run }
import ./rhythm { Rhythm }

// The packets are on the link one at a time, in their order, and all between `from` and `to`.
pub spec fn take_turns(packets: [Packet], from: Int, to: Int) -> Bool {
  from <= to
    and (every packet in packets { from <= packet.stamp < packet.end <= to })
    and every later in 0..packets.size {
      every earlier in 0..later { packets[earlier].end <= packets[later].stamp }
    }
}

// When a round that began at `from` is over.
pub spec fn end_of(packets: [Packet], from: Int) -> Int {
  if packets.is_empty() { from } else { packets[packets.size - 1].end }
}

pub spec fn is_back_to_back(packets: [Packet], from: Int) -> Bool {
  every i, packet in packets {
    packet.cargo is :slices(_) and packet.stamp == if i == 0 { from } else { packets[i - 1].end }
  }
}

// Each packet has `most` slices, or stops short at one that isn't among `slices`.
pub spec fn are_cut_to(packets: [Packet], slices: [Size], most: Int) -> Bool {
  every packet in packets {
    if packet.cargo is :slices(run) {
      run.count == most or (run.count < most and not goes_on(run, slices))
    }
  }
}

// No packet has more than 1,024 bytes, and each is given the time that its slices take.
pub spec fn are_timed(packets: [Packet], channel: Channel) -> Bool {
  every packet in packets {
    if packet.cargo is :slices(run) {
      run.count * channel.slice_size <= 1024
        and packet.end == packet.stamp + channel.duration(run.count)
    }
  }
}

pub spec fn avoids(packets: [Packet], rhythm: Rhythm) -> Bool {
  every packet in packets {
    packet.cargo is :probe or rhythm.is_clear(packet.stamp, packet.end)
  }
}

// A packet starts only where there's room for it. And wherever there's room for one slice, from
// `from` until the round ends, slices are on the link. So none waits for a probe, or a later gap.
pub spec fn fills_gaps(packets: [Packet], from: Int, rhythm: Rhythm, channel: Channel) -> Bool {
  (every packet in packets {
    if packet.cargo is :slices(run) { has_room(rhythm, packet.stamp, run.count, channel) }
  })
    and every time in from..end_of(packets, from) {
      if has_room(rhythm, time, 1, channel) { has_slice_at(packets, time) }
    }
}

// Each packet is as large as fits, or stops short at a slice that isn't among `slices`.
pub spec fn are_cut_to_fit(
  packets: [Packet],
  slices: [Size],
  rhythm: Rhythm,
  channel: Channel,
) -> Bool {
  every packet in packets {
    if packet.cargo is :slices(run) and goes_on(run, slices) {
      is_largest_that_fits(packet.stamp, run.count, rhythm, channel)
    }
  }
}

pub spec fn goes_on(run: Run, slices: [Size]) -> Bool {
  any slice in slices { slice == run.first + run.count }
}

pub spec fn is_largest_that_fits(stamp: Int, count: Int, rhythm: Rhythm, channel: Channel) -> Bool {
  count * channel.slice_size == 1024 or not has_room(rhythm, stamp, count + 1, channel)
}

// A packet of `count` slices from `time` would keep a 64th of the period away from the blockages on
// both sides, or as far as leaves the gap room for one slice.
pub spec fn has_room(rhythm: Rhythm, time: Int, count: Int, channel: Channel) -> Bool {
  spare = rhythm.period - rhythm.length - channel.duration(1)
  margin = min((rhythm.period + 63) / 64, spare / 2)
  rhythm.is_clear(time - margin, time + channel.duration(count) + margin)
}

pub spec fn has_slice_at(packets: [Packet], time: Int) -> Bool {
  any packet in packets {
    packet.cargo is :slices(_) and packet.stamp <= time < packet.end
  }
}

// The round has the first of `slices`, in order, with at most eight probes for each packet of them.
// It leaves one out only if it's full.
pub spec fn takes_all_that_fit(packets: [Packet], slices: [Size], rhythm: Rhythm?) -> Bool {
  taken = slices_in(packets)
  taken.is_prefix_of(slices)
    and packets.size <= 9 * packets.count(packet => packet.cargo is :slices(_))
    and (taken.size == slices.size or is_full(packets, rhythm))
}

// A round holds 64 packets. With a rhythm, a packet may need room for eight probes before it.
pub spec fn is_full(packets: [Packet], rhythm: Rhythm?) -> Bool {
  packets.size + (if rhythm is none { 1 } else { 9 }) > 64
}

pub spec fn slices_in(packets: [Packet]) -> [Int] {
  claim result.size <= 8 * packets.size by { lists_what_is_carried(packets) }
  claim every slice: Int { result.has(slice) == carries(packets, slice) } by {
    lists_what_is_carried(packets)
  }

  packets.flat_map(packet => slices_on(packet))
}

spec fn slices_on(packet: Packet) -> [Int] {
  claim result.size <= 8
  claim every slice: Int { result.has(slice) == packet.has(slice) }

  run = packet.run() else return []
  slices = range_list(run.first, run.first + run.count)
  prove every slice in run.first..run.first + run.count { slices[slice - run.first] == slice }
  slices
}

proof fn lists_what_is_carried(packets: [Packet]) {
  spec listed = packets.flat_map(packet => slices_on(packet))
  claim listed.size <= 8 * packets.size
  claim every slice: Int { listed.has(slice) == carries(packets, slice) }

  if packets.last() is some(last) {
    before = packets[..packets.size - 1]
    lists_what_is_carried(before)
  }
}

pub spec fn carries(packets: [Packet], slice: Int) -> Bool {
  any packet in packets { packet.has(slice) }
}

pub spec fn carries_only(packets: [Packet], slices: [Size]) -> Bool {
  every slice: Size {
    if carries(packets, slice) { slices.has(slice) }
  }
}
