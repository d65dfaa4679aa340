// Gives each packet of a round its time on the link.
import random
import ./link { Airtime, Packet, Time, max_round_size }
import ./rhythm { Rhythm }

const max_probes_per_pause = 8

// Ordinary sending: the blocks go back to back, from `now`.
pub fn back_to_back(blocks: [Size], now: Time, airtime: Airtime) -> List<Packet> {
  claim result.size == min(blocks.size, max_round_size)
  claim every i, packet in result {
    packet.cargo == :block(blocks[i])
      and packet.stamp == now + i * airtime
      and packet.end == packet.stamp + airtime
  }

  List.filled_by(
    min(blocks.size, max_round_size),
    i => block_at(now + i * airtime, blocks[i], airtime),
  )
}

// Fits blocks into the rhythm's gaps, in order, until the round is full. The link would be idle in
// the pauses between them, so those are probed.
pub fn between_blockages(
  blocks: [Size],
  now: Time,
  airtime: Airtime,
  rhythm: Rhythm,
) -> List<Packet> {
  require airtime <= rhythm.gap()
  claim avoids(result, rhythm)
  claim result.size <= max_round_size
  claim if not blocks.is_empty() {
    result.size > 0 and result[result.size - 1].cargo is :block(_) and carries(result, blocks[0])
  }

  margin = margin_for(rhythm, airtime)
  var packets = List<Packet>(), clock = now
  for block in blocks {
    stamp = rhythm.next_clear(clock - margin, airtime + 2 * margin) + margin
    probes = probes_between(clock, stamp, airtime)
    if packets.size + probes.size >= max_round_size { break }
    packets.append(probes)
    packets.push(block_at(stamp, block, airtime))
    clock = stamp + airtime
  }

  packets
}

pub spec fn avoids(packets: [Packet], rhythm: Rhythm) -> Bool {
  every packet in packets {
    packet.cargo is :probe or rhythm.is_clear(packet.stamp, packet.end)
  }
}

pub spec fn carries(packets: [Packet], block: Size) -> Bool {
  any packet in packets { packet.cargo == :block(block) }
}

// How far blocks keep from each end of a blockage, since the rotor's speed may have changed.
fn margin_for(rhythm: Rhythm, airtime: Airtime) -> Size {
  require airtime <= rhythm.gap()

  min(rhythm.period / 64, (rhythm.gap() - airtime) / 2)
}

// Spreads probes evenly over a pause. Each pause shifts them by a different amount, so that a few
// pauses together locate a blockage's ends more finely than one could.
fn probes_between(from: Time, to: Time, airtime: Airtime) -> List<Packet> {
  require from <= to
  claim result.size <= max_probes_per_pause
  claim every packet in result { packet.cargo is :probe }

  count = min((to - from) / (airtime / 4), max_probes_per_pause)
  if count == 0 { return [] }

  spacing = (to - from) / count
  length = link.probe_time(airtime)
  var rng = random.new(from)
  first = from + rng.below(spacing - length)
  List.filled_by(count, i => {
    stamp = first + i * spacing
    Packet { stamp, end: stamp + length, cargo: :probe }
  })
}

fn block_at(stamp: Time, block: Size, airtime: Airtime) -> Packet {
  Packet { stamp, end: stamp + airtime, cargo: :block(block) }
}
