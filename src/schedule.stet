// Gives each packet of a round its time on the link.
import ./link { Airtime, Packet, Time, max_round_size }

// Ordinary sending: the blocks go back to back, from `now`.
pub fn back_to_back(blocks: [Size], now: Time, airtime: Airtime) -> List<Packet> {
  claim result.size == min(blocks.size, max_round_size)
  claim every i, packet in result {
    packet.cargo == :block(blocks[i])
      and packet.stamp == now + i * airtime
      and packet.end == packet.stamp + airtime
  }

  List.filled_by(
    min(blocks.size, max_round_size),
    i => block_at(now + i * airtime, blocks[i], airtime),
  )
}

fn block_at(stamp: Time, block: Size, airtime: Airtime) -> Packet {
  Packet { stamp, end: stamp + airtime, cargo: :block(block) }
}
