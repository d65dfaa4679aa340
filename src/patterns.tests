import ./fold { Sample }
import ./link { Airtime, Cargo, Channel, Packet, Run, SliceCount }

pub fn whole_blocks(airtime: Airtime = 1000) -> Channel { Channel { airtime, slice_size: 1024 } }

pub fn small_slices(airtime: Airtime) -> Channel { Channel { airtime, slice_size: 128 } }

pub fn slices_from(first: Size, count: SliceCount = 1) -> Cargo { :slices(Run { first, count }) }

pub fn slices_of(packets: [Packet]) -> List<Size> {
  packets
    .filter_map(packet => packet.run())
    .flat_map(run => List.filled_by(run.count, i => run.first + i))
}

// Each character is a packet of 1 ms, and an x is one that was lost.
pub fn samples(pattern: Str) -> List<Sample> {
  List.filled_by(pattern.size, i => Sample {
    stamp: i * 1000,
    end: (i + 1) * 1000,
    is_lost: pattern[i] == 'x',
  })
}
