import ./fold { Sample }
import ./link { Airtime, Channel }

pub fn whole_blocks(airtime: Airtime = 1000) -> Channel { Channel { airtime, slice_size: 1024 } }

// Each character is a packet of 1 ms, and an x is one that was lost.
pub fn samples(pattern: Str) -> List<Sample> {
  List.filled_by(pattern.size, i => Sample {
    stamp: i * 1000,
    end: (i + 1) * 1000,
    is_lost: pattern[i] == 'x',
  })
}
