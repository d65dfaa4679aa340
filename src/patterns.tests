import ./fold { Sample }

// Each character is a packet of 1 ms, and an x is one that was lost.
pub fn samples(pattern: Str) -> List<Sample> {
  List.filled_by(pattern.size, i => Sample {
    stamp: i * 1000,
    end: (i + 1) * 1000,
    is_lost: pattern[i] == 'x',
  })
}
