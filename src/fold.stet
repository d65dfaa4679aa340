// Folds a history over one candidate period, to see where in that period its losses pile up.
import ./link { Time }
import ./rhythm { Rhythm }

// What became of the packet that was on the link from `stamp` until just before `end`.
pub data Sample { stamp: Time, end: Time, is_lost: Bool }

pub spec fn all_arrived(samples: [Sample]) -> Bool {
  every sample in samples { not sample.is_lost }
}

// One period is a circle of phases. Those are in fixed point, which saves a division for each
// sample.
const full_circle = 1 << 44

pub type BinCount = Int where 2 <= it <= 4096

// A lost packet says only that some part of its time was blocked. So a packet adds its weight once
// to any arc of bins that it touches, and the bins keep where packets begin and end.
data Bin { begun: Int = 0, ended: Int = 0 }

// `wrapped` is the weight of the packets that run from the last bin into the first.
data Folded { bins: List<Bin>, wrapped: Int = 0 }

// Neighboring bins, which may go on from the last into the first.
data Arc { first: Int = 0, width: Int = 0, weight: Int = 0 }

// Returns the blockage of this period that meets the most lost packets and the fewest that arrived.
// It's only a proposal, since some losses line up by chance.
pub fn best_blockage(samples: [Sample], period: Size, bin_count: BinCount) -> Rhythm? {
  require period > 1

  origin = (try samples.first()).stamp
  arc = heaviest_arc(fold(samples, origin, period, bin_count))
  start = bin_start(arc.first, period, bin_count)
  length = bin_start(arc.first + arc.width, period, bin_count) - start
  if arc.weight <= 0 or not (0 < length < period) { return none }
  Rhythm { period, start: origin + start, length }
}

fn fold(samples: [Sample], origin: Time, period: Size, bin_count: BinCount) -> Folded {
  // Noise can lose a packet in a gap, but nothing gets through a blade, so an arrival says more
  // than a loss. It also has to outweigh the losses in total, or the whole period would be the best
  // arc.
  lost = samples.count(sample => sample.is_lost)
  arrival_weight = -2 - lost / max(samples.size - lost, 1)

  pace = full_circle.ceil_div(period)
  longest = period - period / bin_count
  var folded = Folded { bins: List.filled(bin_count, Bin {}) }
  for sample in samples {
    // A packet that touches every bin says nothing of where the blockage is.
    if sample.end - sample.stamp > longest { continue }

    weight = if sample.is_lost { 1 } else { arrival_weight }
    first = bin_at((sample.stamp - origin) * pace, bin_count)
    last = bin_at((sample.end - 1 - origin) * pace, bin_count)
    folded.bins[first].begun += weight
    folded.bins[last].ended += weight
    if last < first { folded.wrapped += weight }
  }

  folded
}

fn bin_at(phase: Size, bin_count: BinCount) -> Int { phase % full_circle * bin_count / full_circle }

// The first whole microsecond that isn't in an earlier bin.
fn bin_start(bin: Int, period: Size, bin_count: BinCount) -> Int {
  (bin * period).ceil_div(bin_count)
}

// This is Kadane's algorithm, taken twice around the circle. The widest arc wins a tie, so that
// time beside a blockage counts as blocked until a packet has been seen to pass there.
fn heaviest_arc(folded: Folded) -> Arc {
  var best = Arc {}, arc = Arc { weight: folded.wrapped }, in_flight = folded.wrapped
  for lap in 0..2 {
    for i, bin in folded.bins {
      if in_flight > arc.weight {
        arc = Arc { first: lap * folded.bins.size + i, weight: in_flight }
      }

      arc.width += 1
      arc.weight += bin.begun
      if (arc.weight, arc.width) > (best.weight, best.width) { best = arc }
      in_flight += bin.begun - bin.ended
    }
  }

  best
}
