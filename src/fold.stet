// Folds a history over one candidate period, to see where in that period its losses pile up.
import ./link { Time }
import ./rhythm { Rhythm }

// What became of the packet that was on the link from `stamp` until just before `end`.
pub data Sample { stamp: Time, end: Time, is_lost: Bool }

pub spec fn all_arrived(samples: [Sample]) -> Bool {
  every sample in samples { not sample.is_lost }
}

// Phases are in fixed point, which saves a division for each sample.
const whole_period = 1 << 44

pub type BinCount = Int where 2 <= it <= 4096

// A lost packet says only that some part of its time was blocked. So a packet adds its weight once
// to any run of bins that it touches, and the bins keep where packets begin and end.
data Bin { begun: Int = 0, ended: Int = 0 }

// `wrapped` is the weight of the packets that run from the last bin into the first.
data Folded { bins: List<Bin>, wrapped: Int = 0 }

data Run { first: Int = 0, width: Int = 0, weight: Int = 0 }

// Returns the blockage of this period that meets the most lost packets and the fewest that arrived.
// It's only a proposal, since some losses line up by chance.
pub fn best_blockage(samples: [Sample], period: Size, bin_count: BinCount) -> Rhythm? {
  require period > 1

  origin = (try samples.first()).stamp
  run = heaviest_run(fold(samples, origin, period, bin_count))
  start = bin_start(run.first, period, bin_count)
  length = bin_start(run.first + run.width, period, bin_count) - start
  if run.weight <= 0 or not (0 < length < period) { return none }
  Rhythm { period, start: origin + start, length }
}

fn fold(samples: [Sample], origin: Time, period: Size, bin_count: BinCount) -> Folded {
  // Noise can lose a packet in a gap, but nothing gets through a blade, so an arrival says more
  // than a loss. It also has to outweigh the losses in total, or the whole period would be the best
  // run.
  lost = samples.count(sample => sample.is_lost)
  arrival_weight = -2 - lost / max(samples.size - lost, 1)

  pace = whole_period.ceil_div(period)
  longest = period - period / bin_count
  var folded = Folded { bins: List.filled(bin_count, Bin {}) }
  for sample in samples {
    // A packet that touches every bin says nothing of where the blockage is.
    if sample.end - sample.stamp > longest { continue }

    weight = if sample.is_lost { 1 } else { arrival_weight }
    first = bin_at((sample.stamp - origin) * pace, bin_count)
    last = bin_at((sample.end - 1 - origin) * pace, bin_count)
    folded.bins[first].begun += weight
    folded.bins[last].ended += weight
    if last < first { folded.wrapped += weight }
  }

  folded
}

fn bin_at(phase: Size, bin_count: BinCount) -> Int {
  phase % whole_period * bin_count / whole_period
}

// The first whole microsecond that isn't in an earlier bin.
fn bin_start(bin: Int, period: Size, bin_count: BinCount) -> Int {
  (bin * period).ceil_div(bin_count)
}

// This is Kadane's algorithm, taken twice around the circle. The widest run wins a tie, so that
// time beside a blockage counts as blocked until a packet has been seen to pass there.
fn heaviest_run(folded: Folded) -> Run {
  var best = Run {}, run = Run { weight: folded.wrapped }, in_flight = folded.wrapped
  for lap in 0..2 {
    for i, bin in folded.bins {
      if in_flight > run.weight {
        run = Run { first: lap * folded.bins.size + i, weight: in_flight }
      }

      run.width += 1
      run.weight += bin.begun
      if (run.weight, run.width) > (best.weight, best.width) { best = run }
      in_flight += bin.begun - bin.ended
    }
  }

  best
}
