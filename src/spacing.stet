// Proposes a period from how runs of losses are spaced. Folding over a period that's slightly wrong
// smears a brief blockage away, so a search can step right over it. This needs no steps.
import ./fold { Sample }
import ./link { Airtime, Time }

// If more than one packet in this many begins a run, many runs are evenly spaced by chance, and a
// brief blockage couldn't account for half of the losses.
const max_density = 16

// Returns the shortest period at which each of the last `cycles` cycles had a run of losses begin.
pub fn period_of(samples: [Sample], cycles: Size, airtime: Airtime) -> Size? {
  require cycles > 1
  claim if fold.all_arrived(samples) { result is none }

  starts = run_starts(samples)
  if starts.is_empty() or starts.size * max_density > samples.size { return none }

  now = samples[samples.size - 1].end
  var periods = List<Size>()
  for i, last in starts {
    for first in starts[..i] {
      period = (last - first) / (cycles - 1)
      if now - last > period + airtime { break }  // The next run is overdue.
      if is_evenly_filled(starts, first, period, cycles, airtime) { periods.push(period) }
    }
  }

  periods.min()
}

fn run_starts(samples: [Sample]) -> List<Time> {
  var starts = List<Time>()
  for i, sample in samples {
    if sample.is_lost and (i == 0 or not samples[i - 1].is_lost) { starts.push(sample.stamp) }
  }

  starts
}

// A run begins with whichever packet the blade meets first, so it may be up to an airtime early.
fn is_evenly_filled(
  starts: [Time],
  first: Time,
  period: Size,
  cycles: Size,
  airtime: Airtime,
) -> Bool {
  for cycle in 1..cycles - 1 {
    due = first + cycle * period
    nearest = starts.get(starts.partition_point(start => start < due - airtime)) else return false
    if nearest > due + airtime { return false }
  }

  true
}
