// Judges how well a rhythm explains a history's losses.
import ./fold { Sample }
import ./link { Channel }
import ./rhythm { Rhythm }
import ./well_enough { is_across }

// A search tries millions of blockages, so one of them always fits a little by chance. This is the
// natural log of how much likelier a rhythm has to make the history than random loss does.
const min_evidence = 25.0

// How far into a run of losses packets are told apart. Noise seldom makes a run as long as this.
const max_depth = 5

// A rotor of up to `fast_period` packets makes runs that are so alike that a packet's depth would
// give away its fate, and leave the rhythm nothing to explain. So there a step of depth is
// `fast_step` losses, which is more than one of its blockages can take.
const fast_period = 8
const fast_step = 10

pub data Tally { sent: Size = 0, lost: Size = 0 }

// `across` is the packets that met one of the rhythm's blockages, and `between` is all the others.
pub data Fit { rhythm: Rhythm, across: Tally, between: Tally }

pub fn measure(rhythm: Rhythm, samples: [Sample]) -> Fit {
  claim result.rhythm == rhythm
  claim result.across.sent == samples.count(sample => is_across(rhythm, sample))
  claim result.across.lost == samples.count(sample => is_across(rhythm, sample) and sample.is_lost)
  claim result.between.sent == samples.count(sample => not is_across(rhythm, sample))
  claim result.between.lost
    == samples.count(sample => not is_across(rhythm, sample) and sample.is_lost)

  var across = Tally {}, between = Tally {}
  for sample in samples {
    edit tally = if rhythm.meets(sample.stamp, sample.end) { across } else { between }
    tally.sent += 1
    if sample.is_lost { tally.lost += 1 }
  }

  Fit { rhythm, across, between }
}

// The share of the losses that a rhythm has to account for, and its evidence against random
// outages. With a single bar, a link that's near it would switch between the two ways of sending
// every second or so.
pub table Bar | min_percent: Int | min_run_evidence: F64 {
  to_adopt    | 50               | 20.0
  to_keep     | 25               | 10.0
}

// The rule for "explains the losses well enough".
pub fn is_good_enough(rhythm: Rhythm, samples: [Sample], bar: Bar, channel: Channel) -> Bool {
  claim result == well_enough.explains(rhythm, samples, channel, bar is :to_keep)

  found = measure(rhythm, samples)

  // Over a common denominator, the loss rates compare exactly.
  rate_across = i128(found.across.lost) * found.between.sent
  rate_between = i128(found.between.lost) * found.across.sent

  // These go by what ordinary sending would lose in one period. Counting the history's own losses
  // would turn against a rhythm as soon as blocks were kept out of its blockages.
  explained = rate_across * (rhythm.length + channel.airtime)
  unexplained = rate_between * (rhythm.gap() - channel.airtime)

  4 * found.across.lost >= 3 * found.across.sent
    and rate_across > rate_between
    and found.evidence() >= min_evidence
    and 100 * explained >= bar.min_percent * (explained + unexplained)
    and beats_outages(rhythm, samples, bar, channel)
}

// A large packet is likelier than a small one to be lost, and to be across any blockage that's
// proposed. So its loss is evidence only beside other large ones, and only for a period that they
// can show.
fn beats_outages(rhythm: Rhythm, samples: [Sample], bar: Bar, channel: Channel) -> Bool {
  claim result == well_enough.beats_outages(rhythm, samples, channel, bar is :to_keep)

  (slice_time, airtime) = (channel.slice_time(), channel.airtime)
  large = samples.filter(sample => sample.end - sample.stamp > slice_time)
  if rhythm.period > 2 * airtime {
    if run_evidence(rhythm, large, airtime) >= bar.min_run_evidence { return true }
  } else if 3 * measure(rhythm, large).across.sent > samples.size {
    // A wrong period could go on blaming each round's losses on a sliver inside its packets.
    return false
  }

  // A rhythm in use has little but large packets in its gaps, so those count with the small ones.
  is_in_use = bar is :to_keep
  others = samples.filter(
    sample => sample.end - sample.stamp <= slice_time
      or (is_in_use and not rhythm.meets(sample.stamp, sample.end))
  )
  run_evidence(rhythm, others, if is_in_use { airtime } else { slice_time }) >= bar.min_run_evidence
}

// The evidence that's left when a run of losses is one event. Each packet is compared only with
// those that are as deep into a run, so a rhythm gains by saying when runs begin and end, and not
// by the losses in between.
fn run_evidence(rhythm: Rhythm, samples: [Sample], packet_time: Size) -> F64 {
  claim identical(result, well_enough.run_evidence(rhythm, samples, packet_time))

  step = if rhythm.period <= fast_period * packet_time { fast_step } else { 1 }
  var total = 0.0
  for depth in 0..max_depth + 1 {
    invariant identical(total, well_enough.evidence_below(rhythm, samples, step, depth))

    total += measure(rhythm, at_depth(samples, step, depth)).evidence()
  }

  total
}

fn at_depth(samples: [Sample], step: Size, depth: Size) -> List<Sample> {
  require step > 0
  claim result == well_enough.at_depth(samples, step, depth)

  var found = List<Sample>(), run = 0
  for i, sample in samples {
    invariant run == well_enough.last_run(samples[..i])

    if min(run / step, max_depth) == depth { found.push(sample) }
    run = if sample.is_lost { run + 1 } else { 0 }
  }

  found
}

// From 0, if the rhythm says nothing of which packets were lost, to 1 if it says exactly. Unlike
// the evidence, it can compare fits to histories of different lengths.
pub fn Fit.quality(self) -> F64 {
  if @total().surprise() == 0.0 { 0.0 } else { @evidence() / @total().surprise() }
}

fn Fit.evidence(self) -> F64 {
  @total().surprise() - @across.surprise() - @between.surprise()
}

fn Fit.total(self) -> Tally {
  Tally { sent: @across.sent + @between.sent, lost: @across.lost + @between.lost }
}

// The negative log-likelihood of these outcomes, if each packet had the same chance of being lost.
fn Tally.surprise(self) -> F64 {
  surprise_at(@lost, @sent) + surprise_at(@sent - @lost, @sent)
}

fn surprise_at(count: Int, total: Int) -> F64 {
  if count == 0 { 0.0 } else { F64(count) * (F64(total) / F64(count)).ln() }
}
