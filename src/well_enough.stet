// NOTES.md's rule for "explains the losses well enough", for claims to use. It shares no helper and
// no constant with the code in fit and tracker, so that one slip can't change both.
import ./fold { Sample }
import ./link { Channel }
import ./rhythm { Rhythm }

// A rhythm has to pass on the usual window, or if it's in use, on the tight one.
pub spec fn passes(rhythm: Rhythm, history: [Sample], channel: Channel, is_in_use: Bool) -> Bool {
  passes_on(rhythm, history, channel, false, is_in_use)
    or (is_in_use and passes_on(rhythm, history, channel, true, is_in_use))
}

pub spec fn passes_on(
  rhythm: Rhythm,
  history: [Sample],
  channel: Channel,
  is_tight: Bool,
  is_in_use: Bool,
) -> Bool {
  explains(
    rhythm,
    latest(history, span(rhythm.period, history, channel, is_tight)),
    channel,
    is_in_use,
  )
}

// The tight window is eight cycles, or 256 slice times if that's longer. The usual one also covers
// the last 256 packets, as far as 256 airtimes back.
pub spec fn span(period: Int, history: [Sample], channel: Channel, is_tight: Bool) -> Int {
  tight = max(8 * period, 256 * channel.duration(1))
  if is_tight or history.is_empty() { return tight }

  taken = history[history.size - 1].end - history[max(history.size - 256, 0)].stamp
  max(tight, min(taken, 256 * channel.airtime))
}

// The samples that lie in the history's last `span`.
pub spec fn latest(history: [Sample], span: Int) -> [Sample] {
  last = history.last() else return []
  history.filter(sample => sample.stamp >= last.end - span)
}

// A rhythm that's already in use has to account for only a quarter of the losses, and not half. It
// needs only half of the evidence against random outages too.
pub spec fn explains(rhythm: Rhythm, samples: [Sample], channel: Channel, is_in_use: Bool) -> Bool {
  sent_across = samples.count(sample => is_across(rhythm, sample))
  lost_across = samples.count(sample => is_across(rhythm, sample) and sample.is_lost)
  sent_between = samples.count(sample => not is_across(rhythm, sample))
  lost_between = samples.count(sample => not is_across(rhythm, sample) and sample.is_lost)

  // The two loss rates, over a common denominator.
  rate_across = lost_across * sent_between
  rate_between = lost_between * sent_across

  // In ordinary sending, a full packet meets a blockage if it starts during it, or an airtime
  // before.
  exposed = rhythm.length + channel.airtime
  to_blockage = rate_across * exposed
  in_all = to_blockage + rate_between * (rhythm.period - exposed)

  4 * lost_across >= 3 * sent_across
    and rate_between < rate_across
    and evidence(rhythm, samples) >= 25.0
    and beats_outages(rhythm, samples, channel, is_in_use)
    and if is_in_use { 4 * to_blockage >= in_all } else { 2 * to_blockage >= in_all }
}

pub spec fn is_across(rhythm: Rhythm, sample: Sample) -> Bool {
  not rhythm.is_clear(sample.stamp, sample.end)
}

// The log of how much likelier the losses are with a rate for each side than with one for both.
spec fn evidence(rhythm: Rhythm, samples: [Sample]) -> F64 {
  sent_across = samples.count(sample => is_across(rhythm, sample))
  lost_across = samples.count(sample => is_across(rhythm, sample) and sample.is_lost)
  sent_between = samples.count(sample => not is_across(rhythm, sample))
  lost_between = samples.count(sample => not is_across(rhythm, sample) and sample.is_lost)
  surprise(lost_across + lost_between, sent_across + sent_between)
    - surprise(lost_across, sent_across)
    - surprise(lost_between, sent_between)
}

// A rhythm has to beat outages among the packets of up to one slice, which while it's in use are
// joined by all those in its gaps. Over two airtimes, it may do so among the larger ones instead.
// At two or less, larger ones across its blockages may be only a third of all packets.
pub spec fn beats_outages(
  rhythm: Rhythm,
  samples: [Sample],
  channel: Channel,
  is_in_use: Bool,
) -> Bool {
  (one, full) = (channel.duration(1), channel.airtime)
  needed = if is_in_use { 10.0 } else { 20.0 }
  small = samples.filter(
    sample => sample.end - sample.stamp <= one or (is_in_use and not is_across(rhythm, sample))
  )
  large = samples.filter(sample => sample.end - sample.stamp > one)
  if rhythm.period <= 2 * full
      and 3 * large.count(sample => is_across(rhythm, sample)) > samples.size {
    return false
  }

  run_evidence(rhythm, small, if is_in_use { full } else { one }) >= needed
    or (rhythm.period > 2 * full and run_evidence(rhythm, large, full) >= needed)
}

// The evidence, where the packets at each depth into a run of losses have rates of their own.
pub spec fn run_evidence(rhythm: Rhythm, samples: [Sample], packet_time: Int) -> F64 {
  evidence_below(rhythm, samples, if rhythm.period > 8 * packet_time { 1 } else { 10 }, 6)
}

pub spec fn evidence_below(rhythm: Rhythm, samples: [Sample], step: Int, depth: Int) -> F64 {
  require step > 0, samples.size <= Size.max_items()

  if depth <= 0 { return 0.0 }
  evidence_below(rhythm, samples, step, depth - 1)
    + evidence(rhythm, at_depth(samples, step, depth - 1))
}

// A packet's depth is how many steps of losses came in a row just before it, up to five.
pub spec fn at_depth(samples: [Sample], step: Int, depth: Int) -> [Sample] {
  require step > 0
  claim result.size <= samples.size

  last = samples.last() else return []
  before = samples[..samples.size - 1]
  at_depth(before, step, depth) + if min(last_run(before) / step, 5) == depth { [last] } else { [] }
}

// How many losses in a row the samples end with.
pub spec fn last_run(samples: [Sample]) -> Int {
  last = samples.last() else return 0
  if last.is_lost { last_run(samples[..samples.size - 1]) + 1 } else { 0 }
}

spec fn surprise(lost: Int, sent: Int) -> F64 { term(lost, sent) + term(sent - lost, sent) }

spec fn term(count: Int, sent: Int) -> F64 {
  if count == 0 { 0.0 } else { F64(count) * (F64(sent) / F64(count)).ln() }
}
