// NOTES.md's rule for "explains the losses well enough", for claims to use. It shares no helper and
// no constant with the code in fit and tracker, so that one slip can't change both.
import ./fold { Sample }
import ./rhythm { Rhythm }

// A rhythm is judged on its last eight cycles, or 256 airtimes if that's longer.
pub spec fn passes(rhythm: Rhythm, history: [Sample], airtime: Int, is_in_use: Bool) -> Bool {
  explains(rhythm, latest(history, max(8 * rhythm.period, 256 * airtime)), airtime, is_in_use)
}

// The samples that lie in the history's last `span`.
pub spec fn latest(history: [Sample], span: Int) -> [Sample] {
  last = history.last() else return []
  history.filter(sample => sample.stamp >= last.end - span)
}

// A rhythm that's already in use has to account for only a quarter of the losses, and not half.
pub spec fn explains(rhythm: Rhythm, samples: [Sample], airtime: Int, is_in_use: Bool) -> Bool {
  sent_across = samples.count(sample => is_across(rhythm, sample))
  lost_across = samples.count(sample => is_across(rhythm, sample) and sample.is_lost)
  sent_between = samples.count(sample => not is_across(rhythm, sample))
  lost_between = samples.count(sample => not is_across(rhythm, sample) and sample.is_lost)

  // The two loss rates, over a common denominator.
  rate_across = lost_across * sent_between
  rate_between = lost_between * sent_across

  // In ordinary sending, a block meets a blockage if it starts during it, or an airtime before.
  exposed = rhythm.length + airtime
  to_blockage = rate_across * exposed
  in_all = to_blockage + rate_between * (rhythm.period - exposed)

  4 * lost_across >= 3 * sent_across
    and rate_between < rate_across
    and evidence(lost_across, sent_across, lost_between, sent_between) >= 25.0
    and if is_in_use { 4 * to_blockage >= in_all } else { 2 * to_blockage >= in_all }
}

pub spec fn is_across(rhythm: Rhythm, sample: Sample) -> Bool {
  not rhythm.is_clear(sample.stamp, sample.end)
}

// The log of how much likelier the losses are with a rate for each side than with one for both.
spec fn evidence(lost_across: Int, sent_across: Int, lost_between: Int, sent_between: Int) -> F64 {
  surprise(lost_across + lost_between, sent_across + sent_between)
    - surprise(lost_across, sent_across)
    - surprise(lost_between, sent_between)
}

spec fn surprise(lost: Int, sent: Int) -> F64 { term(lost, sent) + term(sent - lost, sent) }

spec fn term(count: Int, sent: Int) -> F64 {
  if count == 0 { 0.0 } else { F64(count) * (F64(sent) / F64(count)).ln() }
}
