// Judges how well a rhythm explains a history's losses.
import ./fold { Sample }
import ./rhythm { Rhythm }
import ./well_enough { is_across }

// A search tries millions of blockages, so one of them always fits a little by chance. This is the
// natural log of how much likelier a rhythm has to make the history than random loss does.
const min_evidence = 25.0

pub data Tally { sent: Size = 0, lost: Size = 0 }

// `across` is the packets that met one of the rhythm's blockages, and `between` is all the others.
pub data Fit { rhythm: Rhythm, across: Tally, between: Tally }

pub fn measure(rhythm: Rhythm, samples: [Sample]) -> Fit {
  claim result.rhythm == rhythm
  claim result.across.sent == samples.count(sample => is_across(rhythm, sample))
  claim result.across.lost == samples.count(sample => is_across(rhythm, sample) and sample.is_lost)
  claim result.between.sent == samples.count(sample => not is_across(rhythm, sample))
  claim result.between.lost
    == samples.count(sample => not is_across(rhythm, sample) and sample.is_lost)

  var across = Tally {}, between = Tally {}
  for sample in samples {
    edit tally = if rhythm.meets(sample.stamp, sample.end) { across } else { between }
    tally.sent += 1
    if sample.is_lost { tally.lost += 1 }
  }

  Fit { rhythm, across, between }
}

// The share of the losses that a rhythm has to account for. With a single bar, a link whose noise
// is near it would switch between the two ways of sending every second or so.
pub table Bar | min_percent: Int {
  to_adopt    | 50
  to_keep     | 25
}

// The rule for "explains the losses well enough".
pub fn is_good_enough(rhythm: Rhythm, samples: [Sample], bar: Bar, airtime: Size) -> Bool {
  claim result == well_enough.explains(rhythm, samples, airtime, bar is :to_keep)

  found = measure(rhythm, samples)

  // Over a common denominator, the loss rates compare exactly.
  rate_across = i128(found.across.lost) * found.between.sent
  rate_between = i128(found.between.lost) * found.across.sent

  // These go by what ordinary sending would lose in one period. Counting the history's own losses
  // would turn against a rhythm as soon as blocks were kept out of its blockages.
  explained = rate_across * (rhythm.length + airtime)
  unexplained = rate_between * (rhythm.gap() - airtime)

  4 * found.across.lost >= 3 * found.across.sent
    and rate_across > rate_between
    and found.evidence() >= min_evidence
    and 100 * explained >= bar.min_percent * (explained + unexplained)
}

// From 0, if the rhythm says nothing of which packets were lost, to 1 if it says exactly. Unlike
// the evidence, it can compare fits to histories of different lengths.
pub fn Fit.quality(self) -> F64 {
  if @total().surprise() == 0.0 { 0.0 } else { @evidence() / @total().surprise() }
}

fn Fit.evidence(self) -> F64 {
  @total().surprise() - @across.surprise() - @between.surprise()
}

fn Fit.total(self) -> Tally {
  Tally { sent: @across.sent + @between.sent, lost: @across.lost + @between.lost }
}

// The negative log-likelihood of these outcomes, if each packet had the same chance of being lost.
fn Tally.surprise(self) -> F64 {
  surprise_at(@lost, @sent) + surprise_at(@sent - @lost, @sent)
}

fn surprise_at(count: Int, total: Int) -> F64 {
  if count == 0 { 0.0 } else { F64(count) * (F64(total) / F64(count)).ln() }
}
