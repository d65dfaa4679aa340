// Judges how well a rhythm explains a history's losses.
import ./fold { Sample }
import ./rhythm { Rhythm }

// A search tries millions of blockages, so one of them always fits a little by chance. This is the
// natural log of how much likelier a rhythm has to make the history than random loss does.
const min_evidence = 25.0

pub data Tally { sent: Size = 0, lost: Size = 0 }

// `across` is the packets that met one of the rhythm's blockages, and `between` is all the others.
pub data Fit { rhythm: Rhythm, across: Tally, between: Tally }

pub fn measure(rhythm: Rhythm, samples: [Sample]) -> Fit {
  var across = Tally {}, between = Tally {}
  for sample in samples {
    edit tally = if rhythm.meets(sample.stamp, sample.end) { across } else { between }
    tally.sent += 1
    if sample.is_lost { tally.lost += 1 }
  }

  Fit { rhythm, across, between }
}

// The share of the losses that a rhythm has to account for. With a single bar, a link whose noise
// is near it would switch between the two ways of sending every second or so.
pub table Bar | min_share: F64 {
  to_adopt    | 0.5
  to_keep     | 0.25
}

// The rule for "explains the losses well enough".
pub fn Fit.is_good_enough(self, bar: Bar, airtime: Size) -> Bool {
  4 * @across.lost >= 3 * @across.sent
    and @across.loss_rate() > @between.loss_rate()
    and @evidence() >= min_evidence
    and @share_of_losses(airtime) >= bar.min_share
}

// This goes by what ordinary sending would lose in one period. Counting the history's own losses
// would turn against a rhythm as soon as blocks were kept out of its blockages.
fn Fit.share_of_losses(self, airtime: Size) -> F64 {
  explained = @across.loss_rate() * F64(@rhythm.length + airtime)
  unexplained = @between.loss_rate() * F64(@rhythm.gap() - airtime)
  explained / (explained + unexplained)
}

// From 0, if the rhythm says nothing of which packets were lost, to 1 if it says exactly. Unlike
// the evidence, it can compare fits to histories of different lengths.
pub fn Fit.quality(self) -> F64 {
  if @total().surprise() == 0.0 { 0.0 } else { @evidence() / @total().surprise() }
}

fn Fit.evidence(self) -> F64 {
  @total().surprise() - @across.surprise() - @between.surprise()
}

fn Fit.total(self) -> Tally {
  Tally { sent: @across.sent + @between.sent, lost: @across.lost + @between.lost }
}

fn Tally.loss_rate(self) -> F64 { F64(@lost) / F64(@sent) }

// The negative log-likelihood of these outcomes, if each packet had the same chance of being lost.
fn Tally.surprise(self) -> F64 {
  surprise_at(@lost, @sent) + surprise_at(@sent - @lost, @sent)
}

fn surprise_at(count: Int, total: Int) -> F64 {
  if count == 0 { 0.0 } else { F64(count) * (F64(total) / F64(count)).ln() }
}
