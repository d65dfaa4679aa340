// Chooses between full packets and one-slice ones, while there's no rhythm to fit them to.
//
// Full packets waste the least on headers, but they can't pass a narrow gap or show a fast rotor.
// So heavy losses begin a trial, which starts with small packets and then keeps to the faster size.
import ./fold { Sample }

// A trial begins when one packet in this many is lost. A rotor that takes fewer full packets than
// that is slow enough for them to show it.
const heavy_loss = 8

// A trial starts with this many rounds of small packets, which is enough for one of the tracker's
// searches to see nothing else.
const small_rounds = 4
const trial_rounds = 24

// How many slices got through, in how long.
data Yield { slices: Size = 0, time: Size = 0 }

fn Yield.beats(self, other: Yield) -> Bool { @slices * other.time > other.slices * @time }

// `rounds` includes the one that led to the trial.
data Trial { rounds: Size = 0, small: Yield = Yield {}, full: Yield = Yield {} }

// `is_small` says whether the next round's packets have one slice each.
pub type Sizer { trial: Trial? = none, pub readonly is_small: Bool = false }

pub spec fn Sizer.is_at_rest(self) -> Bool { @trial is none and not @is_small }

pub fn Sizer.new() -> Sizer { Sizer {} }

// A rhythm that has just been dropped may still be there, so that begins a trial too.
pub fn Sizer.after_rhythm() -> Sizer { Sizer { trial: Trial { rounds: 1 }, is_small: true } }

pub fn Sizer.is_starting_trial(self) -> Bool { @trial?.rounds == 1 }

// Takes what became of a round that had no rhythm, and how many of its slices arrived.
pub fn Sizer.observe(edit self, round: [Sample], arrived: Size) {
  claim if (old self).is_at_rest() and fold.all_arrived(round) { @is_at_rest() }
  claim if not round.is_empty() and (every sample in round { sample.is_lost }) { @is_small }

  if round.is_empty() { return }
  lost = round.count(sample => sample.is_lost)
  if @trial is none and lost * heavy_loss < round.size {
    @is_small = false
    return
  }

  var trial = @trial else Trial {}
  edit tally = if @is_small { trial.small } else { trial.full }
  tally.slices += arrived
  tally.time += round.sum(sample => sample.end - sample.stamp)
  trial.rounds += 1
  @trial = if trial.rounds <= trial_rounds { trial } else { none }

  // Any mix of sizes might fall in step with a rotor, but small packets alone can't miss its gap.
  @is_small = lost == round.size or (@trial is not none and trial.prefers_small())
}

fn Trial.prefers_small(self) -> Bool { @rounds <= small_rounds or @small.beats(@full) }
