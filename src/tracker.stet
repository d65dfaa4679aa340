// Finds the rhythm in a link's losses, follows it as it drifts, and drops it when it stops fitting.
//
// Each candidate period is folded over only its own last few cycles. So the estimate keeps up with
// the rotor, and the candidates needn't be very close together. `estimate` says where they come
// from.
import ./fit { Bar, Fit }
import ./fold { BinCount, Sample }
import ./link { Channel }
import ./rhythm { Rhythm }
import ./spacing
import ./well_enough

// The periods that are looked for, in slice times. The smallest packets sample the link once in
// each, so they can't tell a period of less than two from a longer one.
const shortest_period = 2
const longest_period = 1024

// Candidates are dense below this many airtimes, so those are tried only on a link that's seldom
// clear so long.
const short_period = 4

// A period is judged on this many cycles, or on `min_window` slice times if that's longer.
const window_cycles = 8
const min_window = 256

// A period isn't tried until the history has this many cycles of it.
const min_cycles = 6

// Searching every period costs far more than following one, so it's done once in this many samples.
const search_interval = 256
const search_bins = 64

// To refine a period, `refine_reach` others on each side of it are tried. They're `refine_ratio`
// times closer together than a search's.
const refine_reach = 16
const refine_ratio = 12
const refine_bins = 512

// A blockage is brief if it's at most one part in this many of its period.
const brief_parts = 16

// Large packets take longer than small ones to say as much, so the usual window stretches to hold
// `min_window` of them. That lags behind a swaying rotor, so a rhythm in use may have a tight one,
// which doesn't stretch.
type Window = usual | tight

// A proposed rhythm, and the window that it's to be judged on.
data Candidate { fit: Fit, window: Window }

pub type Tracker {
  pub readonly channel: Channel,
  pub readonly history: List<Sample> = [],
  samples_since_search: Size = 0,
  pub readonly rhythm: Rhythm? = none,
}
  // A rhythm whose gaps can't hold a slice would stop the download.
  claim if @rhythm is some(rhythm) { rhythm.gap() >= @channel.duration(1) }
  claim is_in_order(@history)

pub spec fn is_in_order(samples: [Sample]) -> Bool {
  every later in 0..samples.size {
    every earlier in 0..later { samples[earlier].stamp <= samples[later].stamp }
  }
}

pub fn Tracker.new(channel: Channel) -> Tracker { Tracker { channel } }

// Adds samples, which follow the earlier ones in time, and estimates the rhythm again.
// `will_try_small` says that if there's then no rhythm, a trial of one-slice packets begins.
pub fn Tracker.observe(edit self, samples: [Sample], will_try_small: Bool = false) {
  proved require is_in_order(@history + samples)
  claim @channel == old @channel
  claim @history == well_enough.latest(old @history + samples, 8192 * @channel.duration(1))
  claim if @rhythm is some(rhythm) {
    well_enough.passes(rhythm, @history, @channel, is_in_use: old @rhythm is not none)
  }

  // Until something is lost, there's no rhythm.
  claim if old @rhythm is none and fold.all_arrived(old @history) and fold.all_arrived(samples) {
    @rhythm is none and fold.all_arrived(@history)
  }

  @history.extend(samples)
  @history.remove_range(0, @history.size - @window(@longest_sought(), :tight).size)

  @samples_since_search += samples.size
  is_search_due = @samples_since_search >= search_interval
  @rhythm = @estimate(is_search_due)

  // It takes a whole window of one-slice packets to tell a period of just over two slice times from
  // one a little longer. So when they begin, the next search waits until there are that many.
  if is_search_due or (will_try_small and @rhythm is none) { @samples_since_search = 0 }
}

// Returns the best fresh candidate that passes. Only if none does is the fallback tried.
fn Tracker.estimate(self, is_search_due: Bool) -> Rhythm? {
  claim if result is some(rhythm) {
    rhythm.gap() >= @channel.duration(1)
      and well_enough.passes(rhythm, @history, @channel, is_in_use: @rhythm is not none)
  }

  claim if @rhythm is none and fold.all_arrived(@history) { result is none }

  @best_passing(@fresh_candidates(is_search_due)) else @best_passing([try @fallback(is_search_due)])
}

// The period in use, refined on each of its windows, and then the search's period, refined.
fn Tracker.fresh_candidates(self, is_search_due: Bool) -> List<Candidate> {
  claim every found in result { found.window is :usual or @rhythm is not none }
  claim if @rhythm is none and fold.all_arrived(@history) { result.is_empty() }

  var guesses = List<(Size, Window)>()
  if @rhythm is some(held) {
    period = min(held.period, @longest_sought())
    guesses.push((period, :usual))
    if @window_span(period, :tight) < @window_span(period) { guesses.push((period, :tight)) }
  }

  // The search goes on while there's a rhythm, which might account for only every second blade.
  if is_search_due and @search() is some(period) { guesses.push((period, :usual)) }

  guesses.filter_map(((period, window)) => @refine(period, window))
}

// A second chance for a brief blockage, which shows only at almost exactly its period, and takes
// few packets.
fn Tracker.fallback(self, is_search_due: Bool) -> Candidate? {
  claim if result is some(found) { found.window is :usual }
  claim if @rhythm is none and fold.all_arrived(@history) { result is none }

  candidate = match @rhythm {
    some(held) => @as_it_stands(held)             // Refining it can go wrong over a probe or two.
    none if is_search_due => try @from_spacing()  // The search can step over it.
    none => return none
  }

  if has_brief_blockage(candidate.fit.rhythm) { candidate } else { none }
}

fn has_brief_blockage(rhythm: Rhythm) -> Bool { brief_parts * rhythm.length <= rhythm.period }

fn Tracker.as_it_stands(self, held: Rhythm) -> Candidate {
  Candidate { fit: fit.measure(held, @window(held.period)), window: :usual }
}

// The period at which runs of losses have begun, refined.
fn Tracker.from_spacing(self) -> Candidate? {
  period = try spacing.period_of(@history, min_cycles, @channel.airtime)
  is_in_range = brief_parts * @channel.slice_time() <= period <= @longest_shown() + @channel.airtime
  if is_in_range { @refine(period, :usual) } else { none }
}

// Of the candidates that explain the losses well enough, returns the one that fits best. The
// earliest wins a tie.
fn Tracker.best_passing(self, candidates: [Candidate]) -> Rhythm? {
  claim if result is some(rhythm) {
    rhythm.gap() >= @channel.duration(1) and any candidate in candidates {
      well_enough.passes_on(
        rhythm,
        @history,
        @channel,
        candidate.window is :tight,
        is_in_use: @rhythm is not none,
      )
    }
  }

  for candidate in candidates.sorted_by(candidate => -candidate.fit.quality()) {
    if @is_multiple(candidate) { continue }

    rhythm = candidate.fit.rhythm
    if rhythm.gap() >= @channel.slice_time() and @is_explained_by(rhythm, candidate.window) {
      return rhythm
    }
  }

  none
}

fn Tracker.is_explained_by(self, rhythm: Rhythm, window: Window) -> Bool {
  claim result == well_enough.passes_on(
    rhythm,
    @history,
    @channel,
    window is :tight,
    is_in_use: @rhythm is not none,
  )

  bar: Bar = if @rhythm is none { :to_adopt } else { :to_keep }
  fit.is_good_enough(rhythm, @window(rhythm.period, window), bar, @channel)
}

// A multiple of the rotor's period has a longer window, so it can pass while the period itself is
// having a bad spell. On the same samples, a half or a third of it fits better.
fn Tracker.is_multiple(self, candidate: Candidate) -> Bool {
  found = candidate.fit
  samples = @window(found.rhythm.period, candidate.window)
  [2, 3].any(parts => {
    period = found.rhythm.period / parts
    period >= shortest_period * @channel.slice_time()
      and best_fit(samples, period, refine_bins) is some(part)
      and part.quality() > found.quality()
      and period_of_open_gaps(part.rhythm, samples) == period
  })
}

// Returns the period that fits best, of all that the history is long enough to show.
fn Tracker.search(self) -> Size? {
  claim if fold.all_arrived(@history) { result is none }

  if not @history.any(sample => sample.is_lost) { return none }

  longest = @longest_shown()
  short = short_period * @channel.airtime
  var fits = @coarse_fits(short, longest)
  clear_time = mean_clear_time(@window(short))
  if clear_time < short {
    shortest = max(shortest_period * @channel.slice_time(), clear_time / 2)
    fits.append(@coarse_fits(shortest, min(short - 1, longest)))
  }

  // Near a whole number of airtimes, a range of periods fits equally well. Those at its ends have
  // only a sliver of the blockage, and would put blocks in the rest.
  best = (try fits.max_by(found => (found.quality(), found.rhythm.length))).rhythm
  whole = period_of_open_gaps(best, @window(best.period))
  if 0 < whole <= longest { whole } else { none }
}

// The longest period that the history has enough cycles of.
fn Tracker.longest_shown(self) -> Int {
  span = @history[@history.size - 1].end - @history[0].stamp
  min(@longest_sought(), span / min_cycles)
}

fn Tracker.longest_sought(self) -> Size { longest_period * @channel.slice_time() }

fn Tracker.coarse_fits(self, shortest: Size, longest: Int) -> List<Fit> {
  var fits = List<Fit>(), period = shortest
  while period <= longest {
    if best_fit(@window(period), period, search_bins) is some(found) { fits.push(found) }
    period += @search_step(period)
  }

  fits
}

// How long packets go on arriving, on average, before one is lost.
fn mean_clear_time(samples: [Sample]) -> Size {
  var total = 0, stretches = 1
  for i, sample in samples {
    if not sample.is_lost {
      total += sample.end - sample.stamp
    } else if i > 0 and not samples[i - 1].is_lost {
      stretches += 1
    }
  }

  total / stretches
}

// A part of a rotor's period fits as well as the whole, if no packet happened to fall in its extra
// gaps. So this is the period of just the gaps that packets got through, or 0 without two of those.
fn period_of_open_gaps(rhythm: Rhythm, samples: [Sample]) -> Size {
  open_gaps = samples
    .filter(sample => not sample.is_lost and not rhythm.meets(sample.stamp, sample.end))
    .map(sample => (sample.stamp - rhythm.start).floor_div(rhythm.period))
  var cycles = 0
  for gap in open_gaps { cycles = cycles.gcd(gap - open_gaps[0]) }

  cycles * rhythm.period
}

// Returns the best fit near this period.
fn Tracker.refine(self, period: Size, window: Window) -> Candidate? {
  claim if result is some(found) { found.window == window }

  samples = @window(period, window)
  var fits = List<Fit>()
  for offset in -refine_reach..=refine_reach {
    nearby = period + offset * @search_step(period, window) / refine_ratio
    if best_fit(samples, nearby, refine_bins) is some(found) { fits.push(found) }
  }

  // A whole range of periods often fits equally well, and its middle is the safest guess.
  best = (try fits.max_by(found => found.quality())).quality()
  tied = fits.filter(found => found.quality() == best)
  Candidate { fit: tied[tied.size / 2], window }
}

fn best_fit(samples: [Sample], period: Size, bin_count: BinCount) -> Fit? {
  fit.measure(try fold.best_blockage(samples, period, bin_count), samples)
}

// Neighboring candidates slip a sixteenth of a cycle apart, over their window.
fn Tracker.search_step(self, period: Size, window: Window = :usual) -> Size {
  (period * period).ceil_div(16 * @window_span(period, window))
}

fn Tracker.window_span(self, period: Size, window: Window = :usual) -> Size {
  claim result == well_enough.span(period, @history, @channel, window is :tight)

  tight = max(window_cycles * period, min_window * @channel.slice_time())
  recent = @history.last_items(min_window)
  if window is :tight or recent.is_empty() { return tight }

  taken = recent[recent.size - 1].end - recent[0].stamp
  max(tight, min(taken, min_window * @channel.airtime))
}

// The latest samples, on which this period is judged.
fn Tracker.window(self, period: Size, window: Window = :usual) -> [Sample] {
  claim result
    == well_enough.latest(@history, well_enough.span(period, @history, @channel, window is :tight))
  claim result.size <= @history.size and result == @history[@history.size - result.size..]

  latest = @history.last() else return @history
  from = latest.end - @window_span(period, window)
  @history[@history.partition_point(sample => sample.stamp < from)..]
}
