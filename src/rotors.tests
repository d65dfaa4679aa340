// Which rotors a transfer finds, and how well it then keeps clear of them.
import ./antenna { Rotor }
import ./flights { cruising, flight_through }
import ./link { Airtime, Channel }
import ./patterns { small_slices, whole_blocks }

// Within 1%.
fn Rotor.has_period(self, told: Size?) -> Bool {
  told is some(period) and (period - @period.micros()).abs() * 100 <= @period.micros()
}

// A rotor that the receiver accepts. The period and the gap are in thousandths of an airtime.
fn rotor_for(airtime: Airtime, period: Size, gap: Size) -> Rotor {
  micros = (period * airtime).ceil_div(1000)
  Rotor { period: micros * 1us, blockage: max(micros - (gap * airtime).ceil_div(1000), 1) * 1us }
}

// A period is drawn in two parts, since one near a whole number of airtimes is the most ambiguous.
type Airtimes = Int where 2 <= it <= 31
type FewAirtimes = Int where 2 <= it <= 3
type Thousandths = Int where 1 <= it <= 1000

// In slice times. Longer periods take too long here, and test/brief.py draws those.
type MiddlePeriod = Int where 32 <= it <= 200

// In ten-thousandths of the period.
type BriefShare = Int where 100 <= it <= 300

// Finding a rotor.

test "a steady rotor is found, and then its gaps are filled and hardly a block is lost" {
  (period, blockage) = each((9870us, 2ms), (40ms, 10ms), (41_300us, 500us), (97ms, 30ms))
  var flight = flight_through(Rotor { period, blockage })
  _ = flight.fly_until(1s)
  counts = flight.fly_until(3s)
  expect counts.lost * 500 <= counts.sent
  clear_time = 2s - blockage * (2s / period)
  expect counts.sent * 1ms >= clear_time * 85 / 100

  rhythm = flight.rhythm()
  tolerance = period.micros() / 40
  expect (rhythm.period - period.micros()).abs() <= period.micros() / 400
  expect (rhythm.length - blockage.micros()).abs() <= tolerance
  expect (rhythm.start + tolerance) % period.micros() <= 2 * tolerance
}

test "a rotor is found through noise" {
  var flight = flight_through(cruising, noise: 0.15)
  _ = flight.fly_until(2s)
  expect (flight.rhythm().period - 41_300).abs() <= 200
}

test "a slow rotor is found within twelve cycles, in noise too" {
  set_time_limit(120s)
  (period, percent) = (each(47_700us, 130_300us, 391ms), each(15, 50, 85))
  rotor = Rotor { period, blockage: period * percent / 100 }
  var flight = flight_through(rotor, noise: each(0.0, 0.05))
  expect flight.periods_until(period * 12).any(told => rotor.has_period(told))
}

test "a period of 1,024 slice times is found" {
  set_time_limit(120s)
  channel = Channel { airtime: 19_000, slice_size: each(128, 512) }
  period = 1024 * channel.slice_time() * 1us
  rotor = Rotor { period, blockage: period / 5 }
  var flight = flight_through(rotor, channel)
  _ = flight.fly_until(period * 12)
  expect rotor.has_period(flight.rhythm().period)
}

test "a rotor that lets no full packet through is found when it starts late, on a noisy link" {
  set_time_limit(120s)
  rotor = Rotor { period: 30ms, blockage: 4ms }
  var flight = flight_through(none, small_slices(32_000), noise: each(0.0, 0.2))
  _ = flight.fly_until(10s)
  flight.antenna.rotor = rotor
  _ = flight.fly_until(20s)
  expect rotor.has_period(flight.rhythm().period)
}

// Telling its own period from a multiple or a part.

test "a steady rotor is never reported at any period but its own" (
  airtime: Airtime,
  whole: Airtimes,
  fraction: Thousandths,
  slack: u16,
) {
  period = 1000 * whole + fraction
  rotor = rotor_for(airtime, period, gap: 2000 + slack % (period - 2000))
  var flight = flight_through(rotor, whole_blocks(airtime))
  periods = flight.periods_until(600 * airtime * 1us)
  expect periods.any(told => told is not none)
  for told in periods { expect told is none or rotor.has_period(told) }
}

test "a rotor with a narrow gap isn't reported at a part of its period" {
  (period, blockage) = each((18_941us, 16_941us), (7999us, 5999us), (4992us, 2992us))
  rotor = Rotor { period, blockage }
  var flight = flight_through(rotor)
  for told in flight.periods_until(600ms) { expect told is none or rotor.has_period(told) }

  expect rotor.has_period(flight.rhythm().period)
}

test "a narrow gap that's missed for a while doesn't lead to a multiple of the period" {
  (airtime, period, blockage) =
    each((56_612, 2_166_497us, 2_053_273us), (19_000, 703_197us, 665_197us))
  rotor = Rotor { period, blockage }
  var flight = flight_through(rotor, whole_blocks(airtime))
  for told in flight.periods_until(period * 300) { expect told is none or rotor.has_period(told) }
}

// The fastest rotors.

test "a period just off a whole number of airtimes takes hardly a block once it's found" {
  (airtime, period, blockage) = each((252, 757us, 128us), (16_000, 48_149us, 1754us))
  var flight = flight_through(Rotor { period, blockage }, whole_blocks(airtime))
  _ = flight.fly_until(period * 130)
  counts = flight.fly_until(period * 400)
  expect counts.lost * 50 <= counts.sent
}

test "the fastest rotors that the receiver accepts stay found, and take hardly a block" (
  airtime: Airtime,
  whole: FewAirtimes,
  fraction: Thousandths,
  slack: u16,
) {
  period = 1000 * whole + fraction
  rotor = rotor_for(airtime, period, gap: 2000 + slack % (period - 2000))
  var flight = flight_through(rotor, whole_blocks(airtime))
  _ = flight.fly_until(900 * airtime * 1us)
  for told in flight.periods_until(1000 * airtime * 1us) { expect rotor.has_period(told) }

  counts = flight.fly_until(1200 * airtime * 1us)
  expect counts.lost * 50 <= counts.sent
}

test "a rotor of just over two slice times or more is found, and never at another period" (
  channel: Channel,
  whole: Airtimes,
  fraction: Thousandths,
  slack: u16,
) {
  set_time_limit(120s)
  period = 1000 * whole + fraction
  rotor = rotor_for(channel.slice_time(), period, gap: 2000 + slack % (period - 2000))
  var flight = flight_through(rotor, channel)
  periods = flight.periods_until(1000 * channel.slice_time() * 1us)
  expect periods.any(told => told is not none)
  for told in periods { expect told is none or rotor.has_period(told) }
}

// One-slice packets fall almost in step with these rotors, so a range of periods fits at first.
test "a sliver of a blockage at the shortest period doesn't lead the estimate away" {
  (airtime, period, blockage) = each(
    (922_459, 311_486us, 156us),
    (945_184, 319_160us, 8us),
    (723_955, 244_980us, 399us),
    (30_114, 10_170us, 5us),
  )
  rotor = Rotor { period, blockage }
  var flight = flight_through(rotor, small_slices(airtime))
  periods = flight.periods_until(period * 1200)
  expect periods.count(told => told is not none) * 2 > periods.size
  for told in periods { expect told is none or rotor.has_period(told) }
}

// Brief blockages.

test "a slow rotor that blocks 5 ms in every 350 ms is reported as that" {
  rotor = Rotor { period: 350ms, blockage: 5ms }
  var flight = flight_through(rotor)
  _ = flight.fly_until(rotor.period * 12)
  expect rotor.has_period(flight.transfer.progress.rhythm?.period)
  expect (flight.rhythm().length - 5000).abs() <= 1000
}

test "a steady rotor that blocks a hundredth of its period or a little more is found" (
  channel: Channel,
  whole: MiddlePeriod,
  fraction: Thousandths,
  share: BriefShare,
) {
  set_time_limit(120s)
  period = (1000 * whole + fraction) * channel.slice_time() / 1000
  rotor = Rotor { period: period * 1us, blockage: (period * share).ceil_div(10_000) * 1us }
  var flight = flight_through(rotor, channel)
  periods = flight.periods_until(max(12 * period, 600 * channel.airtime) * 1us)
  expect periods.any(told => told is not none)
  for told in periods { expect told is none or rotor.has_period(told) }
}

test "such a rotor isn't dropped when the closest fit has a probe too many across its blockage" {
  set_time_limit(120s)
  (airtime, period, blockage) = each((1000, 50_148us, 609us), (30_659, 2_037_698us, 22_889us))
  rotor = Rotor { period, blockage }
  var flight = flight_through(rotor, whole_blocks(airtime))
  _ = flight.fly_until(period * 12)
  for told in flight.periods_until(period * 64) { expect rotor.has_period(told) }
}

test "a rotor with a brief blockage isn't dropped once blocks keep clear of it" {
  (period, blockage) = each((80_610us, 1310us), (88_425us, 63us))
  rotor = Rotor { period, blockage }
  var flight = flight_through(rotor, whole_blocks(19_000))
  _ = flight.fly_until(5s)
  for told in flight.periods_until(30s) { expect rotor.has_period(told) }
}

// Keeping a rhythm, following it and dropping it.

test "a rotor that causes about half of the losses isn't dropped once it's found" {
  rotor = Rotor { ..cruising, blockage: 3ms }
  var flight = flight_through(rotor, noise: 0.1)
  for tenths in 20..80 {
    _ = flight.fly_until(100ms * tenths)
    expect flight.transfer.progress.rhythm is not none
  }
}

test "a rotor stays found when its gaps have few packets, or its blockages few probes" {
  (airtime, period, blockage) =
    each((32_000, 77_623us, 6117us), (32_000, 195_108us, 162_647us), (19_000, 154_205us, 4501us))
  rotor = Rotor { period, blockage }
  var flight = flight_through(rotor, small_slices(airtime))
  _ = flight.fly_until(10s)
  for told in flight.periods_until(60s) { expect rotor.has_period(told) }
}

test "a rotor is followed as it speeds up and slows down" {
  set_time_limit(120s)
  var flight = flight_through(Rotor { ..cruising, sway: 0.05 })
  _ = flight.fly_until(1s)
  for (time, period) in [(7500ms, 39_333), (15s, 41_300), (22_500ms, 43_474)] {
    counts = flight.fly_until(time)
    expect counts.lost * 500 <= counts.sent
    expect (flight.rhythm().period - period).abs() <= 200
  }
}

test "ordinary sending comes back when the rotor stops, and ends when another starts" {
  var flight = flight_through(Rotor { ..cruising, stops_at: 1s }, noise: each(0.0, 0.1))
  _ = flight.fly_until(1s)
  expect flight.transfer.progress.rhythm is not none

  _ = flight.fly_until(1400ms)
  before = flight.transfer.progress
  _ = flight.fly_until(2500ms)
  after = flight.transfer.progress
  expect after.rhythm is none and after.probes_sent == before.probes_sent
  expect after.clock - before.clock == 1000 * (after.slices_sent - before.slices_sent)

  flight.antenna.rotor = Rotor { period: 57ms, blockage: 8ms }
  _ = flight.fly_until(4s)
  expect (flight.rhythm().period - 57_000).abs() <= 200
}
