// Outages at random times aren't taken for a rotor, and don't hide one.
import random
import ./antenna { Antenna }
import ./flights { cruising, report_on, slices_reported, started }
import ./link { Channel, Packet, Time }
import ./patterns { small_slices, whole_blocks }

// The link is cut from `from` until just before `to`.
data Outage { from: Time, to: Time }

fn is_cut(packet: Packet, outages: [Outage]) -> Bool {
  next = outages.get(outages.partition_point(outage => outage.to <= packet.stamp))
  next is some(outage) and outage.from < packet.end
}

// Downloads 4,000,000 bytes. Returns when each round began, and the period that it was planned
// around, if it had one.
fn rounds_through(
  outages: [Outage],
  take antenna: Antenna = Antenna {},
  channel: Channel = whole_blocks(),
) -> List<(Time, Size?)> {
  slice_count = link.slice_count(4_000_000, channel.slice_size)
  var transfer = started(slice_count, channel)
  var rounds = List<(Time, Size?)>()
  var received = Set<Size>()
  var began = 0
  loop {
    rounds.push((began, transfer.progress.rhythm?.period))
    began = transfer.progress.clock
    report = report_on(transfer, packet => not is_cut(packet, outages) and antenna.receives(packet))
    received.extend(slices_reported(transfer.packets, report))
    if transfer.hear(report) is :finished { break }
  }

  expect received.size == slice_count
  rounds
}

fn count_with_rhythm(rounds: [(Time, Size?)]) -> Int {
  rounds.count(((_, period)) => period is not none)
}

// How the lengths of clear spells, or of outages, are spread about their mean.
type Spread = exponential | uniform | heavy_tailed | fixed

data Spell { mean: Duration, spread: Spread = :exponential }

fn Spell.draw(self, edit rng: random.Rng) -> Size {
  share = 1.0 - rng.float()
  scale = match @spread {
    :exponential => -share.ln()
    :uniform => 2.0 * share
    :heavy_tailed => 0.5 / share.sqrt()
    :fixed => 1.0
  }

  (F64(@mean.micros()) * scale).to_int(0, 1 << 50) else panic("the share is above 0")
}

// Clear spells and outages take turns, until `until`.
fn random_outages(seed: Int, clear: Spell, cut: Spell, until: Duration = 1m) -> List<Outage> {
  var rng = random.new(seed), outages = List<Outage>(), clock = 0
  while clock < until.micros() {
    from = clock + clear.draw(edit rng)
    clock = from + cut.draw(edit rng)
    outages.push(Outage { from, to: clock })
  }

  outages
}

test "over twenty links with random outages, at most one round in fifty has a rhythm" {
  set_time_limit(120s)
  spell = Spell { mean: each(10ms, 20ms, 50ms, 200ms) }
  var rounds = List<(Time, Size?)>()
  for seed in 0..20 { rounds += rounds_through(random_outages(seed, spell, spell)) }

  expect count_with_rhythm(rounds) * 50 <= rounds.size
}

test "with small slices too, at most one round in fifty has a rhythm over twenty such links" {
  set_time_limit(480s)
  spell = Spell { mean: 200ms }
  var rounds = List<(Time, Size?)>()
  for seed in 0..20 {
    outages = random_outages(seed, spell, spell, until: 5m)
    rounds += rounds_through(outages, channel: small_slices(19_000))
  }

  expect count_with_rhythm(rounds) * 50 <= rounds.size
}

// The links are drawn from fixed seeds, since any one of them may happen to be regular for a while.
test "outages of any length and spread, with or without noise, are seldom taken for a rhythm" {
  set_time_limit(480s)
  noise = each(0.0, 0.05, 0.15, 0.3)
  var rng = random.new(1), rounds = List<(Time, Size?)>()
  for seed in 0..16 {
    mean = 2ms * (1 << (seed % 8))
    clear = Spell { mean: mean * (2 + rng.below(7)) / 4, spread: Spread.all[rng.below(3)] }
    cut = Spell { mean, spread: Spread.all[rng.below(4)] }
    rounds += rounds_through(random_outages(seed, clear, cut), Antenna { noise })
  }

  expect count_with_rhythm(rounds) * 50 <= rounds.size
}

test "outages that take mostly large packets, or whole rounds, are seldom taken for a rhythm" {
  set_time_limit(480s)
  spell = Spell { mean: each(20ms, 60ms, 1s) }
  var rounds = List<(Time, Size?)>()
  for seed in 0..2 {
    outages = random_outages(seed, spell, spell, until: 10m)
    rounds += rounds_through(outages, channel: small_slices(19_000))
  }

  expect count_with_rhythm(rounds) * 50 <= rounds.size
}

test "a rotor is found again within a second of an outage" {
  outage = Outage { from: 2_000_000, to: 2_500_000 }
  rounds = rounds_through([outage], Antenna { rotor: cruising })
  expect rounds[rounds.size - 1].0 > 5_000_000
  for (began, told) in rounds {
    if 1_000_000 <= began <= 1_900_000 or began > 3_500_000 {
      expect told is some(period) and (period - 41_300).abs() * 50 <= 41_300
    }
  }
}
