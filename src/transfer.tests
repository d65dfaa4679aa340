// What a transfer does with reports. For the rhythms that it finds, see rotors.tests and
// outages.tests.
import ./flights { cruising, flight_through, report_on, slices_reported, started }
import ./link { Airtime }
import ./patterns { slices_from, slices_of, whole_blocks }

// No real link need behave like this. The period is in eighths of a slice time, so it may be far
// below the range that's searched, and the blockage is in 256ths of it.
data OddLink { eighths: u8, blocked: u8, loses_blocks: Bool, loses_probes: Bool }

fn OddLink.loses(self, packet: Packet, slice_time: Size) -> Bool {
  period = (1 + Int(@eighths)) * slice_time / 8
  packet.stamp % period * 256 < period * @blocked
    or if packet.cargo is :probe { @loses_probes } else { @loses_blocks }
}

test "a lost block is sent again, with a new stamp, until it's acknowledged" {
  var transfer = started(3)
  expect transfer.packets.map(packet => packet.stamp) == [0, 1000, 2000]
  expect transfer.hear(Report { round: 1, arrived: 0b101 }) == :next_round
  for round in 2..500 {
    stamp = (round + 1) * 1000
    expect transfer.packets == [Packet { stamp, end: stamp + 1000, cargo: slices_from(1) }]
    expect transfer.hear(Report { round, arrived: 0 }) == :next_round
  }

  expect transfer.hear(Report { round: 500, arrived: 1 }) == :finished
}

test "a report on another round acknowledges nothing" {
  var transfer = started(3)
  _ = transfer.hear(Report { round: 1, arrived: 0 })
  before = copy transfer
  expect transfer.hear(Report { round: 1, arrived: 0b111 }) == :repeated
  expect transfer.hear(Report { round: each(0, 3), arrived: 0b111 }) == :stale
  expect transfer == before
}

test "bits past the end of a round acknowledge nothing" {
  var transfer = started(1)
  expect transfer.hear(Report { round: 1, arrived: ~u64(1) }) == :next_round
}

test "an empty file is finished at once" {
  var transfer = Transfer(0, whole_blocks())
  expect transfer.hear(Report { round: 0, arrived: 0 }) == :finished
}

test "blocks that are lost in a predicted gap are sent again" {
  var flight = flight_through(cruising)
  _ = flight.fly_until(1s)
  expect flight.transfer.progress.rhythm is not none
  blocks = slices_of(flight.transfer.packets)

  flight.antenna.noise = 1.0
  _ = flight.fly_until(2s)
  expect slices_of(flight.transfer.packets)[..blocks.size] == blocks
}

// Each report is repeated, which makes rhythms of all kinds.
test "whatever was reported before, a download finishes once the link is clear" (
  airtime: Airtime,
  reports: [u64; 3],
) {
  var transfer = Transfer(600, whole_blocks(airtime)), received = Set<Size>()
  for round in 0..=600 {
    report = Report { round, arrived: reports.get(round / 5) else u64.max_value() }
    for slice in slices_reported(transfer.packets, report) { expect received.add(slice) }

    if transfer.hear(report) is :finished { break }
  }

  expect received.size == 600 and transfer.backlog.is_empty()
}

test "however packets are cut, a slice is sent until it's acknowledged, and never after" (
  channel: Channel,
  reports: [u64; 3],
) {
  var transfer = Transfer(2000, channel), owed = List.filled_by(2000, slice => slice), round = 0
  while not owed.is_empty() {
    sent = slices_of(transfer.packets)
    expect round < 2015 and sent == owed.first_items(sent.size)

    report = Report { round, arrived: reports.get(round / 5) else u64.max_value() }
    received = Set.of(slices_reported(transfer.packets, report))
    owed.retain(slice => not received.has(slice))
    expect transfer.hear(report) == if owed.is_empty() { :finished } else { :next_round }
    round += 1
  }
}

// The proofs are about calls that return. A report that made `hear` panic would do so each time
// that it was repeated, and no block would be sent again.
test "every report gets a next round, however odd the link" (
  channel: Channel,
  links: [OddLink; 3],
) {
  set_time_limit(120s)
  var transfer = Transfer(1 << 40, channel)
  for round in 0..18 {
    report = report_on(transfer, packet => not links[round / 6].loses(packet, channel.slice_time()))
    expect report.round == round and transfer.hear(report) == :next_round
  }
}
