// Helpers for the tests that play a transfer's receiver, with no network between them.
import ./antenna { Antenna, Rotor }
import ./link { Channel, Packet }
import ./patterns { slices_of, whole_blocks }
import ./rhythm { Rhythm }
import ./transfer { Report, Transfer }

pub const cruising = Rotor { period: 41_300us, blockage: 9500us }

pub fn started(slice_count: Size, channel: Channel = whole_blocks()) -> Transfer {
  var transfer = Transfer(slice_count, channel)
  expect transfer.hear(Report { round: 0, arrived: 0 }) == :next_round
  transfer
}

// Reports on the latest round. `arrives` is asked about each of its packets, in order.
pub fn report_on(transfer: Transfer, arrives: fn(Packet) -> Bool) -> Report {
  var arrived = u64(0)
  for i, packet in transfer.packets {
    if arrives(packet) { arrived |= u64(1) << i }
  }

  Report { round: transfer.progress.round, arrived }
}

pub fn slices_reported(packets: [Packet], report: Report) -> List<Size> {
  var slices = List<Size>()
  for i, packet in packets {
    if report.has(i) { slices += slices_of([packet]) }
  }

  slices
}

// A transfer that never runs out of blocks, with the antenna that it's sent through.
pub data Flight { transfer: Transfer = Transfer(1 << 40, whole_blocks()), antenna: Antenna }

pub fn flight_through(
  rotor: Rotor?,
  channel: Channel = whole_blocks(),
  noise: F64 = 0.0,
) -> Flight {
  Flight { transfer: Transfer(1 << 40, channel), antenna: Antenna { rotor, noise } }
}

pub data Counts { sent: Size = 0, lost: Size = 0 }

// Returns how many blocks were sent and lost on the way.
pub fn Flight.fly_until(edit self, time: Duration) -> Counts {
  var counts = Counts {}
  while @transfer.progress.clock < time.micros() {
    report = report_on(@transfer, packet => @antenna.receives(packet))
    for i, packet in @transfer.packets {
      if packet.cargo is :probe { continue }
      counts.sent += 1
      if not report.has(i) { counts.lost += 1 }
    }

    expect @transfer.hear(report) == :next_round
  }

  counts
}

// Returns the period that each round on the way was planned around, if it had one.
pub fn Flight.periods_until(edit self, time: Duration) -> List<Size?> {
  var periods = List<Size?>()
  while @transfer.progress.clock < time.micros() {
    _ = @fly_until((@transfer.progress.clock + 1) * 1us)
    periods.push(@transfer.progress.rhythm?.period)
  }

  periods
}

pub fn Flight.rhythm(self) -> Rhythm { @transfer.progress.rhythm else panic("no rhythm was found") }
