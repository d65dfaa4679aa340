// The sending side of one download. It plans a round of packets, learns from the receiver's report
// which of them arrived, and plans the next.
import ./backlog { Backlog }
import ./fold { Sample }
import ./link { Airtime, Packet, Time }
import ./rhythm { Rhythm }
import ./schedule
import ./tracker { Tracker }

// Bit i of `arrived` is set if packet i of that round arrived.
pub data Report { round: Size, arrived: u64 }

pub fn Report.has(self, index: Size) -> Bool { ((@arrived >> index) & 1) == 1 }

// Where a download stands once its latest round has been sent. `rhythm` is the one that the round
// was planned around, or none if it was sent in the ordinary way.
pub data Progress {
  round: Size = 0,
  clock: Time = 0,
  blocks_sent: Size = 0,
  probes_sent: Size = 0,
  rhythm: Rhythm? = none,
}

pub Progress is Shown {
  fn text(self) -> LogLine {
    "{@blocks_sent} blocks and {@probes_sent} probes sent in {@clock * 1us}, {@finding()}"
  }
}

pub fn Progress.finding(self) -> LogLine {
  if @rhythm is some(rhythm) { "{rhythm}" } else { "no rhythm" }
}

// Round 0 has no packets, and the report on it starts the download.
pub type Transfer {
  airtime: Airtime,
  backlog: Backlog,
  tracker: Tracker,
  pub readonly packets: List<Packet> = [],
  pub readonly progress: Progress = Progress {},
}

pub fn Transfer.new(block_count: Size, airtime: Airtime) -> Transfer {
  Transfer { airtime, backlog: Backlog(block_count), tracker: Tracker(airtime) }
}

pub type Outcome =
  | next_round  // `packets` has a new round to send.
  | finished    // Every block has been acknowledged.
  | repeated    // The receiver is still waiting for the end of the latest round.
  | stale

pub fn Transfer.hear(edit self, report: Report) -> Outcome {
  if report.round + 1 == @progress.round { return :repeated }
  if report.round != @progress.round { return :stale }

  @backlog.acknowledge(arrived_blocks(@packets, report))
  if @backlog.is_empty() { return :finished }

  @tracker.observe(samples_of(@packets, report))
  @plan_round()
  :next_round
}

fn arrived_blocks(packets: [Packet], report: Report) -> List<Size> {
  var blocks = List<Size>()
  for i, packet in packets {
    if report.has(i) and packet.cargo is :block(block) { blocks.push(block) }
  }

  blocks
}

fn samples_of(packets: [Packet], report: Report) -> List<Sample> {
  List.filled_by(packets.size, i => Sample {
    stamp: packets[i].stamp,
    end: packets[i].end,
    is_lost: not report.has(i),
  })
}

fn Transfer.plan_round(edit self) {
  rhythm = @tracker.rhythm
  packets = match rhythm {
    some(found) => schedule.between_blockages(@backlog.front, @progress.clock, @airtime, found)
    none => schedule.back_to_back(@backlog.front, @progress.clock, @airtime)
  }

  probe_count = packets.count(packet => packet.cargo is :probe)
  @progress = Progress {
    round: @progress.round + 1,
    clock: packets[packets.size - 1].end,
    blocks_sent: @progress.blocks_sent + packets.size - probe_count,
    probes_sent: @progress.probes_sent + probe_count,
    rhythm,
  }

  @packets = packets
}
