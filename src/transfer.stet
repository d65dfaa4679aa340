// The sending side of one download. It plans a round of packets, learns from the receiver's report
// which of them arrived, and plans the next.
import ./backlog { Backlog }
import ./link { Airtime, Packet, Time }
import ./schedule

// Bit i of `arrived` is set if packet i of that round arrived.
pub data Report { round: Size, arrived: u64 }

pub fn Report.has(self, index: Size) -> Bool { ((@arrived >> index) & 1) == 1 }

// Where a download stands once its latest round has been sent.
pub data Progress { round: Size = 0, clock: Time = 0, blocks_sent: Size = 0 }

pub Progress is Shown {
  fn text(self) -> LogLine { "{@blocks_sent} blocks sent in {@clock * 1us}" }
}

// Round 0 has no packets, and the report on it starts the download.
pub type Transfer {
  airtime: Airtime,
  backlog: Backlog,
  pub readonly packets: List<Packet> = [],
  pub readonly progress: Progress = Progress {},
}

pub fn Transfer.new(block_count: Size, airtime: Airtime) -> Transfer {
  Transfer { airtime, backlog: Backlog(block_count) }
}

pub type Outcome =
  | next_round  // `packets` has a new round to send.
  | finished    // Every block has been acknowledged.
  | repeated    // The receiver is still waiting for the end of the latest round.
  | stale

pub fn Transfer.hear(edit self, report: Report) -> Outcome {
  if report.round + 1 == @progress.round { return :repeated }
  if report.round != @progress.round { return :stale }

  @backlog.acknowledge(arrived_blocks(@packets, report))
  if @backlog.is_empty() { return :finished }

  @plan_round()
  :next_round
}

fn arrived_blocks(packets: [Packet], report: Report) -> List<Size> {
  var blocks = List<Size>()
  for i, packet in packets {
    if report.has(i) and packet.cargo is :block(block) { blocks.push(block) }
  }

  blocks
}

fn Transfer.plan_round(edit self) {
  packets = schedule.back_to_back(@backlog.front, @progress.clock, @airtime)
  @progress = Progress {
    round: @progress.round + 1,
    clock: packets[packets.size - 1].end,
    blocks_sent: @progress.blocks_sent + packets.size,
  }

  @packets = packets
}
