// The sending side of one download. It plans a round of packets, learns from the receiver's report
// which of them arrived, and plans the next.
import ./backlog { Backlog }
import ./fold { Sample }
import ./link { Channel, Packet, SliceSize, Time }
import ./plan_rules
import ./rhythm { Rhythm }
import ./schedule
import ./sizer { Sizer }
import ./tracker { Tracker }
import ./well_enough

// Bit i of `arrived` is set if packet i of that round arrived.
pub data Report { round: Size, arrived: u64 }

pub fn Report.has(self, index: Size) -> Bool {
  claim result == has_bit(@arrived, index)

  ((@arrived >> index) & 1) == 1
}

// Where a download stands once its latest round has been sent. `rhythm` is the one that the round
// was planned around, or none if it was sent in the ordinary way.
pub data Progress {
  round: Size = 0,
  clock: Time = 0,
  slices_sent: Size = 0,
  packets_sent: Size = 0,  // This leaves out probes.
  probes_sent: Size = 0,
  rhythm: Rhythm? = none,
}

pub fn Progress.summary(self, slice_size: SliceSize) -> LogLine {
  sent: LogLine = if slice_size == link.block_size {
    "{@slices_sent} blocks"
  } else {
    "{@slices_sent} slices in {@packets_sent} packets"
  }

  "{sent} and {@probes_sent} probes sent in {@clock * 1us}, {@finding()}"
}

pub fn Progress.finding(self) -> LogLine {
  if @rhythm is some(rhythm) { "{rhythm}" } else { "no rhythm" }
}

fn Progress.after(self, packets: [Packet], rhythm: Rhythm?) -> Progress {
  probe_count = packets.count(packet => packet.cargo is :probe)
  Progress {
    round: @round + 1,
    clock: packets[packets.size - 1].end,
    slices_sent: @slices_sent + packets.sum(packet => packet.run()?.count else 0),
    packets_sent: @packets_sent + packets.size - probe_count,
    probes_sent: @probes_sent + probe_count,
    rhythm,
  }
}

// Round 0 has no packets, and the report on it starts the download.
pub type Transfer {
  channel: Channel,
  backlog: Backlog,
  tracker: Tracker,
  sizer: Sizer = Sizer(),
  pub readonly packets: List<Packet> = [],
  pub readonly progress: Progress = Progress {},
}
  // No packet but a probe is scheduled across a predicted blockage.
  claim if @tracker.rhythm is some(rhythm) { plan_rules.avoids(@packets, rhythm) }
  claim plan_rules.are_timed(@packets, @channel)

  // The rhythm that's reported is the one that was found.
  claim @progress.rhythm == @tracker.rhythm
  claim @tracker.channel == @channel

  // The history is of earlier rounds.
  claim plan_rules.take_turns(@packets, @tracker.history.last()?.stamp else 0, @progress.clock)

  // A report can acknowledge any slice of the round.
  claim @packets.size <= link.max_round_size
  claim plan_rules.carries_only(@packets, @backlog.front)

pub fn Transfer.new(slice_count: Size, channel: Channel) -> Transfer {
  claim every slice: Size { result.backlog.owes(slice) == (slice < slice_count) }
  claim result.channel == channel and result.progress == Progress {}
  claim result.packets.is_empty() and result.tracker.history.is_empty() and result.is_untroubled()

  Transfer { channel, backlog: Backlog(slice_count), tracker: Tracker(channel) }
}

// This is how a download begins, and how it stays until something is lost.
spec fn Transfer.is_untroubled(self) -> Bool {
  @sizer.is_at_rest() and @tracker.rhythm is none and fold.all_arrived(@tracker.history)
}

pub type Outcome =
  | next_round  // `packets` has a new round to send.
  | finished    // Every slice has been acknowledged.
  | repeated    // The receiver is still waiting for the end of the latest round.
  | stale

pub fn Transfer.hear(edit self, report: Report) -> Outcome {
  // A slice is owed until a report on the latest round says that it arrived, and never after.
  claim every slice: Size {
    @backlog.owes(slice)
      == ((old @backlog).owes(slice)
        and not (report.round == old @progress.round and confirms(report, old @packets, slice)))
  }

  // Such a report finishes the download only if nothing is owed. Otherwise the next round has the
  // first slice that is, whatever the prediction.
  claim (result is :finished | :next_round) == (report.round == old @progress.round)
  claim if result is :finished {
    every slice: Size { not @backlog.owes(slice) }
  }

  claim if result is :next_round {
    @backlog.owes_first(@backlog.front[0]) and plan_rules.carries(@packets, @backlog.front[0])
  }

  // It goes on with the next that are owed, in order, until it's full or has them all.
  claim if result is :next_round {
    sent = plan_rules.slices_in(@packets)
    @backlog.begins_with(sent)
      and @packets.size <= 9 * @packets.count(packet => packet.cargo is :slices(_))
      and (plan_rules.is_full(@packets, @progress.rhythm) or @backlog.owes_only(sent))
  }

  // A round's packets go one at a time, from where the clock stood, and the clock stops at the end
  // of the last. Nothing else moves it, so no two packets of a download overlap.
  claim if result is :next_round {
    plan_rules.take_turns(@packets, old @progress.clock, @progress.clock)
      and @progress.clock == plan_rules.end_of(@packets, old @progress.clock)
      and @progress.round == old @progress.round + 1
  } else {
    @progress == old @progress
  }

  // A report on another round changes nothing, and none changes the channel.
  claim (result is :repeated) == (report.round + 1 == old @progress.round)
  claim if result is :repeated | :stale { self == old self }
  claim @channel == old @channel

  // The history is just what the reports said of the last 8,192 slice times, and a rhythm is used
  // only if it explains that well enough.
  claim if result is :next_round {
    heard = old @tracker.history + as_reported(old @packets, report)
    @tracker.history == well_enough.latest(heard, 8192 * @channel.duration(1))
  } else {
    @tracker == old @tracker
  }

  claim if result is :next_round and @progress.rhythm is some(rhythm) {
    well_enough.passes(rhythm, @tracker.history, @channel, old @progress.rhythm is not none)
  }

  // With a rhythm, no gap is passed over, and no packet stops short of a slice that would fit.
  claim if result is :next_round and @progress.rhythm is some(rhythm) {
    plan_rules.fills_gaps(@packets, old @progress.clock, rhythm, @channel)
      and every packet in @packets {
        if packet.cargo is :slices(run) and @backlog.owes(run.first + run.count) {
          plan_rules.is_largest_that_fits(packet.stamp, run.count, rhythm, @channel)
        }
      }
  }

  // With no rhythm, sending is ordinary.
  claim if result is :next_round and @tracker.rhythm is none {
    plan_rules.is_back_to_back(@packets, old @progress.clock)
  }

  // Until something is lost, every packet is as full as it can be.
  claim if result is :next_round and (old self).is_untroubled() and has_all(report, old @packets) {
    @is_untroubled() and every packet in @packets {
      packet.cargo is :slices(run)
        and (run.count * @channel.slice_size == 1024 or not @backlog.owes(run.first + run.count))
    }
  }

  // With no rhythm, a round that's wholly lost is followed by the smallest packets.
  claim if result is :next_round and @progress.rhythm is none and has_none(report, old @packets) {
    (old @packets).is_empty()
      or every packet in @packets { packet.cargo is :slices(run) and run.count == 1 }
  }

  if report.round + 1 == @progress.round { return :repeated }
  if report.round != @progress.round { return :stale }

  arrived = arrived_slices(@packets, report)
  @backlog.acknowledge(arrived)
  if @backlog.is_empty() {
    @packets = []
    return :finished
  }

  samples = samples_of(@packets, report)
  prove if has_all(report, @packets) { fold.all_arrived(samples) }
  prove if has_none(report, @packets) {
    every sample in samples { sample.is_lost }
  }

  if @tracker.rhythm is none {
    @sizer.observe(samples, arrived.size)
  } else {
    @sizer = Sizer.after_rhythm()
  }

  // With whole blocks, a trial changes no packet's size.
  will_try_small = @sizer.is_starting_trial() and @channel.full_count() > 1
  @tracker.observe(samples, will_try_small)

  most = if @sizer.is_small { 1 } else { @channel.full_count() }
  @packets = schedule.plan(@backlog.front, @progress.clock, @channel, @tracker.rhythm, most)
  proof backlog.front_is_lowest(@backlog, plan_rules.slices_in(@packets))
  prove every packet in @packets {
    if packet.cargo is :slices(run) and @backlog.owes(run.first + run.count) {
      plan_rules.goes_on(run, @backlog.front)
    }
  } by {
    prove if packet.cargo is :slices(run) {
      plan_rules.carries(@packets, run.first + run.count - 1)
    }
  }

  @progress = @progress.after(@packets, @tracker.rhythm)
  :next_round
}

spec fn has_all(report: Report, packets: [Packet]) -> Bool {
  every i in 0..packets.size { has_bit(report.arrived, i) }
}

spec fn has_none(report: Report, packets: [Packet]) -> Bool {
  every i in 0..packets.size { not has_bit(report.arrived, i) }
}

spec fn confirms(report: Report, packets: [Packet], slice: Size) -> Bool {
  any i in 0..packets.size { packets[i].has(slice) and has_bit(report.arrived, i) }
}

fn arrived_slices(packets: [Packet], report: Report) -> List<Size> {
  require packets.size <= link.max_round_size
  claim every slice: Size { result.has(slice) == confirms(report, packets, slice) }

  var slices = List<Size>()
  for i, packet in packets {
    if report.has(i) and packet.cargo is :slices(run) {
      for slice in run.first..run.first + run.count { slices.push(slice) }
    }
  }

  slices
}

spec fn as_reported(packets: [Packet], report: Report) -> [Sample] {
  range_list(0, packets.size).map(i => Sample {
    stamp: packets[i].stamp,
    end: packets[i].end,
    is_lost: not has_bit(report.arrived, i),
  })
}

fn samples_of(packets: [Packet], report: Report) -> List<Sample> {
  claim result == as_reported(packets, report)

  List.filled_by(packets.size, i => Sample {
    stamp: packets[i].stamp,
    end: packets[i].end,
    is_lost: not report.has(i),
  })
}
