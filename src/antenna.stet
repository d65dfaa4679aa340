// The receiver's simulated antenna, which loses packets to a rotor and to noise. The server knows
// nothing of this, apart from what it can work out from the reports.
import math { tau }
import random
import ./link { Packet, Time }

// The rotor's speed rises, falls and comes back once in this time.
const sway_cycle = 30s

// A blade comes over the antenna at time 0, and then once in each `period`. `sway` is the fraction
// by which the rotor's speed wanders each way.
pub data Rotor {
  period: Duration,
  blockage: Duration,
  sway: F64 = 0.0,
  stops_at: Duration = forever,
}

// How many blades have come by `time`, where the fraction is the way to the next one.
fn Rotor.blades_by(self, time: Time) -> F64 {
  pace = tau / F64(sway_cycle.micros())
  lead = @sway * (1.0 - (pace * F64(time)).cos()) / pace
  (F64(time) + lead) / F64(@period.micros())
}

// One blocked microsecond is enough to wipe out a packet.
pub fn Rotor.blocks(self, packet: Packet) -> Bool {
  if packet.stamp >= @stops_at.micros() { return false }

  blades = @blades_by(packet.stamp)
  blocked_share = F64(@blockage.micros()) / F64(@period.micros())
  blades - blades.floor() < blocked_share or @blades_by(packet.end) > blades.floor() + 1.0
}

// `noise` is the chance that a packet is lost although no blade is in the way.
pub data Antenna { rotor: Rotor? = none, noise: F64 = 0.0, rng: random.Rng = random.new(1) }

pub fn Antenna.receives(edit self, packet: Packet) -> Bool {
  if @rotor is some(rotor) and rotor.blocks(packet) { return false }
  not @rng.chance(@noise)
}
