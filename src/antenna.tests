import ./patterns { slices_from }

const steady = Rotor { period: 40ms, blockage: 10ms }

fn packet(stamp: Time, length: Size = 1000) -> Packet {
  Packet { stamp, end: stamp + length, cargo: slices_from(0) }
}

test "a packet is lost if any of it meets a blade" {
  for stamp in [0, 9999, 39_001, 45_000] { expect steady.blocks(packet(stamp)) }
  for stamp in [10_000, 39_000, 50_000] { expect not steady.blocks(packet(stamp)) }
  expect steady.blocks(packet(35_000, length: 20_000))
}

test "a rotor that has stopped blocks nothing" {
  rotor = Rotor { ..steady, stops_at: 60ms }
  expect rotor.blocks(packet(40_000)) and not rotor.blocks(packet(80_000))
}

test "a swaying rotor is fastest after a quarter of its cycle, and slowest after three" {
  rotor = Rotor { ..steady, sway: 0.04 }
  (time, speed) = each((7_500_000, "1.040"), (22_500_000, "0.960"))
  expect (rotor.blades_by(time + 40_000) - rotor.blades_by(time)).to_fixed(3) == speed
}

test "noise takes its share of the packets" {
  var antenna = Antenna { noise: 0.2 }, lost = 0
  for stamp in 0..10_000 {
    if not antenna.receives(packet(stamp)) { lost += 1 }
  }

  expect 1850 < lost < 2150
}
