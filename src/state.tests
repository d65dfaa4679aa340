import system
import tasks
import ./source { Edition }

fn at(address: Str) -> Endpoint { addr.parse_endpoint(address) else panic("a bad address") }

fn State.offer(edit self, number: Size, receiver: Endpoint) {
  time = system.FileTime { seconds: 0, subsecond_nanos: 0 }
  edition = Edition { size: 1, modified: time, changed: time, device: 0, inode: 0 }
  @add_offer((0, u64(number)), Offer {
    receiver,
    source: Source { name: "map", edition },
    airtime: 1000,
  })
}

// The file has one block, so round 0 starts a download and round 1 finishes it.
fn State.report(edit self, number: Size, receiver: Endpoint, round: Size) -> Outcome {
  @hear(receiver, (0, u64(number)), Report { round, arrived: 1 }, Clock.monotonic()).outcome
}

fn State.start(edit self, number: Size, receiver: Endpoint) {
  @offer(number, receiver)
  outcome = @report(number, receiver, 0)
  expect outcome == :next_round
}

test "a flood of requests pushes out old offers, but no download" {
  var state = State {}
  pilot = at("10.0.0.1:5000")
  state.start(0, pilot)
  for number in 1..=max_offers + 1 { state.offer(number, pilot) }

  expect state.offers.size() == max_offers
  expect state.report(1, pilot, 0) fails :unknown_token
  expect state.report(2, pilot, 0) == :next_round
  expect state.report(0, pilot, 1) == :finished
}

test "one host can't take every place, and gets one back when a download finishes" {
  (first, second) = each(("10.0.0.1:1", "10.0.0.1:2"), ("[2001:db8::1]:1", "[2001:db8::2]:1"))
  var state = State {}
  for number in 0..64 { state.start(number, at(first)) }

  expect state.start(64, at(second)) fails :busy
  state.start(65, at("10.0.0.2:1"))
  expect state.report(0, at(first), 1) == :finished
  expect state.report(64, at(second), 0) == :next_round
}

test "a silent download is kept until its place is needed" {
  var state = State {}
  for number in 0..512 { state.start(number, at("10.0.0.{number / 64}:1")) }

  expect state.start(512, at("10.0.1.1:1")) fails :busy
  _ = tasks.sleep(1h)
  expect state.report(0, at("10.0.0.0:1"), 0) == :repeated

  state.start(513, at("10.0.1.1:1"))
  expect state.report(0, at("10.0.0.0:1"), 1) == :finished
  expect state.report(1, at("10.0.0.0:1"), 1) fails :unknown_token
}

test "a download loses its place only after a whole minute of silence" {
  var state = State {}
  (pilot, began) = (at("10.0.0.1:1"), Clock.monotonic())
  first = Report { round: 0, arrived: 0 }
  for number in 0..=64 { state.offer(number, pilot) }
  for number in 0..64 { _ = state.hear(pilot, (0, u64(number)), first, began) }

  expect state.hear(pilot, (0, 64), first, began + 1m - 1ms) fails :busy
  expect state.hear(pilot, (0, 64), first, began + 1m).outcome == :next_round
}
