import system
import tasks
import ./patterns { whole_blocks }
import ./source { Edition }

fn at(address: Str) -> Endpoint { addr.parse_endpoint(address) else panic("a bad address") }

fn terms_for(receiver: Endpoint) -> Terms {
  time = system.FileTime { seconds: 0, subsecond_nanos: 0 }
  edition = Edition { size: 1, modified: time, changed: time, device: 0, inode: 0 }
  Terms { receiver, source: Source { name: "map", edition }, channel: whole_blocks() }
}

// The file has one block, so round 0 starts a download and round 1 finishes it.
fn State.report(edit self, number: Size, receiver: Endpoint, round: Size) -> Outcome {
  @hear(receiver, (0, u64(number)), Report { round, arrived: 1 }, Clock.monotonic()).outcome
}

fn State.begin(edit self, number: Size, receiver: Endpoint) {
  @start((0, u64(number)), terms_for(receiver), Clock.monotonic())
  outcome = @report(number, receiver, 0)
  expect outcome == :next_round
}

test "other downloads push out old tokens, but no download" {
  var state = State {}
  (pilot, stranger) = (at("10.0.0.1:5000"), at("10.0.0.2:5000"))
  state.begin(0, pilot)
  for number in 1..=max_used_tokens + 1 {
    state.begin(number, stranger)
    expect state.report(number, stranger, 1) == :finished
  }

  expect state.used_tokens.size() == max_used_tokens
  expect not state.has_started((0, 1)) and state.has_started((0, 2))
  expect state.has_started((0, 0)) and state.report(0, pilot, 1) == :finished
}

test "one host can't take every place, and gets one back when a download finishes" {
  (first, second) = each(("10.0.0.1:1", "10.0.0.1:2"), ("[2001:db8::1]:1", "[2001:db8::2]:1"))
  var state = State {}
  for number in 0..64 { state.begin(number, at(first)) }

  expect state.begin(64, at(second)) fails :busy
  state.begin(65, at("10.0.0.2:1"))
  expect state.report(0, at(first), 1) == :finished
  state.begin(64, at(second))
}

test "a silent download is kept until its place is needed" {
  var state = State {}
  for number in 0..512 { state.begin(number, at("10.0.0.{number / 64}:1")) }

  expect state.begin(512, at("10.0.1.1:1")) fails :busy
  _ = tasks.sleep(1h)
  expect state.report(0, at("10.0.0.0:1"), 0) == :repeated

  state.begin(513, at("10.0.1.1:1"))
  expect state.report(0, at("10.0.0.0:1"), 1) == :finished
  expect state.report(1, at("10.0.0.0:1"), 1) fails :unknown_token
}

test "a download loses its place only after a whole minute of silence" {
  var state = State {}
  (pilot, began) = (at("10.0.0.1:1"), Clock.monotonic())
  for number in 0..64 { state.start((0, u64(number)), terms_for(pilot), began) }

  expect state.start((0, 64), terms_for(pilot), began + 1m - 1ms) fails :busy
  state.start((0, 64), terms_for(pilot), began + 1m)
  expect state.report(64, pilot, 0) == :next_round
}

test "a stranger at their quota gives up their own oldest place, and not my paused download's" {
  keeps_reporting = each(false, true)
  var state = State {}
  (pilot, stranger) = (at("10.0.0.1:1"), at("10.0.0.2:1"))
  state.begin(0, pilot)
  for number in 1..=64 {
    _ = tasks.sleep(1ms)
    state.begin(number, stranger)
  }

  _ = tasks.sleep(62s)
  if keeps_reporting {
    for number in 1..=64 { expect state.report(number, stranger, 0) == :repeated }

    expect state.begin(65, stranger) fails :busy
  } else {
    state.begin(65, stranger)
    expect state.report(1, stranger, 1) fails :unknown_token
  }

  expect state.report(0, pilot, 1) == :finished
  for number in 2..=64 { expect state.report(number, stranger, 1) == :finished }
}

test "on a full server, only the download that has been silent longest gives way" {
  var state = State {}
  for number in 0..512 {
    state.begin(number, at("10.0.0.{number / 64}:1"))
    _ = tasks.sleep(1ms)
  }

  expect state.report(0, at("10.0.0.0:1"), 0) == :repeated
  _ = tasks.sleep(62s)
  state.begin(512, at("10.0.0.8:1"))
  expect state.report(1, at("10.0.0.0:1"), 1) fails :unknown_token
  for number in 0..=512 {
    if number != 1 {
      expect state.report(number, at("10.0.0.{number / 64}:1"), 1) == :finished
    }
  }
}
