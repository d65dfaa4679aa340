// These tests run the real main on a simulated network, with a path between the server and the
// receiver that drops or delays the server's datagrams.
import net
import random
import sim
import tasks
import server/scenarios { HostProcess, read_file_bytes, start_command, write_file }
import ./link { SliceSize }
import ./scene { contents, expect_failure, with_server }
import ./wire { Body }

with scenarios

// These tests time the receiver exactly, so no task is resumed late.
fn with_map_of(size: Size, scenario: fn()) {
  sim.set_max_delay(0ms)
  with_server(() => {
    write_file("maps/ridge", contents(size))
    scenario()
  })
}

// Fetches the map, and returns the receiver once it has ended, or after a minute. `delay_of` gets
// each of the server's datagrams and its size, and returns none to drop it. Any other comes
// `copies` times.
fn fetch_over(
  options: Str,
  delay_of: fn(Body, Size) -> Duration?,
  copies: Size = 1,
) -> HostProcess {
  receiver = start_command("fetch ridge --from 127.0.0.1:9000 {options}")
  run_path_for(receiver, delay_of, copies)
  receiver
}

fn run_path_for(receiver: HostProcess, delay_of: fn(Body, Size) -> Duration?, copies: Size = 1) {
  near = net.listen_udp("127.0.0.1", 9000)
  :ok(far) = Udp.connect("127.0.0.1", 8090) else panic("the server can't be reached")
  (request, peer) = next_datagram(near) else panic("the receiver sent nothing")
  _ = Udp.write(far, request)
  _ = tasks.race(
    () => carry(far, near, peer, copies, delay_of),
    () => {
      while next_datagram(near) is some((datagram, _)) { _ = Udp.write(far, datagram) }
    },
    () => receiver.wait_for_exit(1m),
  )
}

fn next_datagram(socket: net.Socket) -> (List<u8>, net.Peer)? {
  var bytes = List<u8>()
  if Udp.receive(socket, edit bytes, 2000) is :ok(_, peer) { (bytes, peer) } else { none }
}

fn carry(
  far: net.Socket,
  near: net.Socket,
  to: net.Peer,
  copies: Size,
  delay_of: fn(Body, Size) -> Duration?,
) {
  var held = List<(MonotonicTime, List<u8>)>()
  while not tasks.is_canceled() {
    while held.first() is some((due, _)) and due <= Clock.monotonic() {
      (_, datagram) = held.remove(0)
      for _ in 0..copies { _ = Udp.reply(near, to, datagram) }
    }

    patience = if held.first() is some((due, _)) { due - Clock.monotonic() } else { forever }
    (datagram, _) = tasks.limit_waits(patience, () => next_datagram(far)) else continue
    message = wire.decode(datagram) else panic("the server sent a malformed datagram")
    arrival = Clock.monotonic() + (delay_of(message.body, datagram.size) else continue)
    held.insert(held.partition_point(((due, _)) => due <= arrival), (arrival, datagram))
  }
}

// Returns what a fetch of the map prints, which has to save it.
fn printed_over(
  options: Str,
  size: Size,
  delay_of: fn(Body, Size) -> Duration?,
  copies: Size = 1,
) -> Text {
  receiver = fetch_over("--out copy {options}", delay_of, copies)
  expect receiver.exit_code() == 0 and read_file_bytes("copy") == contents(size)
  receiver.stdout()
}

// The path drops the packets of slices in `length` rounds, from round `from`.
data Cut { from: Size, length: Size }

fn Cut.drops(self, body: Body) -> Bool {
  body is :delivery(sent)
    and sent.packet.cargo is :slices(_)
    and @from <= sent.round < @from + @length
}

// Returns the receiver, and the last round that was sent.
fn fetch_across(cuts: [Cut], options: Str) -> (HostProcess, Size) {
  var last_round = 0
  receiver = fetch_over("--out copy {options}", (body, _) => {
    if body is :round_end(progress) { last_round = progress.round }
    if cuts.any(cut => cut.drops(body)) { none } else { 0s }
  })

  (receiver, last_round)
}

type CutLength = Int where 97 <= it <= 101

table SimulatedLink | options: Str {
  clear             | ""
  rotor             | "--period 9.7ms --blockage 2ms"
  noisy             | "--period 9.7ms --blockage 2ms --noise 10"
  sliced            | "--period 9.7ms --blockage 2ms --noise 10 --slice 128"
}

// A datagram is up to 24 ms late.
type Lag = Int where 1 <= it <= 24_000

// Giving up.

test "on a path that drops blocks, a fetch gives up, saves nothing and suggests a smaller slice" {
  set_time_limit(120s)
  out = each("copy", "-")
  with_map_of(1_000_000, () => {
    write_file("copy", "old")
    var sent = 0
    began = Clock.monotonic()
    receiver = fetch_over("--out {out}", (_, size) => {
      sent += size
      expect sent < 8_000_000
      if size > 1000 { none } else { 0s }
    })

    expect receiver.exit_code() == 1 and Clock.monotonic() - began < 10s
    expect receiver.stderr()
      == "rotor: the file's packets aren't getting through, so try a smaller --slice\n"
    expect receiver.stdout_bytes().is_empty() and read_file_bytes("copy") == "old".bytes
  })
}

test "on a path that holds every block back for 40 ms, a fetch gives up too" {
  set_time_limit(120s)
  with_map_of(4_000_000, () => {
    var sent = 0
    began = Clock.monotonic()
    expect_failure("the file's packets aren't getting through, so try a smaller --slice", () => {
      fetch_over("--out copy", (_, size) => {
        sent += size
        if size > 500 { 40ms } else { 0s }
      })
    })

    expect sent < 8_000_000 and Clock.monotonic() - began < 10s
  })
}

test "small slices get past a path that drops blocks" {
  set_time_limit(120s)
  with_map_of(1_000_000, () => {
    receiver =
      fetch_over("--out copy --slice 128", (_, size) => if size > 1000 { none } else { 0s })
    expect receiver.exit_code() == 0 and read_file_bytes("copy") == contents(1_000_000)
  })
}

// The rotor takes the round before the cuts, and the one between them.
test "a fetch gives up just when 100 rounds in a row have brought no slices" (
  lengths: [CutLength; 2],
  slice: SliceSize,
) {
  set_time_limit(120s)
  cuts = [Cut { from: 2, length: lengths[0] }, Cut { from: 3 + lengths[0], length: lengths[1] }]
  with_map_of(1024, () => {
    (receiver, last_round) = fetch_across(cuts, "--slice {slice} --period 100s --blockage 200ms")
    if cuts.first_where(cut => cut.length >= 100) is some(cut) {
      expect receiver.exit_code() == 1 and last_round == cut.from + 99
      expect receiver.stderr().contains("the file's packets aren't getting through")
      expect receiver.stderr().contains("--slice") == (slice != 128)
      expect read_file_bytes("copy") is none
    } else {
      expect receiver.exit_code() == 0 and read_file_bytes("copy") == contents(1024)
    }
  })
}

test "probes that get through don't keep a fetch going" {
  set_time_limit(120s)
  with_map_of(1_000_000, () => {
    (receiver, last_round) =
      fetch_across([Cut { from: 8, length: 1000 }], "--period 40ms --blockage 10ms")
    expect receiver.stdout().contains("blocked for")
    expect receiver.exit_code() == 1 and last_round == 107
  })
}

test "over 100 rounds in a row that are lost to noise don't make a fetch give up" {
  set_time_limit(120s)
  with_map_of(1, () => {
    (receiver, last_round) = fetch_across([], "--noise 99.9 --seed 2")
    expect last_round > 150
    expect receiver.exit_code() == 0 and read_file_bytes("copy") == contents(1)
  })
}

// Late packets.

test "a packet that's overtaken by its end of round isn't sent again" {
  set_time_limit(240s)
  (is_random, rotor) = (each(true, false), each("", "--period 41.3ms --blockage 9.5ms"))
  with_map_of(4_000_000, () => {
    var rng = random.new(1), rounds = 0
    printed = printed_over(rotor, 4_000_000, (body, size) => {
      if body is :round_end(_) { rounds += 1 }
      expect rounds < 200
      if is_random { rng.below(5001) * 1us } else if size > 500 { 2ms } else { 0s }
    })

    expect printed
      == if rotor.is_empty() {
        "saved 4000000 bytes: 3907 blocks and 0 probes sent in 3.907s, no rhythm\n"
      } else {
        printed_over(rotor, 4_000_000, (_, _) => 0s)
      }
  })
}

test "however datagrams are reordered or doubled, a fetch prints what it does when they aren't" (
  simulated: SimulatedLink,
  most: Lag,
  seed: Int,
  is_doubled: Bool,
) {
  set_time_limit(120s)
  with_map_of(300_000, () => {
    var rng = random.new(seed)
    printed = printed_over(
      simulated.options,
      300_000,
      (_, _) => rng.below(most + 1) * 1us,
      copies: if is_doubled { 2 } else { 1 },
    )
    expect printed == printed_over(simulated.options, 300_000, (_, _) => 0s)
  })
}

// The path takes 1 ms, and the first packets of four rounds take longer. With no delay at all, a
// scene's clock would now and then move by itself.
test "a fetch waits until a round's packets have all come, and for 25 ms at most" {
  set_time_limit(120s)
  simulated = each(SimulatedLink.all)
  (lag, wait) = each((0s, 0s), (7ms, 7ms), (24ms, 24ms), (1h, 25ms))
  with_map_of(300_000, () => {
    var ends = List<MonotonicTime>()
    _ = printed_over(simulated.options, 300_000, (body, _) => {
      if body is :round_end(_) { ends.push(Clock.monotonic()) }
      1ms + if body is :delivery(sent) and sent.index == 0 and sent.round <= 4 { lag } else { 0s }
    })

    for round in 1..ends.size {
      expect ends[round] - ends[round - 1] == 1ms + if round <= 4 { wait } else { 0s }
    }
  })
}

test "packets that come in time count, even if the receiver is too busy to read them then" {
  with_map_of(3000, () => {
    receiver = start_command("fetch ridge --from 127.0.0.1:9000 --out copy")
    tasks.all(
      () => run_path_for(receiver, (body, _) => if body is :delivery(_) { 20ms } else { 0s }),
      () => {
        _ = tasks.sleep(10ms)
        receiver.signal(:stop)
        _ = tasks.sleep(100ms)
        receiver.signal(:cont)
      },
    )

    expect receiver.stdout() == "saved 3000 bytes: 3 blocks and 0 probes sent in 3ms, no rhythm\n"
  })
}
