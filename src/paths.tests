// These tests run the real main on a simulated network, with a path between the server and the
// receiver that drops or delays the server's datagrams.
import net
import random
import sim
import tasks
import server/scenarios { HostProcess, read_file_bytes, start_command, write_file }
import ./main
import ./wire { Body }

with scenarios

fn contents(size: Size) -> List<u8> {
  var rng = random.new(size)
  rng.bytes(size)
}

fn serving(size: Size, scenario: fn()) {
  sim.set_max_delay(0ms)
  map = contents(size)
  settings = ["serve", "--listen", "127.0.0.1:8090", "--root", "maps"]
  scenarios.run(main.main, settings: settings, files: [("maps/map", map[..])], scenario)
}

// Fetches the map, and returns the receiver once it has ended, or after a minute. `delay_of` gets
// each of the server's datagrams and its size, and returns none to drop it.
fn fetch_over(options: Str, delay_of: fn(Body, Size) -> Duration?) -> HostProcess {
  near = net.listen_udp("127.0.0.1", 9000)
  :ok(far) = Udp.connect("127.0.0.1", 8090) else panic("the server can't be reached")
  receiver = start_command("fetch map --from 127.0.0.1:9000 {options}")
  (request, peer) = next_datagram(near) else panic("the receiver sent nothing")
  _ = Udp.write(far, request)
  _ = tasks.race(
    () => carry(far, near, peer, delay_of),
    () => {
      while next_datagram(near) is some((datagram, _)) { _ = Udp.write(far, datagram) }
    },
    () => receiver.wait_for_exit(1m),
  )

  receiver
}

fn next_datagram(socket: net.Socket) -> (List<u8>, net.Peer)? {
  var bytes = List<u8>()
  if Udp.receive(socket, edit bytes, 2000) is :ok(_, peer) { (bytes, peer) } else { none }
}

fn carry(far: net.Socket, near: net.Socket, to: net.Peer, delay_of: fn(Body, Size) -> Duration?) {
  var held = List<(MonotonicTime, List<u8>)>()
  while not tasks.is_canceled() {
    while held.first() is some((due, _)) and due <= Clock.monotonic() {
      _ = Udp.reply(near, to, held.remove(0).1)
    }

    patience = if held.first() is some((due, _)) { due - Clock.monotonic() } else { forever }
    (datagram, _) = tasks.limit_waits(patience, () => next_datagram(far)) else continue
    message = wire.decode(datagram) else panic("the server sent a malformed datagram")
    arrival = Clock.monotonic() + (delay_of(message.body, datagram.size) else continue)
    held.insert(held.partition_point(((due, _)) => due <= arrival), (arrival, datagram))
  }
}

test "on a path that drops blocks, a fetch gives up, saves nothing and suggests a smaller slice" {
  set_time_limit(120s)
  out = each("copy", "-")
  serving(1_000_000, () => {
    write_file("copy", "old")
    var sent = 0
    began = Clock.monotonic()
    receiver = fetch_over("--out {out}", (_, size) => {
      sent += size
      expect sent < 8_000_000
      if size > 1000 { none } else { 0s }
    })

    expect receiver.exit_code() == 1 and Clock.monotonic() - began < 10s
    expect receiver.stderr()
      == "rotor: the file's packets aren't getting through, so try a smaller --slice\n"
    expect receiver.stdout_bytes().is_empty() and read_file_bytes("copy") == "old".bytes
  })
}

test "small slices get past a path that drops blocks" {
  set_time_limit(120s)
  serving(1_000_000, () => {
    receiver =
      fetch_over("--out copy --slice 128", (_, size) => if size > 1000 { none } else { 0s })
    expect receiver.exit_code() == 0 and read_file_bytes("copy") == contents(1_000_000)
  })
}
