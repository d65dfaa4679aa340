// A relay for tests, between a receiver and the server. It takes their datagrams one at a time, so
// a test can choose what befalls each, or act between two. For a path that takes time, see
// paths.tests.
import server/scenarios { HostProcess, start_command, udp_listen_at, write_bytes }
import ./link { SliceSize }
import ./wire { Message }

pub type Mishap = delivered | lost | doubled | delayed | altered(at: u16, flips: u8)

// The request, the offer, the first report and the first block come before it.
pub const second_block_lost: List<Mishap> = [:delivered, :delivered, :delivered, :delivered, :lost]

// Carries datagrams between a receiver and the server, and gives each the next of `mishaps`. A
// delayed one follows the next datagram that goes its way. Returns the receiver's exit code.
pub fn fetch_through_relay(
  mishaps: [Mishap],
  on_datagram: fn(Message),
  slice: SliceSize = 1024,
) -> Int {
  relay_for(start_behind_relay("ridge --out copy --slice {slice}"), mishaps, on_datagram)
}

// The same with `--out -`. Returns the receiver, which has ended.
pub fn pipe_through_relay(mishaps: [Mishap], on_datagram: fn(Message)) -> HostProcess {
  receiver = start_behind_relay("ridge --out -")
  _ = relay_for(receiver, mishaps, on_datagram)
  receiver
}

// Fetches the map, and calls `disturb` just after round 1 is sent. Returns the receiver, which has
// ended.
pub fn fetch_disturbed_by(disturb: fn()) -> HostProcess {
  receiver = start_behind_relay("ridge --out copy")
  _ = relay_for(receiver, [], message => {
    if message.body is :round_end(progress) and progress.round == 1 { disturb() }
  })

  receiver
}

pub fn start_behind_relay(arguments: Str) -> HostProcess {
  udp_listen_at("relay", 9000)
  start_command("fetch --from 127.0.0.1:9000 {arguments}")
}

pub fn relay_for(receiver: HostProcess, mishaps: [Mishap], on_datagram: fn(Message)) -> Int {
  ends = ["relay", "pilot"]
  var count = 0, arrivals = Deque<(Int, List<u8>)>(), delayed: [List<List<u8>>; 2] = [[], []]
  loop {
    if receiver.exit_code() is some(code) { return code }
    for end, name in ends {
      arrivals.push_back((end, write_bytes(name, [], 10ms).bytes()))
    }

    while arrivals.pop_front() is some((from, datagram)) {
      on_datagram(wire.decode(datagram) else continue)
      mishap = mishaps.get(count) else :delivered
      count += 1
      to = 1 - from
      var outgoing = List<List<u8>>()
      match mishap {
        :lost => {}
        :delayed => delayed[to].push(datagram)
        :doubled => outgoing = [datagram, datagram]
        :altered(at, flips) => {
          outgoing = [datagram]
          outgoing[0][Int(at) % datagram.size] ^= flips
        }
        :delivered => outgoing = [datagram] + replace(edit delayed[to], [])
      }

      for bytes in outgoing {
        arrivals.push_back((to, write_bytes(ends[to], bytes, 1ms).bytes()))
      }
    }
  }
}
