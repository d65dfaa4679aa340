import cli
import io
import net
import random
import serving
import settings
import sockets { Datagrams }
import tasks
import unix { Terminal }
import ./antenna { Antenna, Rotor }
import ./fetch
import ./link { Airtime, Channel, SliceSize }
import ./server
import ./wire { Request }

// Times downloads to pass between a helicopter's rotor blades.
type Command =
  | serve(ServeOptions)              // serve the files in a folder
  | fetch(name: Name, FetchOptions)  // download a file, to standard output with --out -

Command is cli.Cli

data ServeOptions {
  listen: net.Address,  // the UDP address to listen on
  root: cli.File,       // the folder to serve
}

type Name = Text where it.size <= wire.max_name_size, "is too long for a datagram"

type BlockTime = Duration where Airtime.of(it.micros()) is not none, "must be from 32us to 1s"

type SliceBytes = Int where SliceSize.of(it) is not none, "must be 128, 256, 512 or 1024"

type Percent = F64 where 0.0 <= it < 100.0, "must be at least 0, and below 100"

data FetchOptions {
  from: settings.Peer,       // the server's address
  out: cli.FileOrDash,       // where to save the file
  airtime: BlockTime = 1ms,  // how long one block takes on the simulated link
  slice: SliceBytes = 1024,  // the smallest packet to send, in bytes: 128, 256, 512 or 1024
  period: Duration?,         // simulate a rotor, with this time from one blade to the next
  blockage: Duration?,       // how long each blade blocks the antenna
  sway: Percent = 0.0,       // the percentage by which the rotor's speed wanders each way, over 30s
  rotor_stops: Duration?,    // when the rotor stops blocking the antenna
  noise: Percent = 0.0,      // the percentage of packets that are lost at random
  seed: Int = 1,             // chooses those packets
}
  where period is not none or sway == 0.0, "--sway needs --period",
    period is not none or rotor_stops is none, "--rotor-stops needs --period",
    (period is none) == (blockage is none), "--period and --blockage go together",
    link.time_for_bytes(airtime.micros(), slice) >= link.min_slice_time,
    "--slice is too small for this --airtime, since one slice must take at least 32us",
    // This one is only for its wording. The next refuses the same rotors, but a user of whole
    // blocks knows a packet's time as an airtime.
    slice != link.block_size or leaves_room(period, blockage, airtime),
    "--blockage must be above 0, and leave two airtimes of the period clear",
    leaves_room(period, blockage, link.time_for_bytes(airtime.micros(), slice) * 1us),
    "--blockage must be above 0, and leave two one-slice packets' time of the period clear"

FetchOptions is cli.Cli { out as "--out PATH", slice as "--slice BYTES" }

// In a narrower gap, packets that are sent back to back might all meet a blade, forever.
fn leaves_room(period: Duration?, blockage: Duration?, packet_time: Duration) -> Bool {
  (some(whole), some(blocked)) = (period, blockage) else return true
  0s < blocked <= whole - packet_time * 2
}

fn FetchOptions.rotor(self) -> Rotor? {
  // No option that describes a rotor goes unused.
  claim if result is none {
    @period is none and @blockage is none and @sway == 0.0 and @rotor_stops is none
  }

  Rotor {
    period: try @period,
    blockage: try @blockage,
    sway: @sway / 100.0,
    stops_at: @rotor_stops else forever,
  }
}

fn FetchOptions.antenna(self) -> Antenna {
  Antenna { rotor: @rotor(), noise: @noise / 100.0, rng: random.new(@seed) }
}

fn run_serve(options: ServeOptions) -> u8 {
  root = options.root.path()
  _ = io.Folder.open_to_read(root) catch e { return io.report(2, "rotor: {e}") }

  _serving = serving.begin()
  socket = net.listen_udp(options.listen.host, options.listen.port) catch e {
    return io.report(1, "rotor: {e}")
  }

  address = Datagrams.local_address(socket) else panic("a listening socket has an address")
  Console.line("listening on {address}")
  was_told_to_stop = tasks.cancel_when(
    () => {
      server.serve(socket, root)
      tasks.is_canceled()
    },
    () => { _ = Signal.wait_for_term() },
  )
  if was_told_to_stop { 0 } else { io.report(1, "rotor: the socket failed") }
}

fn run_fetch(name: Str, options: FetchOptions) -> u8 {
  // The map never goes to a terminal.
  claim before fetch.download(_, _, _, out) {
    identical(out, options.out.path())
      and (out is not none or Terminal.is_terminal(:output) returned false)
  }

  // With `--out -`, nothing else is printed, and exit code 0 means that the map was.
  claim never uses Stdout except [fetch.download]
  claim if result == 0 { fetch.download returned _ }

  if options.out.path() is none and Terminal.is_terminal(:output) {
    return io.report(2, "rotor: --out - would garble the terminal, so pipe or redirect the output")
  }

  :ok(socket) = Udp.connect(options.from.host, options.from.port)
    else return io.report(1, "rotor: the server can't be reached")
  channel = Channel { airtime: options.airtime.micros(), slice_size: options.slice }
  request = Request { channel, name }

  // A signal cancels the download instead of ending the process, so that no partial file is left.
  tasks.cancel_when(
    () => fetch.download(socket, request, options.antenna(), options.out.path()),
    () => { _ = Signal.wait_for_term() },
  ) catch e {
    return io.report(1, "rotor: {e}")
  }

  0
}

// The exit code is 2 for a bad option, and 1 for any other failure.
fn main() -> u8 {
  command = cli.read<Command>("rotor") catch e { return cli.report(e) }
  match command {
    :serve(options) => run_serve(options)
    :fetch(name, options) => run_fetch(name, options)
  }
}
