import cli
import io
import net
import serving
import tasks
import ./server

// Times downloads to pass between a helicopter's rotor blades.
type Command =
  | serve(ServeOptions)  // serve the files in a folder

Command is cli.Cli

data ServeOptions {
  listen: net.Address,  // the UDP address to listen on
  root: cli.File,       // the folder to serve
}

fn serve(options: ServeOptions) -> u8 {
  root = options.root.path()
  _ = io.Folder.open_to_read(root) catch e { return io.report(2, "rotor: {e}") }

  _serving = serving.begin()
  socket = net.listen_udp(options.listen.host, options.listen.port) catch e {
    return io.report(1, "rotor: {e}")
  }

  Console.line("listening on {options.listen}")
  was_told_to_stop = tasks.cancel_when(
    () => {
      server.serve(socket, root)
      tasks.is_canceled()
    },
    () => { _ = Signal.wait_for_term() },
  )
  if was_told_to_stop { 0 } else { io.report(1, "rotor: the socket failed") }
}

// The exit code is 2 for a bad option, and 1 for any other failure.
fn main() -> u8 {
  command = cli.read<Command>("rotor") catch e { return cli.report(e) }
  match command {
    :serve(options) => serve(options)
  }
}
