// Fetches a file, to a named file or to standard output.
import io
import net
import ./antenna { Antenna }
import ./reader
import ./rounds { receive_file }
import ./talk { FetchError, exchange }
import ./transfer { Progress, Report }
import ./wire { FirstReport, Message, Offer, Request, Token }

// With no path, the file goes to standard output.
pub fn download(socket: net.Socket, request: Request, take antenna: Antenna, out: Path?) {
  // What's received is what was offered for this request.
  claim before receive_file(_, token, first, _, _, _) {
    last ask_for_offer returned offered
      and offered == (token, first.offer)
      and first.request == request
  }

  // It goes just where it was asked to go.
  claim never uses files except [to_file]
  claim never uses Stdout except [to_file, to_stdout]
  claim to_file.calls.size + to_stdout.calls.size <= 1
  claim before to_file(out: path) { identical(out, some(path)) }
  claim if out is none { fails or to_stdout returned _ } else { to_stdout never called }

  (token, offer) = ask_for_offer(socket, request)
  first = FirstReport { offer, request }
  match out {
    some(path) => to_file(socket, token, first, antenna, path)
    none => to_stdout(socket, token, first, antenna)
  }
}

fn ask_for_offer(socket: net.Socket, request: Request) -> (Token, Offer) {
  claim if succeeds {
    last wire.decode returned heard and heard == Message { token: result.0, body: :offer(result.1) }
  }

  // The offer is for this request, and no other.
  claim if succeeds {
    any wire.random_half returned half { result.0.0 == half }
  }

  exchange(socket, Message { token: (wire.random_half(), 0), body: :request(request) }, reply => {
    if reply.body is :offer(offer) { (reply.token, offer) } else { none }
  })
}

// Saves the file at `out`, which is left as it was unless the whole file arrives and passes its
// check.
fn to_file(socket: net.Socket, token: Token, first: FirstReport, take antenna: Antenna, out: Path) {
  claim never uses files except [io.save_with]
  claim before io.save_with(path, _, _) { identical(path, out) }
  claim if io.save_with returned _ { receive_file.calls.size == 1 and receive_file never failed }

  var report = Report { round: 0, arrived: 0 }, progress = Progress {}
  io.save_with(out, save => {
    (report, progress) =
      receive_file(socket, token, first, antenna, save, line => Console.line(line))
  })

  send_last_report(socket, token, report)
  Console.line(saved_line(first, progress))
}

// Writes the file to standard output. Nothing can be taken back from there, so the file is held in
// memory until it has all arrived and passed its check.
fn to_stdout(socket: net.Socket, token: Token, first: FirstReport, take antenna: Antenna) {
  claim never uses files
  claim never uses Stdout except [io.write_stdout]

  // Nothing is written until the file has passed its check, and then just what was held, once.
  claim receive_file.calls.size <= 1 and io.write_stdout.calls.size <= 1
  claim before io.write_stdout(bytes) {
    receive_file returned _ and any receive_in_memory returned received { bytes == received.0 }
  }

  // It's called saved only once it has all been written.
  claim before saved_line(_, _) { has_printed_file() }
  claim if succeeds { has_printed_file() }

  (held, report, progress) = reader.while_it_stays(is_needed: first.offer.file_size > 0, () => {
    receive_in_memory(socket, token, first, antenna)
  })

  // The server is let go first, since the reader may take any time.
  send_last_report(socket, token, report)
  if not held.is_empty() {
    io.write_stdout(held) catch io.Error { reason: :canceled, .. } { fail FetchError.interrupted }
  }

  Log.line(saved_line(first, progress))
}

spec fn has_printed_file() -> Bool {
  receive_file returned _ and any receive_in_memory returned received { io.printed() == received.0 }
}

fn receive_in_memory(
  socket: net.Socket,
  token: Token,
  first: FirstReport,
  take antenna: Antenna,
) -> (List<u8>, Report, Progress) {
  claim if succeeds { receive_file returned _ }

  var held = List<u8>()
  (report, progress) =
    receive_file(socket, token, first, antenna, bytes => held.extend(bytes), line => Log.line(line))
  (held, report, progress)
}

// The file is safe by now, even if this is lost.
fn send_last_report(socket: net.Socket, token: Token, report: Report) {
  talk.send(socket, Message { token, body: :report(report) })
}

fn saved_line(first: FirstReport, progress: Progress) -> LogLine {
  "saved {first.offer.file_size} bytes: {progress.summary(first.request.channel.slice_size)}"
}
