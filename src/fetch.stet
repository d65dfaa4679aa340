// The receiver's conversation with a server.
import io
import net
import tasks
import ./antenna { Antenna }
import ./inbox { Inbox }
import ./rhythm { Rhythm }
import ./transfer { Progress, Report }
import ./wire { Message, Refusal, Request, Token }

// These are real times. The first is well above a round trip by satellite.
const repeat_interval = 1s
const max_tries = 30

pub type FetchError = refused(Refusal) | no_answer | interrupted

pub FetchError is Shown {
  fn text(self) -> LogLine {
    match self {
      :refused(refusal) => "{refusal.message}"
      :no_answer => "the server doesn't answer"
      :interrupted => "the download was interrupted"
    }
  }
}

// Saves the file at `out`, which is left as it was unless the whole file arrives.
pub fn download(socket: net.Socket, request: Request, take antenna: Antenna, out: Path) {
  (token, file_size) = ask_for_offer(socket, request)
  var inbox = Inbox(file_size, antenna)
  var report = Report { round: 0, arrived: 0 }, progress = Progress {}
  var announced: Rhythm? = none
  io.save_with(out, save => {
    while not inbox.is_complete() {
      var bytes = List<u8>()
      progress = receive_round(socket, token, report, edit inbox, edit bytes)
      report = inbox.end_round()
      save(bytes)
      if is_news(announced, progress.rhythm) {
        announced = progress.rhythm
        seconds = (progress.clock * 1us).float_seconds()
        Console.line("at {seconds.to_fixed(1)}s: {progress.finding()}")
      }
    }
  })

  // The file is safe by now, even if this is lost.
  _ = Udp.write(socket, wire.encode(Message { token, body: :report(report) }))
  Console.line("saved {file_size} bytes: {progress}")
}

// The estimate moves a little in every round, so a new period is only news if it differs by 2%.
fn is_news(announced: Rhythm?, latest: Rhythm?) -> Bool {
  match (announced, latest) {
    (some(before), some(now)) => (now.period - before.period).abs() * 50 >= before.period
    (none, none) => false
    else => true
  }
}

fn ask_for_offer(socket: net.Socket, request: Request) -> (Token, Size) {
  exchange(socket, Message { token: wire.no_token, body: :request(request) }, reply => {
    if reply.body is :offer(file_size) { (reply.token, file_size) } else { none }
  })
}

// Sends the report on one round, and receives the next. The file's next bytes are added to `bytes`.
fn receive_round(
  socket: net.Socket,
  token: Token,
  report: Report,
  edit inbox: Inbox,
  edit bytes: List<u8>,
) -> Progress {
  exchange(socket, Message { token, body: :report(report) }, reply => {
    if reply.token != token { return none }
    match reply.body {
      :round_end(progress) if progress.round == inbox.round => return progress
      :delivery(delivery) => bytes.append(inbox.accept(delivery))
      else => {}
    }

    none
  })
}

// Sends `message`, and passes what comes back to `handle` until that returns a result. The message
// is sent again whenever the server falls silent.
fn exchange<T: Owned>(socket: net.Socket, message: Message, handle: fn(Message) -> T?) -> T {
  for _ in 0..max_tries {
    _ = Udp.write(socket, wire.encode(message))  // If it fails, that's one more lost datagram.
    while next_datagram(socket) is some(datagram) {
      reply = wire.decode(datagram) else continue
      if reply.token == message.token and reply.body is :refusal(refusal) {
        fail FetchError.refused(refusal)
      }

      if handle(reply) is some(result) { return result }
    }
  }

  fail FetchError.no_answer
}

// Returns none if nothing arrives in time.
fn next_datagram(socket: net.Socket) -> List<u8>? {
  tasks.limit_waits(repeat_interval, () => {
    var bytes = List<u8>()
    loop {
      match Udp.receive(socket, edit bytes, wire.max_datagram_size) {
        :ok(_, _) => return bytes
        :refused => {}  // Nothing listens there, but the server may be about to start.
        :timed_out => return none
        :closed | :canceled | :malformed => fail FetchError.interrupted
      }
    }
  })
}
