// The receiver's conversation with a server.
import io
import net
import tasks
import ./antenna { Antenna }
import ./inbox { Inbox, is_from }
import ./link { SliceSize }
import ./pieces { Hash, Hasher }
import ./reader
import ./rhythm { Rhythm }
import ./transfer { Progress, Report }
import ./wire { Body, Delivery, Digest, FirstReport, Message, Offer, Refusal, Request, Token }

// These are real times. The first is well above a round trip by satellite.
const repeat_interval = 1s
const max_tries = 30

// How long a packet may come after its end of round, and still count.
const max_lateness = 25ms

// How many rounds in a row may bring no slices over the real network.
const max_barren_rounds = 100

pub type FetchError = refused(Refusal) | no_answer | no_slices(SliceSize) | interrupted

pub FetchError is Shown {
  fn text(self) -> LogLine {
    match self {
      :refused(refusal) => "{refusal.message}"
      :no_answer => "the server doesn't answer"
      :no_slices(128) => "the file's packets aren't getting through"
      :no_slices(_) => "the file's packets aren't getting through, so try a smaller --slice"
      :interrupted => "the download was interrupted"
    }
  }
}

// Each slice that has come under this token is that slice of `file`.
spec fn has_heard_only(token: Token, file: [u8], slice_size: SliceSize) -> Bool {
  every wire.decode returned heard {
    if heard is some(reply) and reply.token == token and reply.body is :delivery(delivery) {
      is_from(file, slice_size, delivery)
    }
  }
}

// Saves the file at `out`, which is left as it was unless the whole file arrives and passes its
// check.
pub fn download(socket: net.Socket, request: Request, take antenna: Antenna, out: Path) {
  claim never uses files except [io.save_with]
  claim before io.save_with(path, _, _) { identical(path, out) }
  claim before receive_file(_, token, first, _, _, _) {
    last ask_for_offer returned offered
      and offered == (token, first.offer)
      and first.request == request
  }

  claim if io.save_with returned _ { receive_file.calls.size == 1 and receive_file never failed }

  (token, offer) = ask_for_offer(socket, request)
  first = FirstReport { offer, request }
  var report = Report { round: 0, arrived: 0 }, progress = Progress {}
  io.save_with(out, save => {
    (report, progress) =
      receive_file(socket, token, first, antenna, save, line => Console.line(line))
  })

  send_last_report(socket, token, report)
  Console.line(saved_line(first, progress))
}

// Writes the file to standard output. Nothing can be taken back from there, so the file is held in
// memory until it has all arrived and passed its check.
pub fn download_to_stdout(socket: net.Socket, request: Request, take antenna: Antenna) {
  claim never uses files
  claim never uses Stdout except [io.write_stdout]
  claim before receive_file(_, token, first, _, _, _) {
    last ask_for_offer returned offered
      and offered == (token, first.offer)
      and first.request == request
  }

  // Nothing is written until the file has passed its check, and then just what was held, once.
  claim receive_file.calls.size <= 1 and io.write_stdout.calls.size <= 1
  claim before io.write_stdout(bytes) {
    receive_file returned _ and any receive_in_memory returned received { bytes == received.0 }
  }

  // It's called saved only once it has all been written.
  claim before saved_line(_, _) { has_printed_file() }
  claim if succeeds { has_printed_file() }

  (token, offer) = ask_for_offer(socket, request)
  first = FirstReport { offer, request }
  (held, report, progress) = reader.while_it_stays(is_needed: offer.file_size > 0, () => {
    receive_in_memory(socket, token, first, antenna)
  })

  // The server is let go first, since the reader may take any time.
  send_last_report(socket, token, report)
  if not held.is_empty() {
    io.write_stdout(held) catch io.Error { reason: :canceled, .. } { fail FetchError.interrupted }
  }

  Log.line(saved_line(first, progress))
}

spec fn has_printed_file() -> Bool {
  receive_file returned _ and any receive_in_memory returned received { io.printed() == received.0 }
}

fn receive_in_memory(
  socket: net.Socket,
  token: Token,
  first: FirstReport,
  take antenna: Antenna,
) -> (List<u8>, Report, Progress) {
  claim if succeeds { receive_file returned _ }

  var held = List<u8>()
  (report, progress) =
    receive_file(socket, token, first, antenna, bytes => held.extend(bytes), line => Log.line(line))
  (held, report, progress)
}

// The file is safe by now, even if this is lost.
fn send_last_report(socket: net.Socket, token: Token, report: Report) {
  _ = Udp.write(socket, wire.encode(Message { token, body: :report(report) }))
}

fn saved_line(first: FirstReport, progress: Progress) -> LogLine {
  "saved {first.offer.file_size} bytes: {progress.summary(first.request.channel.slice_size)}"
}

// Passes the file to `save`, and news of the rhythm to `announce`. Returns the last report, which
// isn't yet sent, and how things stood.
fn receive_file(
  socket: net.Socket,
  token: Token,
  first: FirstReport,
  take antenna: Antenna,
  save: fn([u8]) fails io.Error,
  announce: fn(LogLine),
) -> (Report, Progress) {
  claim every file: List<u8> {
    if succeeds
        and file.size == first.offer.file_size
        and has_heard_only(token, file, first.request.channel.slice_size) {
      saved_bytes() == file
    }
  }

  // Whatever was saved is checked, once no more slices are to come.
  claim if succeeds { check_file returned _ }
  claim before check_file(_, named, _, hashes) {
    named == token and pieces.are_hashes_of(saved_bytes(), hashes)
  }

  claim after check_file returned _ { receive_round never called and add_to_file never called }

  slice_size = first.request.channel.slice_size
  var inbox = Inbox(first.offer.file_size, slice_size, antenna), hasher = Hasher()
  var report = Report { round: 0, arrived: 0 }, progress = Progress {}
  var announced: Rhythm? = none, barren_rounds = 0
  while not inbox.is_complete() {
    invariant every file: List<u8> {
      if file.size == first.offer.file_size and has_heard_only(token, file, slice_size) {
        inbox.is_for(file, slice_size) and saved_bytes() == file[..inbox.position()]
      }
    }

    invariant hasher.input == saved_bytes()

    question: Body = if report.round == 0 { :first_report(first) } else { :report(report) }
    round = receive_round(socket, token, question, inbox.round, progress)
    barren_rounds = if round.has_slices() { 0 } else { barren_rounds + 1 }
    if barren_rounds == max_barren_rounds { fail FetchError.no_slices(slice_size) }

    progress = round.progress
    bytes = accept_all(edit inbox, take round.deliveries)
    report = inbox.end_round()
    _ = add_to_file(bytes, save)
    hasher.add(bytes)
    if is_news(announced, progress.rhythm) {
      announced = progress.rhythm
      seconds = (progress.clock * 1us).float_seconds()
      announce("at {seconds.to_fixed(1)}s: {progress.finding()}")
    }
  }

  check_file(socket, token, first, hasher.hashes())
  (report, progress)
}

// Has the server read the file again, and fails unless its pieces have these hashes.
fn check_file(socket: net.Socket, token: Token, first: FirstReport, hashes: [Hash]) {
  claim if succeeds { has_heard_all(token, hashes) }

  for piece, hash in hashes {
    // An empty file has had no rounds, so its first report is still to be sent.
    question: Body = if first.offer.file_size == 0 { :first_report(first) } else { :check(piece) }
    if ask_for_hash(socket, token, question, piece) != hash { fail FetchError.refused(:changed) }
  }
}

spec fn has_heard_all(token: Token, hashes: [Hash]) -> Bool {
  every piece, hash in hashes {
    any wire.decode returned heard {
      heard == Message { token, body: :digest(Digest { piece, hash }) }
    }
  }
}

fn ask_for_hash(socket: net.Socket, token: Token, question: Body, piece: Size) -> Hash {
  claim if succeeds {
    last wire.decode returned heard
      and heard == Message { token, body: :digest(Digest { piece, hash: result }) }
  }

  exchange(socket, Message { token, body: question }, reply => {
    :digest(digest) = reply.body else return none
    if reply.token == token and digest.piece == piece { digest.hash } else { none }
  })
}

// A claim can't name the calls of `save`, so they all go through here.
fn add_to_file(bytes: [u8], save: fn([u8]) fails io.Error) -> ProofOnly<List<u8>> {
  save(bytes)
  proof_only(bytes)
}

spec fn saved_bytes() -> [u8] { add_to_file.calls.flat_map(call => call.result else []) }

// The estimate moves a little in every round, so a new period is only news if it differs by 2%.
fn is_news(announced: Rhythm?, latest: Rhythm?) -> Bool {
  match (announced, latest) {
    (some(before), some(now)) => (now.period - before.period).abs() * 50 >= before.period
    (none, none) => false
    else => true
  }
}

fn ask_for_offer(socket: net.Socket, request: Request) -> (Token, Offer) {
  claim if succeeds {
    last wire.decode returned heard and heard == Message { token: result.0, body: :offer(result.1) }
  }

  // The offer is for this request, and no other.
  claim if succeeds {
    any wire.random_half returned half { result.0.0 == half }
  }

  exchange(socket, Message { token: (wire.random_half(), 0), body: :request(request) }, reply => {
    if reply.body is :offer(offer) { (reply.token, offer) } else { none }
  })
}

// What came of one round over the real network. The deliveries are in the order that they were
// sent, so the real network doesn't decide which of them the simulated noise takes.
data Round { deliveries: List<Delivery>, progress: Progress }

fn Round.has_slices(self) -> Bool {
  @deliveries.any(delivery => delivery.packet.cargo is :slices(_))
}

// Sends the report on one round, and receives the next, which has this number. `before` is how
// things stood after the earlier one.
fn receive_round(
  socket: net.Socket,
  token: Token,
  report: Body,
  number: Size,
  before: Progress,
) -> Round {
  claim every file: List<u8>, slice_size: SliceSize {
    if succeeds and has_heard_only(token, file, slice_size) {
      are_from(file, slice_size, result.deliveries)
    }
  }

  var deliveries = List<Delivery>()
  progress = receive_until_end(socket, token, report, number, edit deliveries)

  // The end of the round may have overtaken some of its packets.
  count = progress.packets_sent + progress.probes_sent - before.packets_sent - before.probes_sent
  tasks.limit_waits(max_lateness, () => receive_late(socket, token, number, count, edit deliveries))
  deliveries.sort_by(delivery => delivery.index)
  Round { deliveries, progress }
}

fn receive_until_end(
  socket: net.Socket,
  token: Token,
  report: Body,
  round: Size,
  edit deliveries: List<Delivery>,
) -> Progress {
  claim every file: List<u8>, slice_size: SliceSize {
    if are_from(file, slice_size, old deliveries) and has_heard_only(token, file, slice_size) {
      are_from(file, slice_size, deliveries)
    }
  }

  exchange(socket, Message { token, body: report }, reply => {
    add_if_new(edit deliveries, token, round, reply)
    :round_end(progress) = reply.body else return none
    if reply.token == token and progress.round == round { progress } else { none }
  })
}

// Receives until the round has `count` deliveries, or the caller's deadline has passed.
fn receive_late(
  socket: net.Socket,
  token: Token,
  round: Size,
  count: Int,
  edit deliveries: List<Delivery>,
) {
  claim every file: List<u8>, slice_size: SliceSize {
    if are_from(file, slice_size, old deliveries) and has_heard_only(token, file, slice_size) {
      are_from(file, slice_size, deliveries)
    }
  }

  while deliveries.size < count and next_reply(socket, token) is some(reply) {
    add_if_new(edit deliveries, token, round, reply)
  }

  // On a busy machine, some may have come in time and not been read. Junk mustn't keep this going.
  for _ in 0..link.max_round_size {
    if deliveries.size >= count { return }

    var bytes = List<u8>()
    :ok(_, _) = Udp.receive_now(socket, edit bytes, wire.max_datagram_size) else return
    if wire.decode(bytes) is some(reply) { add_if_new(edit deliveries, token, round, reply) }
  }
}

spec fn are_from(file: [u8], slice_size: SliceSize, deliveries: [Delivery]) -> Bool {
  every delivery in deliveries { is_from(file, slice_size, delivery) }
}

fn add_if_new(edit deliveries: List<Delivery>, token: Token, round: Size, reply: Message) {
  :delivery(delivery) = reply.body else return
  is_new = not deliveries.any(held => held.index == delivery.index)
  if reply.token == token and delivery.round == round and is_new { deliveries.push(delivery) }
}

// Returns the file's next bytes.
fn accept_all(edit inbox: Inbox, take deliveries: List<Delivery>) -> List<u8> {
  claim every file: List<u8>, slice_size: SliceSize {
    if (old inbox).is_for(file, slice_size) and are_from(file, slice_size, old deliveries) {
      inbox.is_for(file, slice_size)
        and (old inbox).position() <= inbox.position()
        and result == file[(old inbox).position()..inbox.position()]
    }
  }

  var bytes = List<u8>()
  for delivery in take deliveries { bytes.append(inbox.accept(delivery)) }

  bytes
}

// Sends `message`, and passes what comes back to `handle` until that returns a result. The message
// is sent again whenever the server falls silent.
fn exchange<T: Owned>(socket: net.Socket, message: Message, handle: fn(Message) -> T?) -> T {
  for _ in 0..max_tries {
    _ = Udp.write(socket, wire.encode(message))  // If it fails, that's one more lost datagram.
    while next_reply(socket, message.token) is some(reply) {
      if reply.token == message.token and reply.body is :refusal(refusal) {
        fail FetchError.refused(refusal)
      }

      if handle(reply) is some(result) { return result }
    }
  }

  fail FetchError.no_answer
}

// Returns the next message with the receiver's half of `token`, or none if it doesn't come in time.
// Anyone could have sent another datagram, so that doesn't put off the deadline.
fn next_reply(socket: net.Socket, token: Token) -> Message? {
  tasks.limit_waits(repeat_interval, () => {
    loop {
      var bytes = List<u8>()
      match Udp.receive(socket, edit bytes, wire.max_datagram_size) {
        :ok(_, _) => {
          if wire.decode(bytes) is some(reply) and reply.token.0 == token.0 { return reply }
        }
        :refused => {}  // Nothing listens there, but the server may be about to start.
        :timed_out => return none

        // The deadline can also pass while datagrams are still coming.
        :canceled if tasks.cancel_reason() is :timed_out => return none
        :closed | :canceled | :malformed => fail FetchError.interrupted
      }
    }
  })
}
