// The receiver's loop. It gathers a round's packets and reports on them, until it has the file.
import io
import net
import tasks
import ./antenna { Antenna }
import ./inbox { Inbox, is_from }
import ./last_check { check_file }
import ./link { SliceSize }
import ./news { News }
import ./pieces { Hasher }
import ./talk { FetchError, exchange }
import ./transfer { Progress, Report }
import ./wire { Body, Delivery, FirstReport, Message, Token }

// How long a packet may come after its end of round, and still count.
const max_lateness = 25ms

// How many rounds in a row may bring no slices over the real network.
const max_barren_rounds = 100

// Each slice that has come under this token is that slice of `file`.
spec fn has_heard_only(token: Token, file: [u8], slice_size: SliceSize) -> Bool {
  every wire.decode returned heard {
    if heard is some(reply) and reply.token == token and reply.body is :delivery(delivery) {
      is_from(file, slice_size, delivery)
    }
  }
}

// Passes the file to `save`, and news of the rhythm to `announce`. Returns the last report, which
// isn't yet sent, and how things stood.
pub fn receive_file(
  socket: net.Socket,
  token: Token,
  first: FirstReport,
  take antenna: Antenna,
  save: fn([u8]) fails io.Error,
  announce: fn(LogLine),
) -> (Report, Progress) {
  claim every file: List<u8> {
    if succeeds
        and file.size == first.offer.file_size
        and has_heard_only(token, file, first.request.channel.slice_size) {
      saved_bytes() == file
    }
  }

  // Whatever was saved is checked, once no more slices are to come.
  claim if succeeds { check_file returned _ }
  claim before check_file(_, named, _, hashes) {
    named == token and pieces.are_hashes_of(saved_bytes(), hashes)
  }

  claim after check_file returned _ { receive_round never called and add_to_file never called }

  slice_size = first.request.channel.slice_size
  var inbox = Inbox(first.offer.file_size, slice_size, antenna), hasher = Hasher()
  var report = Report { round: 0, arrived: 0 }, progress = Progress {}
  var news = News(), patience = Patience { slice_size }
  while not inbox.is_complete() {
    invariant every file: List<u8> {
      if file.size == first.offer.file_size and has_heard_only(token, file, slice_size) {
        inbox.is_for(file, slice_size) and hasher.input == file[..inbox.position()]
      }
    }

    invariant hasher.input == saved_bytes()

    question: Body = if report.round == 0 { :first_report(first) } else { :report(report) }
    (round, latest) = receive_round(socket, token, question, inbox.round, progress)
    patience.note(round)

    progress = latest
    bytes = accept_all(edit inbox, round)
    report = inbox.end_round()
    _ = add_to_file(bytes, save)
    hasher.add(bytes)
    if news.line_for(progress) is some(line) { announce(line) }
  }

  check_file(socket, token, first, hasher.hashes())
  (report, progress)
}

// A claim can't name the calls of `save`, so they all go through here.
fn add_to_file(bytes: [u8], save: fn([u8]) fails io.Error) -> ProofOnly<List<u8>> {
  save(bytes)
  proof_only(bytes)
}

spec fn saved_bytes() -> [u8] { add_to_file.calls.flat_map(call => call.result else []) }

// Decides when to give up on a path that brings no slices.
data Patience { slice_size: SliceSize, barren_rounds: Size = 0 }

fn Patience.note(edit self, round: Round) {
  @barren_rounds = if round.has_slices() { 0 } else { @barren_rounds + 1 }
  if @barren_rounds == max_barren_rounds { fail FetchError.no_slices(@slice_size) }
}

// What has come of one round over the real network.
type Round { token: Token, number: Size, deliveries: List<Delivery> = [] }
  claim every delivery in @deliveries { delivery.round == @number }

// A packet that comes after its own round was reported has counted as lost, so it's dropped here.
fn Round.add_if_new(edit self, reply: Message) {
  :delivery(delivery) = reply.body else return
  is_new = not @deliveries.any(held => held.index == delivery.index)
  if reply.token == @token and delivery.round == @number and is_new { @deliveries.push(delivery) }
}

fn Round.has_slices(self) -> Bool {
  @deliveries.any(delivery => delivery.packet.cargo is :slices(_))
}

spec fn Round.is_from(self, file: [u8], slice_size: SliceSize) -> Bool {
  every delivery in @deliveries { is_from(file, slice_size, delivery) }
}

// Sends `question`, which reports on one round, and receives the next, which has this number.
// `before` is how things stood after the earlier one.
fn receive_round(
  socket: net.Socket,
  token: Token,
  question: Body,
  number: Size,
  before: Progress,
) -> (Round, Progress) {
  claim if succeeds { result.0.number == number }
  claim every file: List<u8>, slice_size: SliceSize {
    if succeeds and has_heard_only(token, file, slice_size) { result.0.is_from(file, slice_size) }
  }

  var round = Round { token, number }
  progress = round.receive_until_end(socket, question)

  // The end of the round may have overtaken some of its packets.
  count = progress.packets_sent + progress.probes_sent - before.packets_sent - before.probes_sent
  tasks.limit_waits(max_lateness, () => round.receive_late(socket, count))

  // The order in which they came mustn't decide which of them the simulated noise takes.
  round.deliveries.sort_by(delivery => delivery.index)
  (round, progress)
}

fn Round.receive_until_end(edit self, socket: net.Socket, question: Body) -> Progress {
  claim every file: List<u8>, slice_size: SliceSize {
    if (old self).is_from(file, slice_size) and has_heard_only(@token, file, slice_size) {
      @is_from(file, slice_size)
    }
  }

  exchange(socket, Message { token: @token, body: question }, reply => {
    @add_if_new(reply)
    :round_end(progress) = reply.body else return none
    if reply.token == @token and progress.round == @number { progress } else { none }
  })
}

// Receives until the round has `count` deliveries, or the caller's deadline has passed.
fn Round.receive_late(edit self, socket: net.Socket, count: Int) {
  claim every file: List<u8>, slice_size: SliceSize {
    if (old self).is_from(file, slice_size) and has_heard_only(@token, file, slice_size) {
      @is_from(file, slice_size)
    }
  }

  while @deliveries.size < count and talk.next_reply(socket, @token) is some(reply) {
    @add_if_new(reply)
  }

  // On a busy machine, some may have come in time and not been read. Junk mustn't keep this going.
  for _ in 0..link.max_round_size {
    if @deliveries.size >= count { return }

    bytes = talk.waiting_datagram(socket) else return
    if wire.decode(bytes) is some(reply) { @add_if_new(reply) }
  }
}

// Returns the file's next bytes.
fn accept_all(edit inbox: Inbox, take round: Round) -> List<u8> {
  proved require round.number == inbox.round
  claim every file: List<u8>, slice_size: SliceSize {
    if (old inbox).is_for(file, slice_size) and (old round).is_from(file, slice_size) {
      inbox.is_for(file, slice_size)
        and (old inbox).position() <= inbox.position()
        and result == file[(old inbox).position()..inbox.position()]
    }
  }

  var bytes = List<u8>()
  for delivery in take round.deliveries { bytes.append(inbox.accept(delivery)) }

  bytes
}
