// Answers each datagram that arrives. The server never speaks unless it's spoken to.
import addr { Endpoint }
import net
import shared_state
import tasks
import ./layout
import ./link
import ./notary { Notary }
import ./pieces
import ./source
import ./state { Shared, Step, Terms }
import ./transfer { Report }
import ./turns
import ./wire { Body, Delivery, Digest, FirstReport, Message, Refusal, Request, Token }

// Each check that's in line holds a task, and no datagram is read while every task is held. So
// there are as many again, for the requests and reports that come while the lines are full.
const max_tasks = 2 * turns.max_in_line

data Datagram { sender: net.Peer, bytes: List<u8> }

// Serves until it's canceled, or the socket fails.
pub fn serve(socket: net.Socket, root: Path) {
  claim never uses Udp except [Udp.receive, Udp.reply]
  claim never uses Udp.reply except [handle_datagram]
  claim never uses files except [source.find, source.Source.read_runs, source.Source.hash_piece]
  claim never uses state.State.start except [start_download]

  notary = Notary(Clock.monotonic())
  with Shared = state.new() {
    tasks.workers<Datagram>(
      max_tasks: max_tasks,
      limits: tasks.request_limits,
      () => next_datagram(socket),
      datagram => handle_datagram(socket, root, notary, datagram),
    )
  }
}

fn next_datagram(socket: net.Socket) -> tasks.Next<Datagram> {
  var bytes = List<u8>()
  match Udp.receive(socket, edit bytes, wire.max_datagram_size) {
    :ok(_, sender) => :ok(Datagram { sender, bytes })
    :refused | :timed_out => :not_yet
    :closed | :canceled | :malformed => :done
  }
}

fn handle_datagram(socket: net.Socket, root: Path, notary: Notary, datagram: Datagram) {
  // A message is answered, and the answer goes out whole and in order, to its sender alone.
  claim before answer(_, _, sender, message) {
    datagram.bytes == layout.of_message(message) and datagram.sender.endpoint() == sender
  }

  claim answer.calls.size == if wire.decode(datagram.bytes) is none { 0 } else { 1 }
  claim before Udp.reply(_, to, _) { identical(to, datagram.sender) }
  claim every answer returned replies { has_sent(replies) }
  claim if answer failed _ { Udp.reply.calls.size <= 1 }

  message = wire.decode(datagram.bytes) else return
  sender = datagram.sender.endpoint() else panic("a UDP sender has an address")
  replies = answer(root, notary, sender, message) catch refusal {
    [Message { token: message.token, body: :refusal(refusal) }]
  }

  // A reply that can't be sent is as good as lost, which the protocol recovers from.
  for i, reply in replies {
    invariant has_sent(replies[..i])

    _ = Udp.reply(socket, datagram.sender, wire.encode(reply))
  }
}

spec fn has_sent(messages: [Message]) -> Bool {
  Udp.reply.calls.size == messages.size
    and every i, message in messages { Udp.reply.calls[i].args.bytes == layout.of_message(message) }
}

fn answer(root: Path, notary: Notary, sender: Endpoint, message: Message) -> List<Message> {
  claim before make_offer(_, _, from, asked, request) {
    from == sender and message == Message { token: asked, body: :request(request) }
  }

  claim before start_download(_, _, from, token, first) {
    from == sender and message == Message { token, body: :first_report(first) }
  }

  claim before answer_report(_, from, token, report) {
    from == sender
      and token == message.token
      and (message.body == :report(report)
        or (message.body is :first_report(_) and report.round == 0))
  }

  claim before answer_check(_, from, token, piece) {
    from == sender
      and token == message.token
      and (message.body == :check(piece) or (starts_empty_file(message.body) and piece == 0))
  }

  claim if succeeds and (message.body is :check(_) or starts_empty_file(message.body)) {
    any answer_check returned bodies {
      result == bodies.map(body => Message { token: message.token, body })
    }
  } else if succeeds and message.body is :first_report(_) | :report(_) {
    any answer_report returned bodies {
      result == bodies.map(body => Message { token: message.token, body })
    }
  }

  // Anything else may have a forged sender, so it gets one offer at most.
  claim if succeeds and message.body is not :first_report(_) | :report(_) | :check(_) {
    result.size <= 1 and every reply in result { reply.body is :offer(_) }
  }

  // Nor does it change what the server remembers, so no number of them can take anything away.
  claim if message.body is :request(_) { shared_state.change never called }

  token = message.token
  bodies = match message.body {
    :request(request) => return [make_offer(root, notary, sender, token, request)]
    :first_report(first) => {
      start_download(root, notary, sender, token, first)

      // An empty file has no rounds, and goes straight to its check.
      if first.offer.file_size == 0 {
        answer_check(root, sender, token, 0)
      } else {
        answer_report(root, sender, token, Report { round: 0, arrived: 0 })
      }
    }
    :report(report) => answer_report(root, sender, token, report)
    :check(piece) => answer_check(root, sender, token, piece)

    // Two servers that answered each other's replies would never stop.
    :offer(_) | :delivery(_) | :round_end(_) | :digest(_) | :refusal(_) => []
  }

  bodies.map(body => Message { token, body })
}

spec fn starts_empty_file(body: Body) -> Bool {
  body is :first_report(first) and first.offer.file_size == 0
}

fn make_offer(
  root: Path,
  notary: Notary,
  receiver: Endpoint,
  asked: Token,
  request: Request,
) -> Message {
  claim before Notary.make_offer(_, to, half, signed, edition, _) {
    (to, half, signed) == (receiver, asked.0, request)
      and last source.find(_, name) returned found
      and name == request.name
      and found.edition == edition
  }

  claim if succeeds {
    any Notary.make_offer returned made {
      result == Message { token: made.0, body: :offer(made.1) }
    }
  }

  edition = source.find(root, request.name).edition
  (token, offer) = notary.make_offer(receiver, asked.0, request, edition, Clock.monotonic())
  Message { token, body: :offer(offer) }
}

fn start_download(root: Path, notary: Notary, sender: Endpoint, token: Token, first: FirstReport) {
  // A download starts only on the terms of an offer that was signed for this sender.
  claim before state.State.start(_, named, terms, now) {
    named == token
      and notary.honors(sender, token, first, now)
      and notary.is_of(first.offer, terms.source.edition)
      and terms.receiver == sender
      and terms.source.name == first.request.name
      and terms.channel == first.request.channel
  }

  // Such an offer is refused only if its file has changed, or there's no room.
  claim before Notary.honors(judge, from, named, shown, _) {
    (judge, from, named, shown) == (notary, sender, token, first)
  }

  claim if succeeds {
    state.State.has_started returned true or state.State.start returned _
  }

  claim if fails {
    Notary.honors returned false
      or source.find failed _
      or Notary.is_of returned false
      or state.State.start failed _
  }

  if shared_state.read(Shared, state => state.has_started(token)) { return }

  now = Clock.monotonic()
  if not notary.honors(sender, token, first, now) { fail Refusal.unknown_token }

  found = source.find(root, first.request.name)
  if not notary.is_of(first.offer, found.edition) { fail Refusal.changed }

  terms = Terms { receiver: sender, source: found, channel: first.request.channel }
  shared_state.change(Shared, (state, _) => state.start(token, terms, now))
}

fn answer_report(root: Path, sender: Endpoint, token: Token, report: Report) -> List<Body> {
  claim before state.State.hear(_, from, named, heard, _) {
    (from, named, heard) == (sender, token, report)
  }

  claim if succeeds {
    any state.State.hear returned step { carries_out(result, step, root) }
  }

  now = Clock.monotonic()
  step = shared_state.change(Shared, (state, _) => state.hear(sender, token, report, now))
  match step.outcome {
    :next_round => deliveries(root, step) + [:round_end(step.progress)]

    // The round's packets have had their time. Those that were lost get a new one in the next
    // round.
    :repeated => [:round_end(step.progress)]
    :stale => []
    :finished => {
      Log.line("sent {step.source.name} to {sender}: {step.progress.summary(step.slice_size)}")
      []
    }
  }
}

// A new round is its deliveries, and then an end with the rhythm that they were planned around.
spec fn carries_out(bodies: [Body], step: Step, root: Path) -> Bool {
  match step.outcome {
    :next_round => bodies.last() == :round_end(step.progress) and every file: List<u8> {
      if step.source.holds(root, file) { delivers(bodies[..bodies.size - 1], step, file) }
    }
    :repeated => bodies == [:round_end(step.progress)]
    :stale | :finished => bodies.is_empty()
  }
}

// Each packet of the plan is delivered under its own index, with its own slices of `file`.
spec fn delivers(bodies: [Body], step: Step, file: [u8]) -> Bool {
  bodies.size == step.packets.size and every index, packet in step.packets {
    bodies[index] is :delivery(sent)
      and sent.round == step.progress.round
      and sent.index == index
      and sent.packet == packet
      and match packet.cargo {
        :slices(run) => link.is_run_of(file, step.slice_size, run, sent.bytes)
        :probe => sent.bytes.is_empty()
      }
  }
}

fn deliveries(root: Path, step: Step) -> List<Body> {
  claim every file: List<u8> {
    if succeeds and step.source.holds(root, file) { delivers(result, step, file) }
  }

  contents =
    step.source.read_runs(root, step.slice_size, step.packets.filter_map(packet => packet.run()))
  var bodies = List<Body>()
  for index, packet in step.packets {
    bytes = match packet.cargo {
      :slices(run) => contents.get(run) else panic("each of the round's runs was read")
      :probe => []
    }

    bodies.push(:delivery(Delivery { round: step.progress.round, index, packet, bytes }))
  }

  bodies
}

fn answer_check(root: Path, sender: Endpoint, token: Token, piece: Size) -> List<Body> {
  claim before state.State.hear_check(_, from, named, _) { (from, named) == (sender, token) }
  claim before source.Source.hash_piece(file, folder, hashed) {
    identical(folder, root)
      and hashed == piece
      and last state.State.hear_check returned offered
      and offered == file
  }

  claim if succeeds and not result.is_empty() {
    any source.Source.hash_piece returned found {
      found is some(hash) and result == [:digest(Digest { piece, hash })]
    }
  }

  now = Clock.monotonic()
  file = shared_state.change(Shared, (state, _) => state.hear_check(sender, token, now))
  if piece >= pieces.count(file.edition.size) { return [] }
  hash = turns.run(sender, token, () => file.hash_piece(root, piece)) else return []
  [:digest(Digest { piece, hash })]
}
