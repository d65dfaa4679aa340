// Answers each datagram that arrives. The server never speaks unless it's spoken to.
import addr { Endpoint }
import net
import shared_state
import tasks
import ./link
import ./source
import ./state { Offer, Shared, Step }
import ./transfer { Report }
import ./wire { Body, Delivery, Message, Request, Token }

data Datagram { sender: net.Peer, bytes: List<u8> }

// Serves until it's canceled, or the socket fails.
pub fn serve(socket: net.Socket, root: Path) {
  with Shared = state.new() {
    tasks.workers<Datagram>(
      limits: tasks.request_limits,
      () => next_datagram(socket),
      datagram => handle_datagram(socket, root, datagram),
    )
  }
}

fn next_datagram(socket: net.Socket) -> tasks.Next<Datagram> {
  var bytes = List<u8>()
  match Udp.receive(socket, edit bytes, wire.max_datagram_size) {
    :ok(_, sender) => :ok(Datagram { sender, bytes })
    :refused | :timed_out => :not_yet
    :closed | :canceled | :malformed => :done
  }
}

fn handle_datagram(socket: net.Socket, root: Path, datagram: Datagram) {
  message = wire.decode(datagram.bytes) else return
  sender = datagram.sender.endpoint() else panic("a UDP sender has an address")
  replies = answer(root, sender, message) catch refusal {
    [Message { token: message.token, body: :refusal(refusal) }]
  }

  // A reply that can't be sent is as good as lost, which the protocol recovers from.
  for reply in replies { _ = Udp.reply(socket, datagram.sender, wire.encode(reply)) }
}

fn answer(root: Path, sender: Endpoint, message: Message) -> List<Message> {
  match message.body {
    :request(request) => [make_offer(root, sender, request)]
    :report(report) => {
      bodies = answer_report(root, sender, message.token, report)
      bodies.map(body => Message { token: message.token, body })
    }

    // Two servers that answered each other's replies would never stop.
    :offer(_) | :delivery(_) | :round_end(_) | :refusal(_) => []
  }
}

fn make_offer(root: Path, receiver: Endpoint, request: Request) -> Message {
  offer = Offer { receiver, source: source.find(root, request.name), airtime: request.airtime }
  token: Token = (random_u64(), random_u64())
  shared_state.change(Shared, (state, _) => state.add_offer(token, offer))
  Message { token, body: :offer(offer.source.stat.size) }
}

fn random_u64() -> u64 { Random.bytes(8).be64(0) else panic("eight bytes make a u64") }

fn answer_report(root: Path, sender: Endpoint, token: Token, report: Report) -> List<Body> {
  now = Clock.monotonic()
  step = shared_state.change(Shared, (state, _) => state.hear(sender, token, report, now))
  match step.outcome {
    :next_round => deliveries(root, step) + [:round_end(step.progress)]

    // The round's packets have had their time. Those that were lost get a new one in the next
    // round.
    :repeated => [:round_end(step.progress)]
    :stale => []
    :finished => {
      Log.line("sent {step.source.name} to {sender}: {step.progress}")
      []
    }
  }
}

// Each packet of the plan is delivered under its own index, with its own block of `file`.
spec fn delivers(bodies: [Body], step: Step, file: [u8]) -> Bool {
  bodies.size == step.packets.size and every index, packet in step.packets {
    bodies[index] is :delivery(sent)
      and sent.round == step.progress.round
      and sent.index == index
      and sent.packet == packet
      and match packet.cargo {
        :block(block) => link.is_block_of(file, block, sent.bytes)
        :probe => sent.bytes.is_empty()
      }
  }
}

fn deliveries(root: Path, step: Step) -> List<Body> {
  claim every file: List<u8> {
    if succeeds and step.source.holds(root, file) { delivers(result, step, file) }
  }

  contents = step.source.read_blocks(root, step.packets.filter_map(packet => packet.block()))
  var bodies = List<Body>()
  for index, packet in step.packets {
    bytes = match packet.cargo {
      :block(block) => contents.get(block) else panic("each of the round's blocks was read")
      :probe => []
    }

    bodies.push(:delivery(Delivery { round: step.progress.round, index, packet, bytes }))
  }

  bodies
}
