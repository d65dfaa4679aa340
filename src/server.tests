// What the server answers to each message. For files that change, see changes.tests.
import tasks
import server/scenarios { checkpoint, write_file }
import ./link { Channel, Packet }
import ./patterns { slices_from, slices_of }
import ./scene {
  bodies, contents, first_report, map_size, no_token, report, request, send, send_bytes,
  small_offer, with_server,
}
import ./transfer { Progress }
import ./wire { Body, Delivery, Digest, FirstReport, Message, Request }

with scenarios

fn delivery(round: Size, index: wire.Index, stamp: Size, block: Size) -> Body {
  packet = Packet { stamp, end: stamp + 1000, cargo: slices_from(block) }
  map = contents(map_size)
  :delivery(Delivery { round, index, packet, bytes: map[block * 1024..].first_items(1024) })
}

fn packets_in(round: [Body]) -> List<Packet> {
  round.filter_map(body => if body is :delivery(sent) { sent.packet } else { none })
}

test "each request gets the file's size and a token of its own" {
  with_server(() => {
    offers = request("ridge") + request("ridge")
    expect offers.size == 2
    for message in offers {
      expect message.body is :offer(offer) and offer.file_size == map_size
    }

    expect offers[0].token != offers[1].token
  })
}

test "only files inside the folder are offered" {
  with_server(() => {
    for name in ["valley", "old", "ridge/x"] {
      expect bodies(request(name)) == [:refusal(:not_found)]
    }

    for name in ["../secret", "/secret", "old/../../secret", "", "a\0"] {
      expect bodies(request(name)) == [:refusal(:bad_name)]
    }
  })
}

test "an offer is good for two minutes, and a download outlasts its offer" {
  with_server(() => {
    (taken, left) = (request("ridge")[0], request("ridge")[0])
    _ = tasks.sleep(119s)
    round = first_report(taken)
    expect round.size == 4

    _ = tasks.sleep(2s)
    expect first_report(left) == [:refusal(:unknown_token)]
    expect first_report(taken) == round.last_items(1)
  })
}

test "a token is worth nothing from another address" {
  with_server(() => {
    offer = request("ridge")[0]
    token = offer.token
    expect first_report(offer, client: "stranger") == [:refusal(:unknown_token)]
    expect first_report(offer).size == 4
    expect report(token, 1, 0b111, client: "stranger") == [:refusal(:unknown_token)]
    expect report(token, 1, 0).size == 4
  })
}

test "blocks come with their stamps, and a lost one comes again" {
  with_server(() => {
    offer = request("ridge")[0]
    token = offer.token
    expect first_report(offer) == [
      delivery(round: 1, index: 0, stamp: 0, block: 0),
      delivery(round: 1, index: 1, stamp: 1000, block: 1),
      delivery(round: 1, index: 2, stamp: 2000, block: 2),
      :round_end(Progress { round: 1, clock: 3000, slices_sent: 3, packets_sent: 3 }),
    ]
    expect report(token, 1, 0b101) == [
      delivery(round: 2, index: 0, stamp: 3000, block: 1),
      :round_end(Progress { round: 2, clock: 4000, slices_sent: 4, packets_sent: 4 }),
    ]

    since = checkpoint()
    expect report(token, 2, 1).is_empty()
    expect since.was_logged("4 blocks and 0 probes sent in 4ms, no rhythm")
    expect report(token, 2, 1) == [:refusal(:unknown_token)]
    expect first_report(offer) == [:refusal(:unknown_token)]
  })
}

test "only a lost packet's slices come again" {
  with_server(() => {
    write_file("maps/ridge", contents(2048))
    asked = Request { channel: Channel { airtime: 19_000, slice_size: 128 }, name: "ridge" }
    [Message { token, body: :offer(offer) }] =
      send("pilot", no_token, :request(asked)) else panic("the request was refused")
    first = bodies(send("pilot", token, :first_report(FirstReport { offer, request: asked })))
    expect packets_in(first).map(packet => packet.cargo) == [slices_from(0, 8), slices_from(8, 8)]

    second = report(token, 1, 0b10)
    expect slices_of(packets_in(second)) == [0, 1, 2, 3, 4, 5, 6, 7]
    expect second.last() is some(:round_end(_)) and report(token, 1, 0b10) == second.last_items(1)
  })
}

test "a repeated report gets only the end of the round" {
  with_server(() => {
    offer = request("ridge")[0]
    first = first_report(offer)
    expect first_report(offer) == first.last_items(1)
    expect report(offer.token, 0, 0) == first.last_items(1)
  })
}

test "noise, and another server's replies, get no answer" {
  with_server(() => {
    expect send_bytes("stranger", "GET / HTTP/1.1\r\n\r\n").is_empty()
    expect send("stranger", no_token, :refusal(:not_found)).is_empty()
    expect send("stranger", no_token, :offer(small_offer)).is_empty()
    expect send("stranger", no_token, :digest(Digest { piece: 0, hash: [0; 32] })).is_empty()
  })
}
