// Datagrams that reach a receiver and aren't for its download: forged, left over or junk.
import sha256
import server/scenarios { read_file_bytes, start_command, udp_listen_at, write_file }
import ./link { Packet }
import ./patterns { slices_from, whole_blocks }
import ./scene {
  bodies, contents, map_size, no_token, request, send, send_bytes, small_offer, with_server,
}
import ./transfer { Progress, Report }
import ./wire { Body, Delivery, Digest, FirstReport, Message, Request, Token }

with scenarios

// Fetches through the relay, which sends `stray` ahead of the server's offer. Returns the exit
// code.
fn fetch_after(stray: Message) -> Int? {
  receiver = start_command("fetch --from 127.0.0.1:9000 ridge --out copy")
  var from_receiver = send_bytes("relay", []) + send("relay", stray.token, stray.body)
  while from_receiver.pop() is some(message) {
    for reply in send("pilot", message.token, message.body) {
      from_receiver += send("relay", reply.token, reply.body)
    }
  }

  receiver.wait_for_exit(1s)
}

test "the receiver takes no block, end of round, digest or refusal without its own token" {
  with_server(() => {
    udp_listen_at("server", 9000)
    receiver = start_command("fetch --from 127.0.0.1:9000 ridge --out copy")
    asked = send_bytes("server", [])
    expect bodies(asked) == [:request(Request { channel: whole_blocks(), name: "ridge" })]

    token: Token = (asked[0].token.0, 7)
    first = FirstReport {
      offer: small_offer,
      request: Request { channel: whole_blocks(), name: "ridge" },
    }

    expect bodies(send("server", token, :offer(small_offer))) == [:first_report(first)]

    packet = Packet { stamp: 0, end: 1000, cargo: slices_from(0) }
    real = Delivery { round: 1, index: 0, packet, bytes: "real".bytes }
    end = Body.round_end(Progress { round: 1, clock: 1000, slices_sent: 1, packets_sent: 1 })
    guess: Token = each(no_token, (token.0, 8), (8, 7))
    for forged in [
      Body.delivery(Delivery { ..real, bytes: "fake".bytes }),
      end,
      :refusal(:changed),
    ] {
      expect send("server", guess, forged).is_empty()
    }

    expect send("server", token, :delivery(real)).is_empty()
    expect bodies(send("server", token, end)) == [:check(0)]

    digest = Digest { piece: 0, hash: sha256.sha256("real") }
    expect send("server", guess, :digest(digest)).is_empty()
    expect send("server", token, :digest(Digest { ..digest, piece: 1 })).is_empty()
    expect read_file_bytes("copy") is none
    expect bodies(send("server", token, :digest(digest)))
      == [:report(Report { round: 1, arrived: 1 })]
    expect receiver.wait_for_exit(1s) == 0 and read_file_bytes("copy") == "real".bytes
  })
}

// Behind a NAT, two fetches in a row can have the same address and port.
test "a late offer for an earlier fetch isn't taken for this one's" {
  with_server(() => {
    udp_listen_at("relay", 9000)
    write_file("maps/valley", "another map")
    expect fetch_after(request("valley")[0]) == 0
    expect read_file_bytes("copy") == contents(map_size)
  })
}

test "no message with a guessed token, or an earlier fetch's, is taken for the answer to a request" (
  body: Body,
  guess: Token,
) {
  with_server(() => {
    udp_listen_at("relay", 9000)
    earlier = start_command("fetch --from 127.0.0.1:9000 ridge --out earlier")
    asked = send_bytes("relay", [])[0]
    earlier.signal(:int)
    offer = send("pilot", asked.token, asked.body)[0]

    expect fetch_after(Message { token: each(guess, asked.token, offer.token), body }) == 0
    expect read_file_bytes("copy") == contents(map_size)
  })
}

test "junk doesn't keep a receiver from repeating a lost request" {
  with_server(() => {
    udp_listen_at("server", 9000)
    _receiver = start_command("fetch --from 127.0.0.1:9000 ridge --out copy")
    asked = send_bytes("server", [])
    var repeats = List<Message>()
    for _ in 0..12 { repeats += send_bytes("server", "junk") }

    expect repeats == asked
  })
}

// `size` may cut the stray message short, so that it's malformed.
test "whatever strays keep coming, an unanswered receiver tries 30 times and gives up" (
  stray: Message,
  size: u8,
  was_offered: Bool,
) {
  with_server(() => {
    udp_listen_at("server", 9000)
    receiver = start_command("fetch --from 127.0.0.1:9000 ridge --out copy")
    var tries = send_bytes("server", [])
    if was_offered {
      tries = send("server", (tries[0].token.0, 7), :offer(small_offer))
    }

    for _ in 0..40 {
      _ = receiver.wait_for_exit(700ms)
      tries += send_bytes("server", wire.encode(stray).first_items(1 + Int(size)))
    }

    expect tries == List.filled(30, tries[0]) and receiver.exit_code() == 1
  })
}
