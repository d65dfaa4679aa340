// Single datagrams that the real network loses, doubles, reorders or alters, in either direction.
import server/scenarios { read_file_bytes, start_command, udp_listen_at, write_file }
import ./link { Packet, SliceSize }
import ./patterns { slices_from }
import ./relay { Mishap, fetch_through_relay }
import ./scene { bodies, contents, map_size, send, send_bytes, small_offer, with_server }
import ./transfer { Progress, Report }
import ./wire { Body, Delivery, Message, Token }

with scenarios

// With fewer than 30 mishaps, the receiver has no reason to give up.
test "a download survives lost, doubled, reordered and altered datagrams" (
  mishaps: [Mishap; 24],
  slice: SliceSize,
) {
  with_server(() => {
    expect fetch_through_relay(mishaps, _ => {}, slice) == 0
    expect read_file_bytes("copy") == contents(map_size)
  })
}

test "an empty file survives the same mishaps" (mishaps: [Mishap; 8]) {
  with_server(() => {
    write_file("maps/ridge", "")
    expect fetch_through_relay(mishaps, _ => {}) == 0
    expect read_file_bytes("copy") == "".bytes
  })
}

// UDP's checksum is a sum of pairs of bytes, so it's the same if two pairs change places.
test "a block that's altered on the way, or is of another round, isn't acknowledged" {
  (round, bytes) = each((1, "alre"), (0, "real"), (2, "real"))
  with_server(() => {
    udp_listen_at("server", 9000)
    _receiver = start_command("fetch --from 127.0.0.1:9000 ridge --out copy")
    token: Token = (send_bytes("server", [])[0].token.0, 7)
    _ = send("server", token, :offer(small_offer))

    packet = Packet { stamp: 0, end: 1000, cargo: slices_from(0) }
    body = Body.delivery(Delivery { round, index: 0, packet, bytes: "real".bytes })
    _ = send_bytes("server", wire.encode(Message { token, body }).replace("real", bytes))
    end = Body.round_end(Progress { round: 1, clock: 1000, slices_sent: 1, packets_sent: 1 })
    expect bodies(send("server", token, end)) == [:report(Report { round: 1, arrived: 0 })]
    expect read_file_bytes("copy") is none
  })
}
