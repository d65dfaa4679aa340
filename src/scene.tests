// Helpers for the tests that run the real main on a simulated network and disk.
import file_details
import io
import random
import system
import server/scenarios {
  HostProcess, main_host, read_file_bytes, udp_connect_to, write_bytes, write_file,
}
import ./main
import ./patterns { whole_blocks }
import ./transfer { Report }
import ./wire { Body, FirstReport, Message, Offer, Request, Token }

pub const map_size = 2500
pub const no_token: Token = (0, 0)
pub const small_offer = Offer { file_size: 4, made_at: 5, edition: 6 }
pub const fetch_from = "fetch --from 127.0.0.1:8090"

pub fn contents(size: Size) -> List<u8> {
  var rng = random.new(size)
  rng.bytes(size)
}

// Serves maps/ridge, which the tests call the map. "pilot" and "stranger" are sockets from which a
// test can speak to the server itself.
pub fn with_server(scenario: fn()) {
  map = contents(map_size)
  scenarios.run(
    main.main,
    settings: ["serve", "--listen", "127.0.0.1:8090", "--root", "maps"],
    files: [("maps/ridge", map[..]), ("maps/old/empty", ""), ("secret", "x")],
    () => {
      for client in ["pilot", "stranger"] { udp_connect_to(client, 8090) }
      scenario()
    },
  )
}

// `fetch` starts a fetch to "copy". That has to fail for this reason, and to leave the old file as
// it was, with no partial one beside it.
pub fn expect_failure(reason: Str, fetch: fn() -> HostProcess) {
  write_file("copy", "old")
  names = io.list_names(".")
  receiver = fetch()
  expect receiver.wait_for_exit(1m) == 1 and receiver.stderr() == "rotor: {reason}\n"
  expect read_file_bytes("copy") == "old".bytes and io.list_names(".") == names
}

// Gives the map the time of last change that every edition has, as `cp -p` or tar would.
pub fn backdate_map() {
  time = system.FileTime { seconds: 1_767_225_600, subsecond_nanos: 0 }
  file_details.set_times("maps/ridge", time, time)
}

// Changes a byte of the map and none of its times, as a write through a memory mapping can.
pub fn flip_unseen(at: Size) {
  main_host().edit_disk(disk => {
    edit map = disk.files.get("maps/ridge") else panic("the map is there")
    map[at] = ~map[at]
  })
}

// Sends a datagram, and returns every message that comes back.
pub fn send_bytes(client: Str, datagram: [u8]) -> List<Message> {
  var replies = List<Message>(), bytes = write_bytes(client, datagram, 100ms).bytes()
  while not bytes.is_empty() {
    replies.push(wire.decode(bytes) else panic("the server sent a malformed datagram"))
    bytes = write_bytes(client, [], 100ms).bytes()
  }

  replies
}

pub fn send(client: Str, token: Token, body: Body) -> List<Message> {
  send_bytes(client, wire.encode(Message { token, body }))
}

pub fn request(name: Str) -> List<Message> {
  send("pilot", no_token, :request(Request { channel: whole_blocks(), name }))
}

pub fn bodies(messages: [Message]) -> List<Body> { messages.map(message => message.body) }

pub fn report(token: Token, round: Size, arrived: u64, client: Str = "pilot") -> List<Body> {
  bodies(send(client, token, :report(Report { round, arrived })))
}

pub fn first_report(offered: Message, client: Str = "pilot") -> List<Body> {
  :offer(offer) = offered.body else panic("the request was refused")
  first = FirstReport { offer, request: Request { channel: whole_blocks(), name: "ridge" } }
  bodies(send(client, offered.token, :first_report(first)))
}

// Gets as far as round 1.
pub fn start_download() -> Token {
  offer = request("ridge")[0]
  _ = first_report(offer)
  offer.token
}
