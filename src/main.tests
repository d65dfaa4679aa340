// These tests run the real main on a simulated network and disk.
import random
import server/scenarios { checkpoint, run_command, send_sigterm, udp_connect_to, write_bytes }
import ./wire { Body, Message, Request, Token, no_token }

with scenarios

const map_size = 2500

fn contents(size: Size) -> List<u8> {
  var rng = random.new(size)
  rng.bytes(size)
}

fn with_server(scenario: fn()) {
  map = contents(map_size)
  scenarios.run(
    main,
    settings: ["serve", "--listen", "127.0.0.1:8090", "--root", "maps"],
    files: [("maps/ridge", map[..]), ("maps/old/empty", ""), ("secret", "x")],
    () => {
      for client in ["pilot", "stranger"] { udp_connect_to(client, 8090) }
      scenario()
    },
  )
}

// Sends a datagram, and returns every message that comes back.
fn send_bytes(client: Str, datagram: [u8]) -> List<Message> {
  var replies = List<Message>(), bytes = write_bytes(client, datagram, 100ms).bytes()
  while not bytes.is_empty() {
    replies.push(wire.decode(bytes) else panic("the server sent a malformed datagram"))
    bytes = write_bytes(client, [], 100ms).bytes()
  }

  replies
}

fn send(client: Str, token: Token, body: Body) -> List<Message> {
  send_bytes(client, wire.encode(Message { token, body }))
}

fn request(name: Str) -> List<Message> {
  send("pilot", no_token, :request(Request { airtime: 1000, name }))
}

fn bodies(messages: [Message]) -> List<Body> { messages.map(message => message.body) }

test "each request gets the file's size and a token of its own" {
  with_server(() => {
    offers = request("ridge") + request("ridge")
    expect bodies(offers) == [:offer(map_size), :offer(map_size)]
    expect offers[0].token != offers[1].token
  })
}

test "only files inside the folder are offered" {
  with_server(() => {
    for name in ["valley", "old", "ridge/x"] {
      expect bodies(request(name)) == [:refusal(:not_found)]
    }

    for name in ["../secret", "/secret", "old/../../secret", "", "a\0"] {
      expect bodies(request(name)) == [:refusal(:bad_name)]
    }
  })
}

test "noise, and another server's replies, get no answer" {
  with_server(() => {
    expect send_bytes("stranger", "GET / HTTP/1.1\r\n\r\n").is_empty()
    expect send("stranger", no_token, :refusal(:not_found)).is_empty()
    expect send("stranger", no_token, :offer(1)).is_empty()
  })
}

test "the server doesn't start without its folder" {
  with_server(() => {
    expect run_command("serve --listen 127.0.0.1:8091 --root nowhere").exit_code == 2
  })
}

test "a shutdown doesn't wait for a receiver" {
  with_server(() => {
    _ = request("ridge")
    since = checkpoint()
    send_sigterm()
    expect since.exit_codes() == [0] and checkpoint().at - since.at < 1000
  })
}
