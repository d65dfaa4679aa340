// These tests run the real main on a simulated network and disk.
import io
import sha256
import tasks
import server/scenarios {
  CommandResult, becomes_true, checkpoint, kill, read_file_bytes, run_command, send_sigterm,
  start_command, udp_listen_at, write_file,
}
import ./link { Packet, SliceSize }
import ./patterns { slices_from, whole_blocks }
import ./relay { Mishap, fetch_through_relay, pipe_through_relay, relay_for, second_block_lost }
import ./scene {
  bodies, contents, fetch_from, flip_unseen, map_size, no_token, request, send, send_bytes,
  small_offer, with_server,
}
import ./transfer { Progress, Report }
import ./wire { Body, Delivery, Digest, FirstReport, Message, Request, Token }

with scenarios

test "the server doesn't start without its folder" {
  with_server(() => {
    expect run_command("serve --listen 127.0.0.1:8091 --root nowhere").exit_code == 2
  })
}

test "a shutdown doesn't wait for a receiver" {
  with_server(() => {
    _ = request("ridge")
    since = checkpoint()
    send_sigterm()
    expect since.exit_codes() == [0] and checkpoint().at - since.at < 1000
  })
}

test "a fetched file is exactly the server's" {
  size = each(0, 1, 1024, 1025, 65_536, 70_000, 1_048_576, 1_048_577)
  with_server(() => {
    write_file("maps/sized", contents(size))
    blocks = size.ceil_div(1024)
    summary = "{blocks} blocks and 0 probes sent in {blocks * 1ms}, no rhythm"
    expect run_command("{fetch_from} sized --out copy")
      == CommandResult { stdout: "saved {size} bytes: {summary}\n" }
    expect read_file_bytes("copy") == contents(size)
  })
}

test "with a small slice, the last line and the log count slices and packets" {
  (size, airtime, summary) = each(
    (4_000_000, "19ms", "31250 slices in 3907 packets and 0 probes sent in 74.219463s, no rhythm"),
    (300, "32ms", "3 slices in 1 packets and 0 probes sent in 13ms, no rhythm"),
    (0, "19ms", "0 slices in 0 packets and 0 probes sent in 0s, no rhythm"),
  )
  with_server(() => {
    write_file("maps/sized", contents(size))
    since = checkpoint()
    expect run_command("{fetch_from} sized --out copy --slice 128 --airtime {airtime}")
      == CommandResult { stdout: "saved {size} bytes: {summary}\n" }
    expect read_file_bytes("copy") == contents(size)
    expect becomes_true(1s, () => since.was_logged(summary))
  })
}

test "a file that fits one packet gets past a rotor that lets no full packet through" {
  with_server(() => {
    write_file("maps/note", contents(1000))
    link = "--slice 128 --airtime 32ms --period 30ms --blockage 4ms"
    expect run_command("{fetch_from} note --out copy {link}").exit_code == 0
    expect read_file_bytes("copy") == contents(1000)
  })
}

test "a file gets through a rotor and noise" {
  with_server(() => {
    write_file("maps/large", contents(100_000))
    result = run_command("{fetch_from} large --out copy --period 40ms --blockage 10ms --noise 20")
    expect result.exit_code == 0 and not result.stdout.contains(" 98 blocks")
    expect read_file_bytes("copy") == contents(100_000)
  })
}

// An estimate is only as fine as the bins of its fold. transfer.tests says how close it has to be.
test "the receiver is told when the rhythm is found, and when it's gone" {
  with_server(() => {
    write_file("maps/large", contents(700_000))
    rotor = "--period 40ms --blockage 10ms --rotor-stops 500ms"
    result = run_command("{fetch_from} large --out copy {rotor}")
    expect result.stdout.lines()[..2]
      == ["at 0.3s: blocked for 9.85ms in every 40.024ms", "at 0.7s: no rhythm"]
    expect read_file_bytes("copy") == contents(700_000)
  })
}

test "the server logs the rhythm that it found" {
  with_server(() => {
    write_file("maps/large", contents(220_000))
    since = checkpoint()
    _ = run_command("{fetch_from} large --out copy --period 40ms --blockage 10ms")
    expect becomes_true(1s, () => since.was_logged("blocked for 9.85ms in every 40.024ms"))
  })
}

test "a link that makes no sense is refused" {
  options = each(
    "--period 40ms",
    "--period 40ms --blockage 39ms",
    "--period 0s --blockage 0s",
    "--noise 100",
    "--airtime 0s",
  )
  with_server(() => {
    expect run_command("{fetch_from} ridge --out copy {options}").exit_code == 2
  })
}

test "a slice that isn't offered, or that doesn't suit the link, is refused" {
  (options, blamed) = each(
    ("--slice 100", "--slice"),
    ("--slice 64", "--slice"),
    ("--slice 2048", "--slice"),
    ("--slice 128 --airtime 183us", "--slice"),
    ("--slice 128 --airtime 32ms --period 30ms --blockage 19.3ms", "--blockage"),
    ("--airtime 32ms --period 38.3ms --blockage 4.6ms", "--blockage"),
  )
  with_server(() => {
    result = run_command("{fetch_from} ridge --out copy {options}")
    expect result.exit_code == 2 and result.stderr.contains(blamed)
    expect read_file_bytes("copy") is none
  })
}

test "a file gets through the fastest link and the narrowest gap that a slice allows" {
  options = each("--airtime 184us", "--airtime 32ms --period 30ms --blockage 19.2ms")
  with_server(() => {
    write_file("maps/large", contents(100_000))
    expect run_command("{fetch_from} large --out copy --slice 128 {options}").exit_code == 0
    expect read_file_bytes("copy") == contents(100_000)
  })
}

test "a sway or a stop with no rotor is refused" {
  (option, value) = each(("--sway", "3"), ("--rotor-stops", "10s"), ("--rotor-stops", "0s"))
  with_server(() => {
    result = run_command("{fetch_from} ridge --out copy {option} {value}")
    expect result.exit_code == 2 and result.stderr.contains(option)
    expect read_file_bytes("copy") is none
  })
}

test "a sway of 0 needs no rotor" {
  with_server(() => {
    expect run_command("{fetch_from} ridge --out copy --sway 0").exit_code == 0
    expect read_file_bytes("copy") == contents(map_size)
  })
}

test "a failed fetch says why, and leaves the old file" {
  with_server(() => {
    write_file("copy", "old")
    expect run_command("{fetch_from} valley --out copy")
      == CommandResult { exit_code: 1, stderr: "rotor: there's no such file\n" }
    kill()
    expect run_command("{fetch_from} ridge --out copy")
      == CommandResult { exit_code: 1, stderr: "rotor: the server doesn't answer\n" }
    expect read_file_bytes("copy") == "old".bytes
  })
}

test "Ctrl-C ends a fetch at once" {
  with_server(() => {
    kill()
    receiver = start_command("{fetch_from} ridge --out copy")
    expect receiver.wait_for_exit(2s) is none
    receiver.signal(:int)
    expect receiver.wait_for_exit(100ms) == 1
    expect receiver.stderr() == "rotor: the download was interrupted\n"
  })
}

test "receivers that fetch at the same time each get their own file" {
  sizes = [(1500, 1024), (2500, 128), (3500, 512)]
  with_server(() => {
    for (size, _) in sizes { write_file("maps/{size}", contents(size)) }
    simulate(only: [], () => {
      receivers = sizes.map(
        ((size, slice)) => start_command("{fetch_from} {size} --out copy{size} --slice {slice}")
      )
      for receiver in receivers { expect receiver.wait_for_exit(1m) == 0 }
    })

    for (size, _) in sizes { expect read_file_bytes("copy{size}") == contents(size) }
  })
}

// With fewer than 30 mishaps, the receiver has no reason to give up.
test "a download survives lost, doubled, reordered and altered datagrams" (
  mishaps: [Mishap; 24],
  slice: SliceSize,
) {
  with_server(() => {
    expect fetch_through_relay(mishaps, _ => {}, slice) == 0
    expect read_file_bytes("copy") == contents(map_size)
  })
}

test "an empty file survives the same mishaps" (mishaps: [Mishap; 8]) {
  with_server(() => {
    write_file("maps/ridge", "")
    expect fetch_through_relay(mishaps, _ => {}) == 0
    expect read_file_bytes("copy") == "".bytes
  })
}

test "a kill, a power cut or a failing disk leaves the old file or the whole new one" {
  with_server(() => {
    write_file("copy", "old")
    var exit_code = 0
    simulate(() => {
      exit_code = run_command("{fetch_from} ridge --out copy").exit_code
    })

    saved = read_file_bytes("copy")
    expect saved == contents(map_size) or (exit_code != 0 and saved == "old".bytes)
  })
}

test "the receiver takes no block, end of round, digest or refusal without its own token" {
  with_server(() => {
    udp_listen_at("server", 9000)
    receiver = start_command("fetch --from 127.0.0.1:9000 ridge --out copy")
    asked = send_bytes("server", [])
    expect bodies(asked) == [:request(Request { channel: whole_blocks(), name: "ridge" })]

    token: Token = (asked[0].token.0, 7)
    first = FirstReport {
      offer: small_offer,
      request: Request { channel: whole_blocks(), name: "ridge" },
    }

    expect bodies(send("server", token, :offer(small_offer))) == [:first_report(first)]

    packet = Packet { stamp: 0, end: 1000, cargo: slices_from(0) }
    real = Delivery { round: 1, index: 0, packet, bytes: "real".bytes }
    end = Body.round_end(Progress { round: 1, clock: 1000, slices_sent: 1, packets_sent: 1 })
    guess: Token = each(no_token, (token.0, 8), (8, 7))
    for forged in [
      Body.delivery(Delivery { ..real, bytes: "fake".bytes }),
      end,
      :refusal(:changed),
    ] {
      expect send("server", guess, forged).is_empty()
    }

    expect send("server", token, :delivery(real)).is_empty()
    expect bodies(send("server", token, end)) == [:check(0)]

    digest = Digest { piece: 0, hash: sha256.sha256("real") }
    expect send("server", guess, :digest(digest)).is_empty()
    expect send("server", token, :digest(Digest { ..digest, piece: 1 })).is_empty()
    expect read_file_bytes("copy") is none
    expect bodies(send("server", token, :digest(digest)))
      == [:report(Report { round: 1, arrived: 1 })]
    expect receiver.wait_for_exit(1s) == 0 and read_file_bytes("copy") == "real".bytes
  })
}

// Fetches through the relay, which sends `stray` ahead of the server's offer. Returns the exit
// code.
fn fetch_after(stray: Message) -> Int? {
  receiver = start_command("fetch --from 127.0.0.1:9000 ridge --out copy")
  var from_receiver = send_bytes("relay", []) + send("relay", stray.token, stray.body)
  while from_receiver.pop() is some(message) {
    for reply in send("pilot", message.token, message.body) {
      from_receiver += send("relay", reply.token, reply.body)
    }
  }

  receiver.wait_for_exit(1s)
}

// Behind a NAT, two fetches in a row can have the same address and port.
test "a late offer for an earlier fetch isn't taken for this one's" {
  with_server(() => {
    udp_listen_at("relay", 9000)
    write_file("maps/valley", "another map")
    expect fetch_after(request("valley")[0]) == 0
    expect read_file_bytes("copy") == contents(map_size)
  })
}

test "no message with a guessed token, or an earlier fetch's, is taken for the answer to a request" (
  body: Body,
  guess: Token,
) {
  with_server(() => {
    udp_listen_at("relay", 9000)
    earlier = start_command("fetch --from 127.0.0.1:9000 ridge --out earlier")
    asked = send_bytes("relay", [])[0]
    earlier.signal(:int)
    offer = send("pilot", asked.token, asked.body)[0]

    expect fetch_after(Message { token: each(guess, asked.token, offer.token), body }) == 0
    expect read_file_bytes("copy") == contents(map_size)
  })
}

test "junk doesn't keep a receiver from repeating a lost request" {
  with_server(() => {
    udp_listen_at("server", 9000)
    _receiver = start_command("fetch --from 127.0.0.1:9000 ridge --out copy")
    asked = send_bytes("server", [])
    var repeats = List<Message>()
    for _ in 0..12 { repeats += send_bytes("server", "junk") }

    expect repeats == asked
  })
}

// `size` may cut the stray message short, so that it's malformed.
test "whatever strays keep coming, an unanswered receiver tries 30 times and gives up" (
  stray: Message,
  size: u8,
  was_offered: Bool,
) {
  with_server(() => {
    udp_listen_at("server", 9000)
    receiver = start_command("fetch --from 127.0.0.1:9000 ridge --out copy")
    var tries = send_bytes("server", [])
    if was_offered {
      tries = send("server", (tries[0].token.0, 7), :offer(small_offer))
    }

    for _ in 0..40 {
      _ = receiver.wait_for_exit(700ms)
      tries += send_bytes("server", wire.encode(stray).first_items(1 + Int(size)))
    }

    expect tries == List.filled(30, tries[0]) and receiver.exit_code() == 1
  })
}

// UDP's checksum is a sum of pairs of bytes, so it's the same if two pairs change places.
test "a block that's altered on the way counts as lost" {
  with_server(() => {
    udp_listen_at("server", 9000)
    _receiver = start_command("fetch --from 127.0.0.1:9000 ridge --out copy")
    token: Token = (send_bytes("server", [])[0].token.0, 7)
    _ = send("server", token, :offer(small_offer))

    packet = Packet { stamp: 0, end: 1000, cargo: slices_from(0) }
    body = Body.delivery(Delivery { round: 1, index: 0, packet, bytes: "real".bytes })
    _ = send_bytes("server", wire.encode(Message { token, body }).replace("real", "alre"))
    end = Body.round_end(Progress { round: 1, clock: 1000, slices_sent: 1, packets_sent: 1 })
    expect bodies(send("server", token, end)) == [:report(Report { round: 1, arrived: 0 })]
    expect read_file_bytes("copy") is none
  })
}

test "with --out -, standard output gets the file, and standard error gets the lines" {
  (size, summary) = each(
    (0, "0 blocks and 0 probes sent in 0s"),
    (300, "1 blocks and 0 probes sent in 1ms"),
    (4_000_000, "3907 blocks and 0 probes sent in 3.907s"),
  )
  with_server(() => {
    write_file("maps/sized", contents(size))
    (since, names) = (checkpoint(), io.list_names("."))
    receiver = start_command("{fetch_from} sized --out -")
    expect receiver.wait_for_exit(1m) == 0
    expect receiver.stdout_bytes() == contents(size)
    expect receiver.stderr() == "saved {size} bytes: {summary}, no rhythm\n"
    expect io.list_names(".") == names
    expect becomes_true(1s, () => since.was_logged("sent sized to"))
  })
}

test "with --out -, the lines are those of a fetch to a file" {
  options = each(
    "--period 40ms --blockage 10ms --rotor-stops 500ms",
    "--slice 128 --airtime 19ms --period 59.1ms --blockage 7ms --sway 1 --noise 2 --seed 5",
  )
  with_server(() => {
    write_file("maps/large", contents(700_000))
    lines = run_command("{fetch_from} large --out copy {options}").stdout
    receiver = start_command("{fetch_from} large --out - {options}")
    expect receiver.wait_for_exit(1m) == 0
    expect receiver.stdout_bytes() == contents(700_000)
    expect receiver.stderr() == lines and lines.starts_with("at ")
  })
}

test "--out ./- saves a file named -, and --out is still required" {
  with_server(() => {
    write_file("maps/note", contents(300))
    expect run_command("{fetch_from} note --out ./-")
      == CommandResult { stdout: "saved 300 bytes: 1 blocks and 0 probes sent in 1ms, no rhythm\n" }
    expect read_file_bytes("-") == contents(300)

    result = run_command("{fetch_from} note")
    expect result.exit_code == 2 and result.stderr.contains("--out") and result.stdout == ""
  })
}

test "with --out -, a failed fetch says why, and writes nothing" {
  with_server(() => {
    expect run_command("{fetch_from} valley --out -")
      == CommandResult { exit_code: 1, stderr: "rotor: there's no such file\n" }
    kill()
    expect run_command("{fetch_from} ridge --out -")
      == CommandResult { exit_code: 1, stderr: "rotor: the server doesn't answer\n" }
  })
}

test "standard output gets the file despite any mishaps" (mishaps: [Mishap; 24]) {
  with_server(() => {
    receiver = pipe_through_relay(mishaps, _ => {})
    expect receiver.exit_code() == 0 and receiver.stdout_bytes() == contents(map_size)
  })
}

test "standard output gets nothing of a file that changes, even if only the check can tell" {
  is_unseen = each(false, true)
  with_server(() => {
    receiver = pipe_through_relay(second_block_lost, message => {
      if message.body is :round_end(Progress { round: 1, .. }) {
        if is_unseen { flip_unseen(7) } else { write_file("maps/ridge", "a new survey") }
      }
    })

    expect receiver.exit_code() == 1 and receiver.stdout_bytes().is_empty()
    expect receiver.stderr() == "rotor: the file changed during the download\n"
  })
}

test "--out - is refused on a terminal, before anything is asked of the server" {
  with_server(() => {
    udp_listen_at("server", 9000)
    receiver = start_command("fetch --from 127.0.0.1:9000 ridge --out -", has_terminal: true)
    expect receiver.wait_for_exit(1s) == 2
    expect receiver.terminal_output().trim()
      == "rotor: --out - would garble the terminal, so pipe or redirect the output"
    expect send_bytes("server", []).is_empty()
  })
}

test "from a terminal, a fetch can go to a named file or down a pipe" {
  with_server(() => {
    expect run_command("{fetch_from} ridge --out copy", has_terminal: true).exit_code == 0
    receiver =
      start_command("{fetch_from} ridge --out -", has_piped_output: true, has_terminal: true)
    expect receiver.wait_for_exit(1s) == 0 and receiver.stdout_bytes() == contents(map_size)
  })
}

test "a fetch whose reader has gone fails with no saved line, unless the file is empty" {
  (name, exit_code, line) = each(
    ("ridge", 1, "rotor: \"standard output\": it's closed\n"),
    ("old/empty", 0, "saved 0 bytes: 0 blocks and 0 probes sent in 0s, no rhythm\n"),
  )
  with_server(() => {
    udp_listen_at("relay", 9000)
    receiver = start_command("fetch --from 127.0.0.1:9000 {name} --out -")
    expect relay_for(receiver, [], _ => receiver.close_output()) == exit_code
    expect receiver.stderr() == line
  })
}

test "the help shows --out -" {
  with_server(() => {
    expect run_command("fetch --help").stdout.contains("to standard output with --out -")
  })
}
