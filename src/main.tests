// The command line: starting and stopping the server, and which options `fetch` takes.
import server/scenarios { checkpoint, read_file_bytes, run_command, send_sigterm }
import ./scene { contents, fetch_from, map_size, request, with_server }

with scenarios

test "the server doesn't start without its folder" {
  with_server(() => {
    expect run_command("serve --listen 127.0.0.1:8091 --root nowhere").exit_code == 2
  })
}

test "a shutdown doesn't wait for a receiver" {
  with_server(() => {
    _ = request("ridge")
    since = checkpoint()
    send_sigterm()
    expect since.exit_codes() == [0] and checkpoint().at - since.at < 1000
  })
}

test "a link that makes no sense is refused" {
  options = each(
    "--period 40ms",
    "--period 40ms --blockage 39ms",
    "--period 0s --blockage 0s",
    "--noise 100",
    "--airtime 0s",
  )
  with_server(() => {
    expect run_command("{fetch_from} ridge --out copy {options}").exit_code == 2
  })
}

test "a slice that isn't offered, or that doesn't suit the link, is refused" {
  (options, blamed) = each(
    ("--slice 100", "--slice"),
    ("--slice 64", "--slice"),
    ("--slice 2048", "--slice"),
    ("--slice 128 --airtime 183us", "--slice"),
    ("--slice 128 --airtime 32ms --period 30ms --blockage 19.3ms", "--blockage"),
    ("--airtime 32ms --period 38.3ms --blockage 4.6ms", "--blockage"),
  )
  with_server(() => {
    result = run_command("{fetch_from} ridge --out copy {options}")
    expect result.exit_code == 2 and result.stderr.contains(blamed)
    expect read_file_bytes("copy") is none
  })
}

test "a sway or a stop with no rotor is refused" {
  (option, value) = each(("--sway", "3"), ("--rotor-stops", "10s"), ("--rotor-stops", "0s"))
  with_server(() => {
    result = run_command("{fetch_from} ridge --out copy {option} {value}")
    expect result.exit_code == 2 and result.stderr.contains(option)
    expect read_file_bytes("copy") is none
  })
}

test "a sway of 0 needs no rotor" {
  with_server(() => {
    expect run_command("{fetch_from} ridge --out copy --sway 0").exit_code == 0
    expect read_file_bytes("copy") == contents(map_size)
  })
}

test "the help shows --out -" {
  with_server(() => {
    expect run_command("fetch --help").stdout.contains("to standard output with --out -")
  })
}
