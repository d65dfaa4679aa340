// The command line: starting and stopping the server, and which options `fetch` takes.
import io
import server/scenarios { checkpoint, read_file_bytes, run_command, send_sigterm, write_file }
import ./scene { contents, fetch_from, map_size, request, with_server }

with scenarios

test "the server doesn't start without its folder" {
  with_server(() => {
    expect run_command("serve --listen 127.0.0.1:8091 --root nowhere").exit_code == 2
  })
}

test "a second server can't take the first one's address" {
  with_server(() => {
    write_file("maps/note", contents(1300))
    second = run_command("serve --listen 127.0.0.1:8090 --root maps")
    expect second.exit_code == 1 and second.stdout == ""
    expect second.stderr.contains("the address is already in use")

    expect run_command("{fetch_from} note --out copy").exit_code == 0
    expect read_file_bytes("copy") == contents(1300)
  })
}

test "a shutdown doesn't wait for a receiver" {
  with_server(() => {
    _ = request("ridge")
    since = checkpoint()
    send_sigterm()
    expect since.exit_codes() == [0] and checkpoint().at - since.at < 1000
  })
}

test "a name of 1,169 bytes is fetched, and a longer one is refused" {
  name = List.filled(5, "n".repeat(233)).join("/")
  with_server(() => {
    write_file("maps/{name}", contents(1300))
    expect run_command("{fetch_from} {name} --out copy").exit_code == 0
    expect read_file_bytes("copy") == contents(1300)

    names = io.list_names(".")
    result = run_command("{fetch_from} {name}n --out copy")
    expect result.exit_code == 2 and result.stderr.contains("is too long for a datagram")
    expect read_file_bytes("copy") == contents(1300) and io.list_names(".") == names
  })
}

test "a link that makes no sense is refused" {
  options = each(
    "--period 40ms",
    "--period 40ms --blockage 39ms",
    "--period 0s --blockage 0s",
    "--noise 100",
    "--airtime 0s",
  )
  with_server(() => {
    expect run_command("{fetch_from} ridge --out copy {options}").exit_code == 2
  })
}

test "a slice that isn't offered, or that doesn't suit the link, is refused" {
  (options, blamed) = each(
    ("--slice 100", "--slice"),
    ("--slice 64", "--slice"),
    ("--slice 2048", "--slice"),
    ("--slice 128 --airtime 183us", "--slice"),
    ("--slice 128 --airtime 32ms --period 30ms --blockage 19.3ms", "--blockage"),
    ("--airtime 32ms --period 38.3ms --blockage 4.6ms", "--blockage"),
  )
  with_server(() => {
    result = run_command("{fetch_from} ridge --out copy {options}")
    expect result.exit_code == 2 and result.stderr.contains(blamed)
    expect read_file_bytes("copy") is none
  })
}

test "a sway or a stop with no rotor is refused" {
  (option, value) = each(("--sway", "3"), ("--rotor-stops", "10s"), ("--rotor-stops", "0s"))
  with_server(() => {
    result = run_command("{fetch_from} ridge --out copy {option} {value}")
    expect result.exit_code == 2 and result.stderr.contains(option)
    expect read_file_bytes("copy") is none
  })
}

test "a sway of 0 needs no rotor" {
  with_server(() => {
    expect run_command("{fetch_from} ridge --out copy --sway 0").exit_code == 0
    expect read_file_bytes("copy") == contents(map_size)
  })
}

test "the help shows --out -" {
  with_server(() => {
    expect run_command("fetch --help").stdout.contains("to standard output with --out -")
  })
}
