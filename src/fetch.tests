// What a fetch to a named file saves and prints.
import file_details
import server/scenarios {
  CommandResult, becomes_true, checkpoint, kill, read_file_bytes, run_command, start_command,
  write_file,
}
import ./relay { fetch_disturbed_by }
import ./scene { contents, expect_failure, fetch_from, map_size, start_download, with_server }

with scenarios

test "a fetched file is exactly the server's" {
  size = each(0, 1, 1024, 1025, 65_536, 70_000, 1_048_576, 1_048_577)
  with_server(() => {
    write_file("maps/sized", contents(size))
    blocks = size.ceil_div(1024)
    summary = "{blocks} blocks and 0 probes sent in {blocks * 1ms}, no rhythm"
    expect run_command("{fetch_from} sized --out copy")
      == CommandResult { stdout: "saved {size} bytes: {summary}\n" }
    expect read_file_bytes("copy") == contents(size)
  })
}

test "with a small slice, the last line and the log count slices and packets" {
  (size, airtime, summary) = each(
    (4_000_000, "19ms", "31250 slices in 3907 packets and 0 probes sent in 74.219463s, no rhythm"),
    (300, "32ms", "3 slices in 1 packets and 0 probes sent in 13ms, no rhythm"),
    (0, "19ms", "0 slices in 0 packets and 0 probes sent in 0s, no rhythm"),
  )
  with_server(() => {
    write_file("maps/sized", contents(size))
    since = checkpoint()
    expect run_command("{fetch_from} sized --out copy --slice 128 --airtime {airtime}")
      == CommandResult { stdout: "saved {size} bytes: {summary}\n" }
    expect read_file_bytes("copy") == contents(size)
    expect becomes_true(1s, () => since.was_logged(summary))
  })
}

test "a short file takes the same two packets in slices of 256 or 512" {
  (slice, count) = each((256, 6), (512, 3))
  with_server(() => {
    write_file("maps/note", contents(1300))
    summary = "{count} slices in 2 packets and 0 probes sent in 1.525ms, no rhythm"
    expect run_command("{fetch_from} note --out copy --slice {slice}")
      == CommandResult { stdout: "saved 1300 bytes: {summary}\n" }
    expect read_file_bytes("copy") == contents(1300)
  })
}

test "a symbolic link to a file in the folder is followed" {
  with_server(() => {
    write_file("maps/note", contents(1300))
    file_details.make_symlink("note", "maps/latest")
    summary = "2 blocks and 0 probes sent in 2ms, no rhythm"
    expect run_command("{fetch_from} latest --out copy")
      == CommandResult { stdout: "saved 1300 bytes: {summary}\n" }
    expect read_file_bytes("copy") == contents(1300)
  })
}

test "a file that fits one packet gets past a rotor that lets no full packet through" {
  with_server(() => {
    write_file("maps/note", contents(1000))
    link = "--slice 128 --airtime 32ms --period 30ms --blockage 4ms"
    expect run_command("{fetch_from} note --out copy {link}").exit_code == 0
    expect read_file_bytes("copy") == contents(1000)
  })
}

test "a file gets through a rotor and noise" {
  with_server(() => {
    write_file("maps/large", contents(100_000))
    result = run_command("{fetch_from} large --out copy --period 40ms --blockage 10ms --noise 20")
    expect result.exit_code == 0 and not result.stdout.contains(" 98 blocks")
    expect read_file_bytes("copy") == contents(100_000)
  })
}

test "a file gets through the fastest link and the narrowest gap that a slice allows" {
  options = each("--airtime 184us", "--airtime 32ms --period 30ms --blockage 19.2ms")
  with_server(() => {
    write_file("maps/large", contents(100_000))
    expect run_command("{fetch_from} large --out copy --slice 128 {options}").exit_code == 0
    expect read_file_bytes("copy") == contents(100_000)
  })
}

test "receivers that fetch at the same time each get their own file" {
  sizes = [(1500, 1024), (2500, 128), (3500, 512)]
  with_server(() => {
    for (size, _) in sizes { write_file("maps/{size}", contents(size)) }
    simulate(only: [], () => {
      receivers = sizes.map(
        ((size, slice)) => start_command("{fetch_from} {size} --out copy{size} --slice {slice}")
      )
      for receiver in receivers { expect receiver.wait_for_exit(1m) == 0 }
    })

    for (size, _) in sizes { expect read_file_bytes("copy{size}") == contents(size) }
  })
}

// An estimate is only as fine as the bins of its fold. rotors.tests says how close it has to be.
test "the receiver is told when the rhythm is found, and when it's gone" {
  with_server(() => {
    write_file("maps/large", contents(700_000))
    rotor = "--period 40ms --blockage 10ms --rotor-stops 500ms"
    result = run_command("{fetch_from} large --out copy {rotor}")
    expect result.stdout.lines()[..2]
      == ["at 0.3s: blocked for 9.85ms in every 40.024ms", "at 0.7s: no rhythm"]
    expect read_file_bytes("copy") == contents(700_000)
  })
}

test "the server logs the rhythm that it found" {
  with_server(() => {
    write_file("maps/large", contents(220_000))
    since = checkpoint()
    _ = run_command("{fetch_from} large --out copy --period 40ms --blockage 10ms")
    expect becomes_true(1s, () => since.was_logged("blocked for 9.85ms in every 40.024ms"))
  })
}

test "a failed fetch says why, and leaves the old file" {
  with_server(() => {
    write_file("copy", "old")
    expect run_command("{fetch_from} valley --out copy")
      == CommandResult { exit_code: 1, stderr: "rotor: there's no such file\n" }
    kill()
    expect run_command("{fetch_from} ridge --out copy")
      == CommandResult { exit_code: 1, stderr: "rotor: the server doesn't answer\n" }
    expect read_file_bytes("copy") == "old".bytes
  })
}

test "a fetch fails if its host already has 64 downloads" {
  with_server(() => {
    write_file("maps/large", contents(4_000_000))
    for _ in 0..64 { _ = start_download() }

    expect_failure("the server has too many downloads", () => {
      start_command("{fetch_from} large --out copy")
    })
  })
}

test "a restart of the server ends a fetch, and a new one succeeds" {
  with_server(() => {
    write_file("maps/ridge", contents(4_000_000))

    // Stopping the scene's own server would stop the receiver too, so this test starts another.
    kill()
    serve = "serve --listen 127.0.0.1:8090 --root maps"
    server = start_command(serve)
    expect_failure("the server doesn't know this download", () => fetch_disturbed_by(() => {
      server.signal(:term)
      expect server.wait_for_exit(1s) == 0
      _ = start_command(serve)
    }))

    expect run_command("{fetch_from} ridge --out copy").exit_code == 0
    expect read_file_bytes("copy") == contents(4_000_000)
  })
}

test "Ctrl-C ends a fetch at once" {
  with_server(() => {
    kill()
    receiver = start_command("{fetch_from} ridge --out copy")
    expect receiver.wait_for_exit(2s) is none
    receiver.signal(:int)
    expect receiver.wait_for_exit(100ms) == 1
    expect receiver.stderr() == "rotor: the download was interrupted\n"
  })
}

test "a kill, a power cut or a failing disk leaves the old file or the whole new one" {
  with_server(() => {
    write_file("copy", "old")
    var exit_code = 0
    simulate(() => {
      exit_code = run_command("{fetch_from} ridge --out copy").exit_code
    })

    saved = read_file_bytes("copy")
    expect saved == contents(map_size) or (exit_code != 0 and saved == "old".bytes)
  })
}
