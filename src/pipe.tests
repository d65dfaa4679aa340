// Fetching with `--out -`. test/pipe.py does so into real pipes, files and sockets.
import io
import server/scenarios {
  CommandResult, becomes_true, checkpoint, kill, read_file_bytes, run_command, start_command,
  udp_listen_at, write_file,
}
import ./relay { Mishap, pipe_through_relay, relay_for, second_block_lost, start_behind_relay }
import ./scene { contents, fetch_from, flip_unseen, map_size, send_bytes, with_server }
import ./transfer { Progress }

with scenarios

test "with --out -, standard output gets the file, and standard error gets the lines" {
  (size, summary) = each(
    (0, "0 blocks and 0 probes sent in 0s"),
    (300, "1 blocks and 0 probes sent in 1ms"),
    (4_000_000, "3907 blocks and 0 probes sent in 3.907s"),
  )
  with_server(() => {
    write_file("maps/sized", contents(size))
    (since, names) = (checkpoint(), io.list_names("."))
    receiver = start_command("{fetch_from} sized --out -")
    expect receiver.wait_for_exit(1m) == 0
    expect receiver.stdout_bytes() == contents(size)
    expect receiver.stderr() == "saved {size} bytes: {summary}, no rhythm\n"
    expect io.list_names(".") == names
    expect becomes_true(1s, () => since.was_logged("sent sized to"))
  })
}

test "with --out -, the lines are those of a fetch to a file" {
  options = each(
    "--period 40ms --blockage 10ms --rotor-stops 500ms",
    "--slice 128 --airtime 19ms --period 59.1ms --blockage 7ms --sway 1 --noise 2 --seed 5",
  )
  with_server(() => {
    write_file("maps/large", contents(700_000))
    lines = run_command("{fetch_from} large --out copy {options}").stdout
    receiver = start_command("{fetch_from} large --out - {options}")
    expect receiver.wait_for_exit(1m) == 0
    expect receiver.stdout_bytes() == contents(700_000)
    expect receiver.stderr() == lines and lines.starts_with("at ")
  })
}

test "--out ./- saves a file named -, and --out is still required" {
  with_server(() => {
    write_file("maps/note", contents(300))
    expect run_command("{fetch_from} note --out ./-")
      == CommandResult { stdout: "saved 300 bytes: 1 blocks and 0 probes sent in 1ms, no rhythm\n" }
    expect read_file_bytes("-") == contents(300)

    result = run_command("{fetch_from} note")
    expect result.exit_code == 2 and result.stderr.contains("--out") and result.stdout == ""
  })
}

test "with --out -, a failed fetch says why, and writes nothing" {
  with_server(() => {
    expect run_command("{fetch_from} valley --out -")
      == CommandResult { exit_code: 1, stderr: "rotor: there's no such file\n" }
    kill()
    expect run_command("{fetch_from} ridge --out -")
      == CommandResult { exit_code: 1, stderr: "rotor: the server doesn't answer\n" }
  })
}

test "standard output gets the file despite any mishaps" (mishaps: [Mishap; 24]) {
  with_server(() => {
    receiver = pipe_through_relay(mishaps, _ => {})
    expect receiver.exit_code() == 0 and receiver.stdout_bytes() == contents(map_size)
  })
}

test "standard output gets nothing of a file that changes, even if only the check can tell" {
  is_unseen = each(false, true)
  with_server(() => {
    receiver = pipe_through_relay(second_block_lost, message => {
      if message.body is :round_end(Progress { round: 1, .. }) {
        if is_unseen { flip_unseen(7) } else { write_file("maps/ridge", "a new survey") }
      }
    })

    expect receiver.exit_code() == 1 and receiver.stdout_bytes().is_empty()
    expect receiver.stderr() == "rotor: the file changed during the download\n"
  })
}

test "--out - is refused on a terminal, before anything is asked of the server" {
  with_server(() => {
    udp_listen_at("server", 9000)
    receiver = start_command("fetch --from 127.0.0.1:9000 ridge --out -", has_terminal: true)
    expect receiver.wait_for_exit(1s) == 2
    expect receiver.terminal_output().trim()
      == "rotor: --out - would garble the terminal, so pipe or redirect the output"
    expect send_bytes("server", []).is_empty()
  })
}

test "from a terminal, a fetch can go to a named file or down a pipe" {
  with_server(() => {
    expect run_command("{fetch_from} ridge --out copy", has_terminal: true).exit_code == 0
    receiver =
      start_command("{fetch_from} ridge --out -", has_piped_output: true, has_terminal: true)
    expect receiver.wait_for_exit(1s) == 0 and receiver.stdout_bytes() == contents(map_size)
  })
}

test "a fetch whose reader has gone fails with no saved line, unless the file is empty" {
  (name, exit_code, line) = each(
    ("ridge", 1, "rotor: \"standard output\": it's closed\n"),
    ("old/empty", 0, "saved 0 bytes: 0 blocks and 0 probes sent in 0s, no rhythm\n"),
  )
  with_server(() => {
    receiver = start_behind_relay("{name} --out -")
    expect relay_for(receiver, [], _ => receiver.close_output()) == exit_code
    expect receiver.stderr() == line
  })
}
