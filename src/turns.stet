// A check costs its sender 31 bytes, and the server a MiB of hashing. So checks take turns, and a
// receiver that sends more of them gets no more of the server's time.
import addr { Endpoint }
import tasks
import server/slots
import ./state
import ./wire { Token }

// An honest receiver waits for each digest, so all that can be ahead of its check is a late copy of
// its last one.
const per_download = slots.Limit { name: "a download's checks", max_per_key: 2 }

// A check stays in line after its download has ended, so the quota of downloads isn't a bound.
const per_host = slots.Limit {
  name: "a host's checks",
  max_per_key: per_download.max_per_key * state.max_downloads_per_host,
}

// How many checks a full server's downloads can have in line.
pub const max_in_line = per_download.max_per_key * state.max_downloads

// On one processor, a check can be hashed before this core runs again. Without a pause between two
// checks, the datagrams that came meanwhile would wait behind them all.
const pause = 50us

// Runs `check` in its turn. Returns none if too many are in line, or the server is stopping.
pub fn run<R, E>(sender: Endpoint, token: Token, check: fn() -> R? fails E) -> R? {
  host = "{state.host_of(sender)}"
  try slots.try_run(per_download, "{token}", () => {
    // A host has one place in the server's line, and the rest of its checks wait for that place.
    try slots.try_run(per_host, host, () => one_at_a_time(host, () => in_server_line(check)))
  })
}

fn in_server_line<R, E>(check: fn() -> R? fails E) -> R? {
  one_at_a_time("the server", () => if tasks.sleep(pause) is :woke { check() } else { none })
}

fn one_at_a_time<R, E>(line: Str, work: fn() -> R? fails E) -> R? {
  try slots.run_when_free(line, () => 1, forever, work)
}
