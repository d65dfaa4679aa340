// A check that takes 10 ms. It's sent `after` the test begins, by a download of this host's.
data Check { host: u8, download: u64, after: Duration = 0s }

// Returns how long each check took to be answered, or none if it was ignored.
fn waits_of(checks: [Check]) -> List<Duration?> {
  tasks.map(checks, check => {
    sender = addr.parse_endpoint("10.0.0.{check.host}:1") else panic("a bad address")
    _ = tasks.sleep(check.after)
    sent = Clock.monotonic()
    run(sender, (u64(check.host), check.download), () => {
      _ = tasks.sleep(10ms)
      some(Clock.monotonic() - sent)
    })
  })
}

fn answered(checks: [Check]) -> Int { waits_of(checks).count(wait => wait is not none) }

test "a download has at most two checks in line, and a host 128" {
  expect answered(List.filled(9, Check { host: 1, download: 0 })) == 2
  expect answered(List.filled_by(200, i => Check { host: 1, download: u64(i) })) == 128
}

test "all of a full host's downloads may check at once, though each check comes twice" {
  expect answered(List.filled_by(128, i => Check { host: 1, download: u64(i / 2) })) == 128
}

test "however another host spreads its checks, mine waits for just one of them" (spread: [u8; 40]) {
  others = spread.map(download => Check { host: 2, download: u64(download) })
  waits = waits_of([Check { host: 1, download: 0, after: 15ms }] + others)
  expect waits[0] is some(wait) and wait < 30ms
}
