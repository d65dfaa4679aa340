fn at_one_second(period: Size?) -> Progress {
  rhythm = period.map(micros => Rhythm { period: micros, start: 0, length: 1000 })
  Progress { clock: 1_000_000, rhythm }
}

test "a rhythm is news when it comes, goes, or has moved 2% from the one that was announced" {
  var news = News()
  lines = [none, some(50_000), 50_999, 51_000, none, none].filter_map(
    period => news.line_for(at_one_second(period))
  )
  expect lines.map(line => "{line}") == [
    "at 1.0s: blocked for 1ms in every 50ms",
    "at 1.0s: blocked for 1ms in every 51ms",
    "at 1.0s: no rhythm",
  ]
}
