// Returns the size of each round, as F for full and s for small. The arguments are how many of a
// round's 64 packets are lost, at each size.
fn sizes(take sizer: Sizer, full_lost: Size, small_lost: Size) -> Text {
  var chosen = ""
  for _ in 0..30 {
    (lost, time, count) = if sizer.is_small {
      (small_lost, 5400, 1)
    } else {
      (full_lost, 32_000, 8)
    }

    chosen.add(if sizer.is_small { "s" } else { "F" })
    round =
      List.filled_by(64, i => Sample { stamp: i * time, end: (i + 1) * time, is_lost: i < lost })
    sizer.observe(round, (64 - lost) * count)
  }

  chosen
}

test "light losses leave packets full" { expect sizes(Sizer(), each(0, 7), 0) == "F".repeat(30) }

test "losses that don't depend on size cost only four small rounds now and then" {
  lost = each(8, 32, 63)
  expect sizes(Sizer(), lost, lost) == ("Fssss" + "F".repeat(20) + "Fssss")
}

test "small packets are kept to while they do better, and full ones are tried again" {
  expect sizes(Sizer(), each(64, 40), 16) == "F" + "s".repeat(24) + "Fssss"
}

test "packets stay small while nothing gets through" {
  expect sizes(Sizer(), 64, 64) == "F" + "s".repeat(29)
}

test "a rhythm that's dropped is looked for again" {
  expect sizes(Sizer.after_rhythm(), 0, 0) == "ssss" + "F".repeat(26)
}
