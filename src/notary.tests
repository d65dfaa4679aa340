import system { FileTime }

const time = FileTime { seconds: 0, subsecond_nanos: 0 }
const first_edition = Edition { size: 1, modified: time, changed: time, device: 0, inode: 0 }

// All that a first report shows the server.
data Showing { sender: Endpoint, token: Token, first: FirstReport }

test "an offer is honored from its receiver, and with nothing altered" (
  receiver: Endpoint,
  half: u64,
  request: Request,
  other: Showing,
) {
  now = Clock.monotonic()
  notary = Notary(now)
  (token, offer) = notary.make_offer(receiver, half, request, first_edition, now)
  real = Showing { sender: receiver, token, first: FirstReport { offer, request } }
  var shown = copy real
  match each(0..=9) {
    0 => shown.sender.address = other.sender.address
    1 => shown.sender.port = other.sender.port
    2 => shown.token.0 = other.token.0
    3 => shown.token.1 = other.token.1
    4 => shown.first.offer.file_size = other.first.offer.file_size
    5 => shown.first.offer.made_at = other.first.offer.made_at
    6 => shown.first.offer.edition = other.first.offer.edition
    7 => shown.first.request.channel = other.first.request.channel
    8 => shown.first.request.name = other.first.request.name
    else => {}
  }

  expect notary.honors(shown.sender, shown.token, shown.first, now + 1m) == (shown == real)
  expect not Notary(now).honors(receiver, token, real.first, now)
}

test "an offer is of just one edition" (receiver: Endpoint, request: Request) {
  now = Clock.monotonic()
  notary = Notary(now)
  (_, offer) = notary.make_offer(receiver, 0, request, first_edition, now)
  later = FileTime { seconds: 0, subsecond_nanos: 1 }
  expect not notary.is_of(
    offer,
    each(
      Edition { ..first_edition, size: 2 },
      Edition { ..first_edition, modified: later },
      Edition { ..first_edition, changed: later },
      Edition { ..first_edition, device: 1 },
      Edition { ..first_edition, inode: 1 },
    ),
  )
}
