// Who gets a place on the server.
part of state

pub const max_downloads = 512
pub const max_downloads_per_host = 64

// A download that has been silent for this long may lose its place to a new one.
const max_silence = 1m

type Place = free | taken_from(Token) | refused

fn State.place_for(self, receiver: Endpoint, now: MonotonicTime) -> Place {
  is_at_quota = @held_by(receiver) >= max_downloads_per_host
  if not is_at_quota and @downloads.size() < max_downloads { return :free }

  :taken_from(@longest_silent(receiver, is_at_quota, now) else return :refused)
}

// Of the downloads whose place the receiver could use, the one that has been silent longest, if
// that's long enough. A host at its quota can use only its own places.
fn State.longest_silent(self, receiver: Endpoint, is_at_quota: Bool, now: MonotonicTime) -> Token? {
  proved require is_at_quota == (@held_by(receiver) >= 64)

  tokens = @downloads.keys()
  var oldest: Token? = none, longest = 0s
  for i, token in tokens {
    invariant if oldest is some(found) {
      @downloads.get(found) is some(held)
        and @could_use(receiver, held)
        and longest == now - held.last_heard
    } else {
      longest == 0s
    }

    invariant every earlier in tokens[..i] {
      if @downloads.get(earlier) is some(held) and @could_use(receiver, held) {
        now - held.last_heard <= longest
      }
    }

    download = @downloads.at(token)
    if is_at_quota and host_of(download.terms.receiver) != host_of(receiver) { continue }
    if now - download.last_heard > longest {
      (oldest, longest) = (token, now - download.last_heard)
    }
  }

  if longest >= max_silence { oldest } else { none }
}

// How many downloads the receiver's host has.
fn State.held_by(self, receiver: Endpoint) -> Int {
  @downloads.count((_, download) => host_of(download.terms.receiver) == host_of(receiver))
}

// On IPv6, one host usually has a whole /64.
pub fn host_of(endpoint: Endpoint) -> addr.Addr {
  address = endpoint.address.unmapped()
  if address is :v6(network, _) { :v6(network, 0) } else { address }
}

// The rest states the rule again, for the claims on `State.start`. Don't merge it with the code.

spec fn State.has_no_place_for(self, receiver: Endpoint) -> Bool {
  @held_by(receiver) >= 64 or @downloads.size() >= 512
}

spec fn State.could_use(self, receiver: Endpoint, download: Download) -> Bool {
  @held_by(receiver) < 64 or host_of(download.terms.receiver) == host_of(receiver)
}

// The receiver has no place otherwise. Of the downloads whose place it could use, this one has been
// silent longest, and for a minute.
spec fn State.has_to_give_way(
  self,
  download: Download,
  receiver: Endpoint,
  now: MonotonicTime,
) -> Bool {
  @has_no_place_for(receiver)
    and @could_use(receiver, download)
    and now - download.last_heard >= 1m
    and every token in @downloads.keys() {
      if @downloads.get(token) is some(other) and @could_use(receiver, other) {
        download.last_heard <= other.last_heard
      }
    }
}
