// Signs offers, so that the server needn't remember them. The receiver brings its offer back in its
// first report, and the server's half of the token shows that it's genuine.
import addr { Endpoint }
import sha256
import ./source { Edition }
import ./wire { FirstReport, Message, Offer, Request, Token }

// A receiver has a minute, and the rest is for the network. Offers have to end, or whoever had an
// address before could aim a download at it.
const offer_life = 2m

pub type Notary { key: List<u8>, began: MonotonicTime }

pub fn Notary.new(now: MonotonicTime) -> Notary { Notary { key: Random.bytes(32), began: now } }

// `half` is the receiver's half of the token.
pub fn Notary.make_offer(
  self,
  receiver: Endpoint,
  half: u64,
  request: Request,
  edition: Edition,
  now: MonotonicTime,
) -> (Token, Offer) {
  claim result.0.0 == half and result.1.file_size == edition.size and @is_of(result.1, edition)

  // It's honored for a minute, whatever else happens.
  claim every later: MonotonicTime {
    if 0s <= later - now <= 1m {
      @honors(receiver, result.0, FirstReport { offer: result.1, request }, later)
    }
  }

  offer = Offer { file_size: edition.size, made_at: @uptime(now), edition: @mark_of(edition) }
  ((half, @signature(receiver, half, FirstReport { offer, request })), offer)
}

pub fn Notary.honors(
  self,
  sender: Endpoint,
  token: Token,
  first: FirstReport,
  now: MonotonicTime,
) -> Bool {
  token.1 == @signature(sender, token.0, first)
    and @uptime(now) - first.offer.made_at <= offer_life.micros()
}

pub fn Notary.is_of(self, offer: Offer, edition: Edition) -> Bool {
  offer.file_size == edition.size and offer.edition == @mark_of(edition)
}

fn Notary.uptime(self, now: MonotonicTime) -> Int { (now - @began).micros() }

fn Notary.mark_of(self, edition: Edition) -> u64 { @sign("edition {edition}") }

fn Notary.signature(self, receiver: Endpoint, half: u64, first: FirstReport) -> u64 {
  unsigned = Message { token: (half, 0), body: :first_report(first) }
  @sign(concat(["offer to {receiver} ", wire.encode(unsigned)]))
}

fn Notary.sign(self, contents: [u8]) -> u64 {
  sha256.sign(@key, contents).to_send().be64(0) else panic("a MAC has 32 bytes")
}
