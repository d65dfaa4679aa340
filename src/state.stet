// What the server remembers between datagrams. A change runs on a draft, so if it fails or panics,
// the state stays as it was and the other receivers carry on.
import addr { Endpoint }
import shared_state { KeyQueue, SharedState, Table, Visitor }
import ./link { Airtime, Packet }
import ./source { Source }
import ./transfer { Outcome, Progress, Report, Transfer }
import ./wire { Refusal, Token }

const max_offers = 16_384
const max_downloads = 512
const max_downloads_per_host = 64

// A download that has been silent for this long may lose its place to a new one.
const max_silence = 1m

pub shared port Shared = SharedState<State>

// A request that has been answered. Its sender hasn't yet shown that its address is real.
pub data Offer { receiver: Endpoint, source: Source, airtime: Airtime }

type Download { offer: Offer, transfer: Transfer, last_heard: MonotonicTime }

pub type State {
  offers: Table<Token, Offer> = Table(),
  offer_order: KeyQueue<Token> = KeyQueue(),
  downloads: Table<Token, Download> = Table(),
}
  claim @downloads.size() <= max_downloads

fn State.visit_tables(edit self, edit visitor: Visitor) {
  @offers.visit(edit visitor)
  @offer_order.visit(edit visitor)
  @downloads.visit(edit visitor)
}

pub fn new() -> SharedState<State> { shared_state.new(State {}, State.visit_tables) }

// The oldest offer makes way for a new one, so that forged requests can't keep the table full.
pub fn State.add_offer(edit self, token: Token, take offer: Offer) {
  claim @offers.get(token) == offer and identical(@downloads, old @downloads)

  if @offers.size() >= max_offers and @offer_order.pop_front() is some(oldest) {
    @offers.remove(oldest)
  }

  @offers.put(token, offer)
  @offer_order.push_back(token)
}

// All that the server needs in order to answer a report.
pub data Step { outcome: Outcome, source: Source, packets: List<Packet>, progress: Progress }

spec fn State.offer_of(self, token: Token) -> Offer? {
  if @downloads.get(token) is some(download) { download.offer } else { @offers.get(token) }
}

// Every download but `token`'s is as it was, unless it has been silent for a minute.
spec fn State.spares_others(self, before: State, token: Token, now: MonotonicTime) -> Bool {
  every other: Token {
    if other != token
        and before.downloads.get(other) is some(download)
        and now - download.last_heard < 1m {
      @downloads.get(other) == download
    }
  }
}

// A token counts only from the address that it was sent to. Otherwise its holder could forge a
// report from someone else, and have the packets sent there.
pub fn State.hear(
  edit self,
  sender: Endpoint,
  token: Token,
  report: Report,
  now: MonotonicTime,
) -> Step fails Refusal {
  // A stranger is refused, just as if the token were false. Its owner is refused only at the start.
  claim if (old self).offer_of(token) is some(offer) and offer.receiver == sender {
    (succeeds and result.source == offer.source)
      or (fails :busy and not (old @downloads).has(token))
  } else {
    fails :unknown_token
  }

  claim @spares_others(old self, token, now)

  // The report goes to the token's own transfer, which begins by owing the whole file.
  claim Transfer.hear.calls.size <= 1
  claim before Transfer.hear(transfer, heard) {
    heard == report and match (old @downloads).get(token) {
      some(download) => transfer == download.transfer
      none => (old @offers).get(token) is some(offer)
        and transfer == Transfer(link.block_count(offer.source.edition.size), offer.airtime)
    }
  }

  // The step is what that transfer planned, and it's kept until it's finished.
  claim if succeeds {
    any Transfer.hear(transfer, _) returned outcome {
      result.outcome == outcome
        and result.packets == transfer.packets
        and result.progress == transfer.progress
        and (outcome is :finished
          or (@downloads.get(token)?.transfer == transfer
            and @offer_of(token) == (old self).offer_of(token)))
    }
  }

  if not @downloads.has(token) { @start_download(sender, token, now) }
  edit download = @downloads.at_to_edit(token)
  if download.offer.receiver != sender { fail :unknown_token }

  download.last_heard = now
  outcome = download.transfer.hear(report)
  step = Step {
    outcome,
    source: download.offer.source,
    packets: download.transfer.packets,
    progress: download.transfer.progress,
  }

  if outcome is :finished { @downloads.remove(token) }
  step
}

fn State.start_download(edit self, sender: Endpoint, token: Token, now: MonotonicTime)
    fails Refusal {
  claim @spares_others(old self, token, now)

  offer = @offers.get(token) else fail :unknown_token
  if offer.receiver != sender { fail :unknown_token }

  if not @has_room_for(sender) {
    for held in @downloads.keys() {
      if now - @downloads.at(held).last_heard >= max_silence { @downloads.remove(held) }
    }

    if not @has_room_for(sender) { fail :busy }
  }

  transfer = Transfer(link.block_count(offer.source.edition.size), offer.airtime)
  @downloads.put(token, Download { offer, transfer, last_heard: now })
  @offers.remove(token)
  @offer_order.remove(token)
}

fn State.has_room_for(self, receiver: Endpoint) -> Bool {
  held = @downloads.count((_, download) => host_of(download.offer.receiver) == host_of(receiver))
  held < max_downloads_per_host and @downloads.size() < max_downloads
}

// On IPv6, one host usually has a whole /64.
fn host_of(endpoint: Endpoint) -> addr.Addr {
  address = endpoint.address.unmapped()
  if address is :v6(network, _) { :v6(network, 0) } else { address }
}
