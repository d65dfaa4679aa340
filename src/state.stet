// What the server remembers between datagrams. A change runs on a draft, so if it fails or panics,
// the state stays as it was and the other receivers carry on.
import addr { Endpoint }
import shared_state { KeyQueue, SharedState, Table, Visitor }
import ./link { Airtime, Packet }
import ./source { Source }
import ./transfer { Outcome, Progress, Report, Transfer }
import ./wire { Refusal, Token }

const max_offers = 16_384
const max_downloads = 512
const max_downloads_per_host = 64

// A download that has been silent for this long may lose its place to a new one.
const max_silence = 1m

pub shared port Shared = SharedState<State>

// A request that has been answered. Its sender hasn't yet shown that its address is real.
pub data Offer { receiver: Endpoint, source: Source, airtime: Airtime }

type Download { offer: Offer, transfer: Transfer, last_heard: MonotonicTime }

pub type State {
  offers: Table<Token, Offer> = Table(),
  offer_order: KeyQueue<Token> = KeyQueue(),
  downloads: Table<Token, Download> = Table(),
}
  claim @downloads.size() <= max_downloads

fn State.visit_tables(edit self, edit visitor: Visitor) {
  @offers.visit(edit visitor)
  @offer_order.visit(edit visitor)
  @downloads.visit(edit visitor)
}

pub fn new() -> SharedState<State> { shared_state.new(State {}, State.visit_tables) }

// The oldest offer makes way for a new one, so that forged requests can't keep the table full.
pub fn State.add_offer(edit self, token: Token, take offer: Offer) {
  if @offers.size() >= max_offers and @offer_order.pop_front() is some(oldest) {
    @offers.remove(oldest)
  }

  @offers.put(token, offer)
  @offer_order.push_back(token)
}

// All that the server needs in order to answer a report.
pub data Step { outcome: Outcome, source: Source, packets: List<Packet>, progress: Progress }

// A token counts only from the address that it was sent to. Otherwise its holder could forge a
// report from someone else, and have the packets sent there.
pub fn State.hear(
  edit self,
  sender: Endpoint,
  token: Token,
  report: Report,
  now: MonotonicTime,
) -> Step fails Refusal {
  if not @downloads.has(token) { @start_download(sender, token, now) }
  edit download = @downloads.at_to_edit(token)
  if download.offer.receiver != sender { fail :unknown_token }

  download.last_heard = now
  outcome = download.transfer.hear(report)
  step = Step {
    outcome,
    source: download.offer.source,
    packets: download.transfer.packets,
    progress: download.transfer.progress,
  }

  if outcome is :finished { @downloads.remove(token) }
  step
}

fn State.start_download(edit self, sender: Endpoint, token: Token, now: MonotonicTime)
    fails Refusal {
  offer = @offers.get(token) else fail :unknown_token
  if offer.receiver != sender { fail :unknown_token }

  if not @has_room_for(sender) {
    @downloads.retain((_, download) => now - download.last_heard < max_silence)
    if not @has_room_for(sender) { fail :busy }
  }

  transfer = Transfer(link.block_count(offer.source.stat.size), offer.airtime)
  @downloads.put(token, Download { offer, transfer, last_heard: now })
  @offers.remove(token)
  @offer_order.remove(token)
}

fn State.has_room_for(self, receiver: Endpoint) -> Bool {
  held = @downloads.count((_, download) => host_of(download.offer.receiver) == host_of(receiver))
  held < max_downloads_per_host and @downloads.size() < max_downloads
}

// On IPv6, one host usually has a whole /64.
fn host_of(endpoint: Endpoint) -> addr.Addr {
  address = endpoint.address.unmapped()
  if address is :v6(network, _) { :v6(network, 0) } else { address }
}
