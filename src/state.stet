// What the server remembers between datagrams. A change runs on a draft, so if it fails or panics,
// the state stays as it was and the other receivers carry on.
import addr { Endpoint }
import shared_state { KeyQueue, SharedState, Table, Visitor }
import ./link { Airtime, Packet }
import ./source { Source }
import ./transfer { Outcome, Progress, Report, Transfer }
import ./wire { Refusal, Token }

const max_offers = 16_384

pub shared port Shared = SharedState<State>

// A request that has been answered. Its sender hasn't yet shown that its address is real.
pub data Offer { receiver: Endpoint, source: Source, airtime: Airtime }

type Download { offer: Offer, transfer: Transfer }

pub type State {
  offers: Table<Token, Offer> = Table(),
  offer_order: KeyQueue<Token> = KeyQueue(),
  downloads: Table<Token, Download> = Table(),
}

fn State.visit_tables(edit self, edit visitor: Visitor) {
  @offers.visit(edit visitor)
  @offer_order.visit(edit visitor)
  @downloads.visit(edit visitor)
}

pub fn new() -> SharedState<State> { shared_state.new(State {}, State.visit_tables) }

// The oldest offer makes way for a new one, so that forged requests can't keep the table full.
pub fn State.add_offer(edit self, token: Token, take offer: Offer) {
  if @offers.size() >= max_offers and @offer_order.pop_front() is some(oldest) {
    @offers.remove(oldest)
  }

  @offers.put(token, offer)
  @offer_order.push_back(token)
}

// All that the server needs in order to answer a report.
pub data Step { outcome: Outcome, source: Source, packets: List<Packet>, progress: Progress }

// A token counts only from the address that it was sent to. Otherwise its holder could forge a
// report from someone else, and have the packets sent there.
pub fn State.hear(edit self, sender: Endpoint, token: Token, report: Report) -> Step fails Refusal {
  if not @downloads.has(token) { @start_download(sender, token) }
  edit download = @downloads.at_to_edit(token)
  if download.offer.receiver != sender { fail :unknown_token }

  outcome = download.transfer.hear(report)
  step = Step {
    outcome,
    source: download.offer.source,
    packets: download.transfer.packets,
    progress: download.transfer.progress,
  }

  if outcome is :finished { @downloads.remove(token) }
  step
}

fn State.start_download(edit self, sender: Endpoint, token: Token) fails Refusal {
  offer = @offers.get(token) else fail :unknown_token
  if offer.receiver != sender { fail :unknown_token }

  block_count = link.block_count(offer.source.stat.size)
  @downloads.put(token, Download { offer, transfer: Transfer(block_count, offer.airtime) })
  @offers.remove(token)
  @offer_order.remove(token)
}
