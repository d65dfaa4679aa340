// What the server remembers between datagrams. A change runs on a draft, so if it fails or panics,
// the state stays as it was and the other receivers carry on.
import addr { Endpoint }
import shared_state { KeyQueue, SharedState, Table, Visitor }
import ./link { Airtime }
import ./source { Source }
import ./wire { Token }

const max_offers = 16_384

pub shared port Shared = SharedState<State>

// A request that has been answered. Its sender hasn't yet shown that its address is real.
pub data Offer { receiver: Endpoint, source: Source, airtime: Airtime }

pub type State { offers: Table<Token, Offer> = Table(), offer_order: KeyQueue<Token> = KeyQueue() }

fn State.visit_tables(edit self, edit visitor: Visitor) {
  @offers.visit(edit visitor)
  @offer_order.visit(edit visitor)
}

pub fn new() -> SharedState<State> { shared_state.new(State {}, State.visit_tables) }

// The oldest offer makes way for a new one, so that forged requests can't keep the table full.
pub fn State.add_offer(edit self, token: Token, take offer: Offer) {
  if @offers.size() >= max_offers and @offer_order.pop_front() is some(oldest) {
    @offers.remove(oldest)
  }

  @offers.put(token, offer)
  @offer_order.push_back(token)
}
