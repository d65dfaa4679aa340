// What the server remembers between datagrams. A change runs on a draft, so if it fails or panics,
// the state stays as it was and the other receivers carry on.
part places

import addr { Endpoint }
import shared_state { KeyQueue, SharedState, Table, Visitor }
import ./link { Channel, Packet, SliceSize }
import ./source { Source }
import ./transfer { Outcome, Progress, Report, Transfer }
import ./wire { Refusal, Token }

const max_used_tokens = 16_384

pub shared port Shared = SharedState<State>

// What a download was offered, and to whom.
pub data Terms { receiver: Endpoint, source: Source, channel: Channel }

type Download { terms: Terms, transfer: Transfer, last_heard: MonotonicTime }

// `used_tokens` are the latest downloads', so that a late copy of a first report doesn't start its
// download again.
pub type State {
  downloads: Table<Token, Download> = Table(),
  used_tokens: KeyQueue<Token> = KeyQueue(),
}
  claim @downloads.size() <= max_downloads

fn State.visit_tables(edit self, edit visitor: Visitor) {
  @downloads.visit(edit visitor)
  @used_tokens.visit(edit visitor)
}

pub fn new() -> SharedState<State> { shared_state.new(State {}, State.visit_tables) }

pub fn State.has_started(self, token: Token) -> Bool {
  @downloads.has(token) or @used_tokens.has(token)
}

// Does nothing if this token's download has already started.
pub fn State.start(edit self, token: Token, take terms: Terms, now: MonotonicTime) fails Refusal {
  // It ends at most one other, and only because it needs that one's place.
  claim every ended: Token {
    if (old @downloads).get(ended) is some(download) and @downloads.get(ended) != download {
      succeeds
        and (old self).has_to_give_way(download, (old terms).receiver, now)
        and every other: Token {
          if other != ended and other != token {
            @downloads.get(other) == (old @downloads).get(other)
          }
        }
    }
  }

  // The download begins by owing the whole file.
  claim if (old self).has_started(token) {
    succeeds and identical(self, old self)
  } else {
    fails :busy
      or (succeeds
        and @downloads.get(token) is some(download)
        and download.terms == old terms
        and download.transfer == Transfer(
          link.slice_count((old terms).source.edition.size, (old terms).channel.slice_size),
          (old terms).channel,
        ))
  }

  // It's refused only if the server was full, or the receiver's host had its share, and no download
  // whose place it could use had been silent for a minute.
  claim if fails {
    (old self).has_no_place_for((old terms).receiver) and every other in (old @downloads).keys() {
      if (old @downloads).get(other) is some(download)
          and (old self).could_use((old terms).receiver, download) {
        now - download.last_heard < 1m
      }
    }
  }

  if @has_started(token) { return }

  match @place_for(terms.receiver, now) {
    :free => {}
    :taken_from(silent) => { @downloads.remove(silent) }
    :refused => fail :busy
  }

  slice_count = link.slice_count(terms.source.edition.size, terms.channel.slice_size)
  transfer = Transfer(slice_count, terms.channel)
  @downloads.put(token, Download { terms, transfer, last_heard: now })
  if @used_tokens.size() >= max_used_tokens { _ = @used_tokens.pop_front() }
  @used_tokens.push_back(token)
}

// All that the server needs in order to answer a report.
pub data Step {
  outcome: Outcome,
  source: Source,
  slice_size: SliceSize,
  packets: List<Packet>,
  progress: Progress,
}

pub fn State.hear(
  edit self,
  sender: Endpoint,
  token: Token,
  report: Report,
  now: MonotonicTime,
) -> Step fails Refusal {
  // A stranger is refused, just as if the token were false. Its owner never is.
  claim if (old @downloads).get(token) is some(download) and download.terms.receiver == sender {
    succeeds
      and result.source == download.terms.source
      and result.slice_size == download.terms.channel.slice_size
  } else {
    fails :unknown_token
  }

  claim @spares_others(old self, token)

  // The report goes to the token's own transfer.
  claim Transfer.hear.calls.size <= 1
  claim before Transfer.hear(transfer, heard) {
    heard == report and (old @downloads).get(token)?.transfer == transfer
  }

  // The step is what that transfer planned, and it's kept until it's finished.
  claim if succeeds {
    any Transfer.hear(transfer, _) returned outcome {
      result.outcome == outcome
        and result.packets == transfer.packets
        and result.progress == transfer.progress
        and (outcome is :finished
          or (@downloads.get(token)?.transfer == transfer
            and @downloads.get(token)?.terms == (old @downloads).get(token)?.terms))
    }
  }

  edit download = @heard_from(sender, token, now) else fail :unknown_token
  outcome = download.transfer.hear(report)
  step = Step {
    outcome,
    source: download.terms.source,
    slice_size: download.terms.channel.slice_size,
    packets: download.transfer.packets,
    progress: download.transfer.progress,
  }

  if outcome is :finished { @downloads.remove(token) }
  step
}

// Returns the file to check. Checking a large one takes a while, so it doesn't count as silence.
pub fn State.hear_check(edit self, sender: Endpoint, token: Token, now: MonotonicTime) -> Source
    fails Refusal {
  claim if (old @downloads).get(token) is some(download) and download.terms.receiver == sender {
    succeeds
      and result == download.terms.source
      and @downloads.get(token) == Download { ..download, last_heard: now }
  } else {
    fails :unknown_token
  }

  claim @spares_others(old self, token)

  edit download = @heard_from(sender, token, now) else fail :unknown_token
  download.terms.source
}

// Returns the token's download, and notes that it isn't silent. A token counts only from the
// address that it was sent to. Otherwise its holder could forge a report or a check from someone
// else, and have the answers sent there.
fn State.heard_from(
  edit self,
  sender: Endpoint,
  token: Token,
  now: MonotonicTime,
) -> edit Download? {
  edit download = @downloads.get_to_edit(token) else return none
  if download.terms.receiver != sender { return none }

  download.last_heard = now
  download
}

// Every download but `token`'s is as it was.
spec fn State.spares_others(self, before: State, token: Token) -> Bool {
  every other: Token {
    if other != token and before.downloads.get(other) is some(download) {
      @downloads.get(other) == download
    }
  }
}
