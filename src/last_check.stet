// The receiver's last check, that what arrived is what the server's file now holds.
import net
import ./pieces { Hash }
import ./talk { FetchError, exchange }
import ./wire { Body, Digest, FirstReport, Message, Token }

// Has the server read the file again, and fails unless its pieces have these hashes.
pub fn check_file(socket: net.Socket, token: Token, first: FirstReport, hashes: [Hash]) {
  claim if succeeds { has_heard_all(token, hashes) }

  for piece, hash in hashes {
    // An empty file has had no rounds, so its first report is still to be sent.
    question: Body = if first.offer.file_size == 0 { :first_report(first) } else { :check(piece) }
    if ask_for_hash(socket, token, question, piece) != hash { fail FetchError.refused(:changed) }
  }
}

spec fn has_heard_all(token: Token, hashes: [Hash]) -> Bool {
  every piece, hash in hashes {
    any wire.decode returned heard {
      heard == Message { token, body: :digest(Digest { piece, hash }) }
    }
  }
}

fn ask_for_hash(socket: net.Socket, token: Token, question: Body, piece: Size) -> Hash {
  claim if succeeds {
    last wire.decode returned heard
      and heard == Message { token, body: :digest(Digest { piece, hash: result }) }
  }

  exchange(socket, Message { token, body: question }, reply => {
    :digest(digest) = reply.body else return none
    if reply.token == token and digest.piece == piece { digest.hash } else { none }
  })
}
