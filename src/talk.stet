// How the receiver talks on its socket. It asks, listens for the answer, and asks again.
import net
import tasks
import ./link { SliceSize }
import ./wire { Message, Refusal, Token }

// These are real times. The first is well above a round trip by satellite.
const repeat_interval = 1s
const max_tries = 30

pub type FetchError = refused(Refusal) | no_answer | no_slices(SliceSize) | interrupted

pub FetchError is Shown {
  fn text(self) -> LogLine {
    match self {
      :refused(refusal) => "{refusal.message}"
      :no_answer => "the server doesn't answer"
      :no_slices(128) => "the file's packets aren't getting through"
      :no_slices(_) => "the file's packets aren't getting through, so try a smaller --slice"
      :interrupted => "the download was interrupted"
    }
  }
}

// Sends `message`, and passes what comes back to `handle` until that returns a result. The message
// is sent again whenever the server falls silent.
pub fn exchange<T: Owned>(socket: net.Socket, message: Message, handle: fn(Message) -> T?) -> T {
  for _ in 0..max_tries {
    send(socket, message)
    while next_reply(socket, message.token) is some(reply) {
      if reply.token == message.token and reply.body is :refusal(refusal) {
        fail FetchError.refused(refusal)
      }

      if handle(reply) is some(result) { return result }
    }
  }

  fail FetchError.no_answer
}

// If this fails, that's one more lost datagram.
pub fn send(socket: net.Socket, message: Message) { _ = Udp.write(socket, wire.encode(message)) }

// Returns the next message with the receiver's half of `token`, or none if it doesn't come in time.
// Anyone could have sent another datagram, so that doesn't put off the deadline.
pub fn next_reply(socket: net.Socket, token: Token) -> Message? {
  tasks.limit_waits(repeat_interval, () => {
    loop {
      var bytes = List<u8>()
      match Udp.receive(socket, edit bytes, wire.max_datagram_size) {
        :ok(_, _) => {
          if wire.decode(bytes) is some(reply) and reply.token.0 == token.0 { return reply }
        }
        :refused => {}  // Nothing listens there, but the server may be about to start.
        :timed_out => return none

        // The deadline can also pass while datagrams are still coming.
        :canceled if tasks.cancel_reason() is :timed_out => return none
        :closed | :canceled | :malformed => fail FetchError.interrupted
      }
    }
  })
}

// Returns a datagram that has already come, whatever it holds.
pub fn waiting_datagram(socket: net.Socket) -> List<u8>? {
  var bytes = List<u8>()
  :ok(_, _) = Udp.receive_now(socket, edit bytes, wire.max_datagram_size) else return none
  bytes
}
