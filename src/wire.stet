// The protocol's datagrams. PROTOCOL.md has their layout.
import crc
import cursor { Cursor }
import ./layout
import ./link { Airtime, Cargo, Channel, Packet, Run, SliceCount, SliceSize, max_round_size }
import ./pieces { Hash }
import ./rhythm { Rhythm }
import ./transfer { Progress, Report }

const magic = "RB"
pub const max_datagram_size = 1232
pub const max_name_size = max_datagram_size - 63  // That's all of a request but its name.

// Names a download. The receiver chooses the first half and the server the second, so that neither
// end takes a stranger's datagram, or another download's, for one of its own.
pub type Token = (u64, u64)

pub fn random_half() -> u64 { Random.bytes(8).be64(0) else panic("eight bytes make a u64") }

pub table Refusal | code: u8 | message: Literal {
  not_found       | 1        | "there's no such file"
  bad_name        | 2        | "that name isn't allowed"
  read_failed     | 3        | "the file couldn't be read"
  changed         | 4        | "the file changed during the download"
  unknown_token   | 5        | "the server doesn't know this download"
  busy            | 6        | "the server has too many downloads"
}

pub data Request { channel: Channel, name: Text }

// Only the server makes sense of `made_at` and `edition`. It gets them back in the first report.
pub data Offer { file_size: Size, made_at: Size, edition: u64 }

// A request has this where a first report has its offer, so that no offer is larger than a request.
const blank_offer = Offer { file_size: 0, made_at: 0, edition: 0 }

// The report on round 0, which reminds the server of what it offered.
pub data FirstReport { offer: Offer, request: Request }

pub type Index = Int where 0 <= it < max_round_size

// A packet, with its place in its round and its slices' bytes.
pub data Delivery { round: Size, index: Index, packet: Packet, bytes: List<u8> }
  where packet.cargo is :slices(_) or bytes.is_empty()

// What the server found when it read one piece of the file again.
pub data Digest { piece: Size, hash: Hash }

pub type Body =
  | request(Request)
  | offer(Offer)
  | first_report(FirstReport)
  | report(Report)
  | delivery(Delivery)
  | round_end(Progress)
  | check(piece: Size)
  | digest(Digest)
  | refusal(Refusal)

pub data Message { token: Token, body: Body }

data Malformed {}

pub fn encode(message: Message) -> List<u8> {
  claim result == layout.of_message(message)

  seal(contents_of(message))
}

fn contents_of(message: Message) -> List<u8> {
  claim result == layout.of_contents(message)

  var out = copy magic.bytes
  out.put_be64(message.token.0)
  out.put_be64(message.token.1)
  match message.body {
    :request(request) => {
      out.push('Q')
      put_offer(edit out, blank_offer)
      put_request(edit out, request)
    }
    :offer(offer) => {
      out.push('O')
      put_offer(edit out, offer)
    }
    :first_report(first) => {
      out.push('F')
      put_offer(edit out, first.offer)
      put_request(edit out, first.request)
    }
    :report(report) => {
      out.push('R')
      put_number(edit out, report.round)
      out.put_be64(report.arrived)
    }
    :delivery(delivery) => {
      out.push('D')
      put_delivery(edit out, delivery)
    }
    :round_end(progress) => {
      out.push('E')
      put_progress(edit out, progress)
    }
    :check(piece) => {
      out.push('C')
      put_number(edit out, piece)
    }
    :digest(digest) => {
      out.push('H')
      put_number(edit out, digest.piece)
      out.extend(digest.hash)
    }
    :refusal(refusal) => out.extend(['X', refusal.code])
  }

  out
}

// UDP's own checksum is optional, and misses such damage as two pairs of bytes changing places.
fn seal(take contents: List<u8>) -> List<u8> {
  claim result == layout.sealed(old contents)

  contents.put_le32(crc.crc32(0, contents))
  contents
}

// Returns what was sealed, or none if the datagram has been altered.
fn unseal(datagram: [u8]) -> [u8]? {
  claim if result is some(found) { datagram == layout.sealed(found) }
  claim every sent: List<u8> {
    if datagram == layout.sealed(sent) { result is some(found) and found == sent }
  }

  size = try Size.of(datagram.size - 4)
  if datagram.le32(size) == crc.crc32(0, datagram[..size]) { datagram[..size] } else { none }
}

// Returns none unless the whole datagram is one message.
pub fn decode(datagram: [u8]) -> Message? {
  claim if result is some(found) { datagram == layout.of_message(found) }
  claim every sent: Message {
    if datagram == layout.of_message(sent) { result == sent }
  }

  var input = cursor.new(try unseal(datagram))
  message = read_message(edit input) catch _ { return none }
  if input.is_at_end() { message } else { none }
}

// Each reader claims that it reads only its part's layout, and that it always reads that.
fn read_message(edit input: Cursor) -> Message {
  claim if succeeds { old input.rest == layout.of_contents(result) + input.rest }
  claim every sent: Message {
    if old input.rest == layout.of_contents(sent) {
      succeeds and result == sent and input.rest.is_empty()
    }
  }

  if input.bytes(magic.size) != magic.bytes { fail Malformed {} }
  token = (read_field(edit input), read_field(edit input))
  Message { token, body: read_body(edit input) }
}

fn read_body(edit input: Cursor) -> Body {
  claim if succeeds { old input.rest == layout.of_body(result) + input.rest }
  claim every sent: Body {
    if old input.rest == layout.of_body(sent) {
      succeeds and result == sent and input.rest.is_empty()
    }
  }

  match input.u8() {
    'Q' => {
      if read_offer(edit input) != blank_offer { fail Malformed {} }
      :request(read_request(edit input))
    }
    'O' => :offer(read_offer(edit input))
    'F' => :first_report(FirstReport {
      offer: read_offer(edit input),
      request: read_request(edit input),
    })
    'R' => :report(Report { round: read_number(edit input), arrived: read_field(edit input) })
    'D' => :delivery(read_delivery(edit input))
    'E' => :round_end(read_progress(edit input))
    'C' => :check(read_number(edit input))
    'H' => :digest(read_digest(edit input))
    'X' => :refusal(read_refusal(edit input))
    else => fail Malformed {}
  }
}

fn put_number(edit out: List<u8>, number: Size) { out.put_be64(u64(number)) }

fn read_field(edit input: Cursor) -> u64 {
  claim if succeeds { old input.rest == layout.field(result) + input.rest }
  claim every sent: u64 {
    if (old input.rest).starts_with(layout.field(sent)) { succeeds and result == sent }
  }

  input.be64()
}

fn read_number(edit input: Cursor) -> Size {
  claim if succeeds { old input.rest == layout.field(result) + input.rest }
  claim every sent: Size {
    if (old input.rest).starts_with(layout.field(sent)) { succeeds and result == sent }
  }

  Size.of(read_field(edit input)) else fail Malformed {}
}

fn put_request(edit out: List<u8>, request: Request) {
  put_number(edit out, request.channel.airtime)
  put_number(edit out, request.channel.slice_size)
  out.extend(request.name)
}

fn read_request(edit input: Cursor) -> Request {
  claim if succeeds { old input.rest == layout.of_request(result) + input.rest }
  claim every sent: Request {
    if old input.rest == layout.of_request(sent) {
      succeeds and result == sent and input.rest.is_empty()
    }
  }

  airtime = Airtime.of(read_number(edit input)) else fail Malformed {}
  slice_size = SliceSize.of(read_number(edit input)) else fail Malformed {}
  if link.time_for_bytes(airtime, slice_size) < link.min_slice_time { fail Malformed {} }

  name = input.bytes(input.remaining()).utf8() else fail Malformed {}
  Request { channel: Channel { airtime, slice_size }, name }
}

fn put_offer(edit out: List<u8>, offer: Offer) {
  put_number(edit out, offer.file_size)
  put_number(edit out, offer.made_at)
  out.put_be64(offer.edition)
}

fn read_offer(edit input: Cursor) -> Offer {
  claim if succeeds { old input.rest == layout.of_offer(result) + input.rest }
  claim every sent: Offer {
    if (old input.rest).starts_with(layout.of_offer(sent)) { succeeds and result == sent }
  }

  Offer {
    file_size: read_number(edit input),
    made_at: read_number(edit input),
    edition: read_field(edit input),
  }
}

fn put_delivery(edit out: List<u8>, delivery: Delivery) {
  put_number(edit out, delivery.round)
  out.push(u8(delivery.index))
  put_number(edit out, delivery.packet.stamp)
  put_number(edit out, delivery.packet.end)
  match delivery.packet.cargo {
    :slices(run) => {
      out.push('S')
      put_number(edit out, run.first)
      out.push(u8(run.count))
    }
    :probe => out.push('P')
  }

  out.extend(delivery.bytes)
}

fn read_delivery(edit input: Cursor) -> Delivery {
  claim if succeeds { old input.rest == layout.of_delivery(result) + input.rest }
  claim every sent: Delivery {
    if old input.rest == layout.of_delivery(sent) {
      succeeds and result == sent and input.rest.is_empty()
    }
  }

  round = read_number(edit input)
  index = Index.of(input.u8()) else fail Malformed {}
  stamp = read_number(edit input)
  end = read_number(edit input)
  cargo: Cargo = match input.u8() {
    'S' => :slices(Run {
      first: read_number(edit input),
      count: SliceCount.of(input.u8()) else fail Malformed {},
    })
    'P' => :probe
    else => fail Malformed {}
  }

  bytes = input.bytes(input.remaining())
  if cargo is :probe and not bytes.is_empty() { fail Malformed {} }
  Delivery { round, index, packet: Packet { stamp, end, cargo }, bytes }
}

fn put_progress(edit out: List<u8>, progress: Progress) {
  put_number(edit out, progress.round)
  put_number(edit out, progress.clock)
  put_number(edit out, progress.slices_sent)
  put_number(edit out, progress.packets_sent)
  put_number(edit out, progress.probes_sent)
  if progress.rhythm is some(rhythm) {
    put_number(edit out, rhythm.period)
    put_number(edit out, rhythm.start)
    put_number(edit out, rhythm.length)
  }
}

fn read_progress(edit input: Cursor) -> Progress {
  claim if succeeds { old input.rest == layout.of_progress(result) + input.rest }
  claim every sent: Progress {
    if old input.rest == layout.of_progress(sent) {
      succeeds and result == sent and input.rest.is_empty()
    }
  }

  Progress {
    round: read_number(edit input),
    clock: read_number(edit input),
    slices_sent: read_number(edit input),
    packets_sent: read_number(edit input),
    probes_sent: read_number(edit input),
    rhythm: if input.is_at_end() { none } else { read_rhythm(edit input) },
  }
}

fn read_rhythm(edit input: Cursor) -> Rhythm {
  claim if succeeds { old input.rest == layout.of_rhythm(result) + input.rest }
  claim every sent: Rhythm {
    if old input.rest == layout.of_rhythm(sent) {
      succeeds and result == sent and input.rest.is_empty()
    }
  }

  period = read_number(edit input)
  start = read_number(edit input)
  length = read_number(edit input)
  if not (0 < length < period) { fail Malformed {} }
  Rhythm { period, start, length }
}

fn read_digest(edit input: Cursor) -> Digest {
  claim if succeeds { old input.rest == layout.of_digest(result) + input.rest }
  claim every sent: Digest {
    if old input.rest == layout.of_digest(sent) {
      succeeds and result == sent and input.rest.is_empty()
    }
  }

  piece = read_number(edit input)
  var hash: Hash = [0; 32]
  hash.copy_from(input.bytes(hash.size))
  Digest { piece, hash }
}

fn read_refusal(edit input: Cursor) -> Refusal {
  code = input.u8()
  Refusal.all.first_where(refusal => refusal.code == code) else fail Malformed {}
}
