// PROTOCOL.md's table of datagrams, for claims to use. wire is proved to write and read just these.
import crc
import ./link { Cargo }
import ./rhythm { Rhythm }
import ./transfer { Progress }
import ./wire { Body, Delivery, Digest, Message, Offer, Refusal, Request }

pub spec fn of_message(message: Message) -> [u8] { sealed(of_contents(message)) }

pub spec fn sealed(contents: [u8]) -> [u8] { contents + crc.crc32_of(0, contents).le_bytes() }

pub spec fn of_contents(message: Message) -> [u8] {
  "RB".bytes + field(message.token.0) + field(message.token.1) + of_body(message.body)
}

pub spec fn field(number: Int) -> [u8] { big_endian_bytes(number, 8) }

pub spec fn of_body(body: Body) -> [u8] {
  match body {
    :request(request) => "Q".bytes + field(0) + field(0) + field(0) + of_request(request)
    :offer(offer) => "O".bytes + of_offer(offer)
    :first_report(first) => "F".bytes + of_offer(first.offer) + of_request(first.request)
    :report(report) => "R".bytes + field(report.round) + field(report.arrived)
    :delivery(delivery) => "D".bytes + of_delivery(delivery)
    :round_end(progress) => "E".bytes + of_progress(progress)
    :check(piece) => "C".bytes + field(piece)
    :digest(digest) => "H".bytes + of_digest(digest)
    :refusal(refusal) => "X".bytes + [code_of(refusal)]
  }
}

pub spec fn of_request(request: Request) -> [u8] {
  field(request.channel.airtime) + field(request.channel.slice_size) + request.name.bytes
}

pub spec fn of_offer(offer: Offer) -> [u8] {
  field(offer.file_size) + field(offer.made_at) + field(offer.edition)
}

pub spec fn of_delivery(delivery: Delivery) -> [u8] {
  field(delivery.round)
    + [u8(delivery.index)]
    + field(delivery.packet.stamp)
    + field(delivery.packet.end)
    + of_cargo(delivery.packet.cargo)
    + delivery.bytes
}

spec fn of_cargo(cargo: Cargo) -> [u8] {
  if cargo is :slices(run) { "S".bytes + field(run.first) + [u8(run.count)] } else { "P".bytes }
}

pub spec fn of_progress(progress: Progress) -> [u8] {
  field(progress.round)
    + field(progress.clock)
    + field(progress.slices_sent)
    + field(progress.packets_sent)
    + field(progress.probes_sent)
    + if progress.rhythm is some(rhythm) { of_rhythm(rhythm) } else { [] }
}

pub spec fn of_rhythm(rhythm: Rhythm) -> [u8] {
  field(rhythm.period) + field(rhythm.start) + field(rhythm.length)
}

pub spec fn of_digest(digest: Digest) -> [u8] { field(digest.piece) + digest.hash[..] }

pub spec fn code_of(refusal: Refusal) -> u8 {
  match refusal {
    :not_found => 1
    :bad_name => 2
    :read_failed => 3
    :changed => 4
    :unknown_token => 5
    :busy => 6
  }
}
