import ./patterns { whole_blocks }

test "a message reads back as it was written" (message: Message) {
  expect decode(encode(message)) == message
}

test "a damaged datagram with a true checksum is rejected, or is exactly some other message" (
  message: Message,
  at: u8,
  byte: u8,
  size: u8,
) {
  var contents = contents_of(message)
  contents[at % contents.size] = byte
  contents.grow_to(size, 0)
  contents.truncate(size)
  datagram = seal(contents)
  if decode(datagram) is some(other) { expect encode(other) == datagram }
}

test "a datagram with any four bytes in a row altered is rejected" (
  message: Message,
  at: u16,
  flips: [u8; 4],
) {
  var datagram = encode(message)
  from = Int(at) % (datagram.size - 3)
  for i, flip in flips { datagram[from + i] ^= flip }

  expect (decode(datagram) is none) == (datagram != encode(message))
}

test "a probe with anything after its P is malformed" {
  packet = Packet { stamp: 0, end: 50, cargo: :probe }
  body = Body.delivery(Delivery { round: 1, index: 0, packet, bytes: [] })
  expect decode(seal(contents_of(Message { token: (0, 0), body }) + "x".bytes)) is none
}

test "a request for a slice that isn't offered, or that takes under 32us, is malformed" {
  (airtime, slice_size) = each((184, 128), (183, 128), (1000, 64), (1000, 129), (1000, 2048))
  var contents = concat(["RB", [0; 16], "Q", [0; 24]])
  for number in [airtime, slice_size] { put_number(edit contents, number) }

  expect (decode(seal(contents)) is not none) == (airtime == 184)
}

test "the longest name just fits in a datagram" {
  request = Request { channel: whole_blocks(), name: "n".repeat(1169) }
  body = each(Body.request(request), Body.first_report(FirstReport { offer: blank_offer, request }))
  expect request.name.size == max_name_size and encode(Message { token: (0, 0), body }).size == 1232
}

// A request's sender may be forged, so a larger answer would help to flood a third party.
test "no answer to a request is larger than the smallest request" (offer: Offer, refusal: Refusal) {
  request = Message { token: (0, 0), body: :request(Request { channel: whole_blocks(), name: "" }) }
  answer = Message { token: (0, 0), body: each(Body.offer(offer), Body.refusal(refusal)) }
  expect encode(answer).size <= encode(request).size
}
