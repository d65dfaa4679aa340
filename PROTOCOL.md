# The protocol

Each UDP datagram is one message of at most 1,232 bytes: `RB`, a token of 16 bytes, one letter for
its kind, the fields below, and a checksum. A field is a big-endian number of 8 bytes, up to 2^56,
unless it says otherwise. Times are microseconds on the download's simulated clock. The checksum is
the CRC-32 of all that comes before it, in 4 bytes with the lowest first, as in gzip. Anything
malformed is ignored, and so is a datagram with the wrong checksum.

| Kind | From | Fields |
|-|-|-|
| `Q` request | receiver | 24 zero bytes; airtime of one block (32 to 1,000,000); slice size (128, 256, 512 or 1,024); then the file's name in UTF-8 |
| `O` offer | server | the file's size in bytes; when the offer was made, on a clock of the server's own; 64 bits that stand for the file's edition |
| `F` first report | receiver | the offer's three fields; then the request's airtime, slice size and name |
| `R` report | receiver | round; 64 bits, of which bit i (from the lowest) is set if packet i arrived |
| `D` delivery | server | round; index in the round (1 byte); stamp; end; then `S`, its first slice's number, how many slices it has (1 byte, from 1 to 8) and their bytes, or `P` alone to mark a probe |
| `E` end of round | server | round; clock; slices sent so far; the packets that carried them; probes sent so far; and if there's a rhythm, its period, start and length |
| `C` check | receiver | a piece's number |
| `H` digest | server | the piece's number; then its SHA-256, in 32 bytes |
| `X` refusal | server | a code of 1 byte |

1. The receiver sends a request, whose token is 8 random bytes and 8 zeros. The offer has the
   download's token, which begins with the same 8 bytes, and the receiver ignores any other offer.
   Every later message carries that token, and it counts only from the same address and port. A
   refusal has the token of the message that it refuses.
2. The receiver sends its first report, which is on round 0. That round has no packets. The server
   remembers no offers, so this repeats the offer and the request exactly, within two minutes. The
   offer's last two fields mean nothing to a receiver, and nor does the rest of the token, which is
   the server's signature on them, the request, the size and the receiver's address and port.
3. The server answers a report with the next round: up to 64 deliveries, and an end of round. Each
   packet is on the simulated link from its stamp until just before its end. With a slice size of s,
   slice n is the s bytes from offset s × n, or the rest of the file. A packet's slices are
   consecutive, have at most 1,024 bytes in all, and arrive or are lost together.
4. The receiver reports on each round when it ends, until it has every slice. The totals in an end of
   round show how many packets it had, and if some haven't come, the receiver first waits for them for
   up to 25 real milliseconds. It gives up, and sends no more, after 100 rounds in a row that have
   brought it no packet of slices.
5. It holds back that last report, and sends a check for each piece in turn. Piece n is the 1,048,576
   bytes from offset 1,048,576 × n, or the rest of the file. The last piece is always shorter than
   that, and may be empty. The server reads the piece afresh, and answers with its digest. It ignores
   a check of any later piece. If a digest isn't that of the bytes that the receiver got, the file has
   changed, and the receiver saves nothing and sends no more. Checks take no simulated time. The
   receiver waits for each digest before its next check, and the server may ignore checks that don't.
6. Otherwise it saves the file, and sends the report that acknowledges the last slice. That gets no
   answer, and the server forgets the download.

An empty file has no round 1. Its first report is answered as a check of piece 0 would be, and its last
is an `R` on round 0.

A packet with n bytes is on the link for airtime × (1 + 19 × n / 1,024) / 20, rounded up. The file's
last slice counts as a whole one, and a probe has no bytes. A request or a first report is malformed
if one slice would take under 32 microseconds.

A rhythm predicts a blockage of its length at its start, and at every whole number of periods from
there. An end of round has the rhythm that its round was planned around. A receiver reports on a
probe as on any other packet.

The zeros in a request make it larger than any answer to it.

A receiver that hears nothing repeats its last message. A repeated report is answered with the end
of round alone, and the receiver then reports the packets that it never saw as lost.

The refusals are 1 no such file, 2 name not allowed, 3 file unreadable, 4 file changed,
5 unknown token, and 6 too many downloads.
