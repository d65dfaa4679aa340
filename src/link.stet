// The simulated link, as both ends see it. Times are microseconds on a simulated clock, which
// starts at 0 for each download.

// How long one block occupies the link. The receiver says this in its request.
pub type Airtime = Int where 32 <= it <= 1_000_000

// Packets are sent in rounds, and a report has one bit of a u64 for each packet of a round.
pub const max_round_size = 64

pub const block_size = 1024

pub fn block_count(file_size: Size) -> Size {
  claim 1024 * (result - 1) < file_size <= 1024 * result

  file_size.ceil_div(block_size)
}

// Block n is the 1,024 bytes from offset 1,024 × n, or the rest of the file.
pub spec fn is_block_of(file: [u8], block: Size, bytes: [u8]) -> Bool {
  from = 1024 * block
  from < file.size and bytes == file[from..min(from + 1024, file.size)]
}

// Only a file's last block may be short.
pub fn size_of_block(file_size: Size, block: Size) -> Size {
  require block < block_count(file_size)

  min(block_size, file_size - block * block_size)
}

pub type Time = Size

// A probe carries nothing, and is sent only to see whether it arrives.
pub type Cargo = block(Size) | probe

// A probe's datagram is about a twentieth the size of a block's.
pub fn probe_time(airtime: Airtime) -> Size { airtime.ceil_div(20) }

// A packet is on the link from its `stamp` until just before its `end`.
pub data Packet { stamp: Time, end: Time, cargo: Cargo }

pub fn Packet.block(self) -> Size? {
  if @cargo is :block(block) { block } else { none }
}
