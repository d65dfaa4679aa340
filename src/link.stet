// The simulated link, as both ends see it. Times are microseconds on a simulated clock, which
// starts at 0 for each download.

// How long one block occupies the link. The receiver says this in its request.
pub type Airtime = Int where 32 <= it <= 1_000_000

// Packets are sent in rounds, and a report has one bit of a u64 for each packet of a round.
pub const max_round_size = 64

pub const block_size = 1024

pub type SliceSize = Int where it is 128 | 256 | 512 | 1024

// How many slices a packet carries.
pub type SliceCount = Int where 1 <= it <= 8

pub const min_slice_time = 32

// How one download uses the link. A full packet has a block's worth of slices.
pub data Channel { airtime: Airtime, slice_size: SliceSize }
  where time_for_bytes(airtime, slice_size) >= min_slice_time

// A packet's headers take a twentieth of an airtime, however few bytes it has.
pub fn time_for_bytes(airtime: Airtime, bytes: Size) -> Size {
  (airtime * (block_size + 19 * bytes)).ceil_div(20 * block_size)
}

// The rule for a packet's time on the link, for claims to use.
pub spec fn Channel.duration(self, count: Int) -> Int {
  (@airtime * (1024 + 19 * count * @slice_size) + 20_479) / 20_480
}

pub fn Channel.time_for(self, count: SliceCount) -> Size {
  claim result == @duration(count)

  time_for_bytes(@airtime, count * @slice_size)
}

// How long the smallest packet takes.
pub fn Channel.slice_time(self) -> Size { @time_for(1) }

pub fn Channel.full_count(self) -> SliceCount {
  claim result * @slice_size == 1024

  block_size / @slice_size
}

pub fn block_count(file_size: Size) -> Size {
  claim 1024 * (result - 1) < file_size <= 1024 * result

  file_size.ceil_div(block_size)
}

// Block n is the 1,024 bytes from offset 1,024 × n, or the rest of the file.
pub spec fn is_block_of(file: [u8], block: Size, bytes: [u8]) -> Bool {
  from = 1024 * block
  from < file.size and bytes == file[from..min(from + 1024, file.size)]
}

// Only a file's last block may be short.
pub fn size_of_block(file_size: Size, block: Size) -> Size {
  require block < block_count(file_size)

  min(block_size, file_size - block * block_size)
}

pub type Time = Size

// A probe carries nothing, and is sent only to see whether it arrives.
pub type Cargo = block(Size) | probe

// A probe's datagram is about a twentieth the size of a block's.
pub fn probe_time(airtime: Airtime) -> Size { airtime.ceil_div(20) }

// A packet is on the link from its `stamp` until just before its `end`.
pub data Packet { stamp: Time, end: Time, cargo: Cargo }

pub fn Packet.block(self) -> Size? {
  if @cargo is :block(block) { block } else { none }
}
