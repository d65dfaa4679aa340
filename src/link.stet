// The simulated link, as both ends see it. Times are microseconds on a simulated clock, which
// starts at 0 for each download.

// How long one block occupies the link. The receiver says this in its request.
pub type Airtime = Int where 32 <= it <= 1_000_000

// Packets are sent in rounds, and a report has one bit of a u64 for each packet of a round.
pub const max_round_size = 64

pub const block_size = 1024

pub type SliceSize = Int where it is 128 | 256 | 512 | 1024

// How many slices a packet carries.
pub const max_run = 8
pub type SliceCount = Int where 1 <= it <= max_run

pub const min_slice_time = 32

// How one download uses the link. A full packet has a block's worth of slices.
pub data Channel { airtime: Airtime, slice_size: SliceSize }
  where time_for_bytes(airtime, slice_size) >= min_slice_time

// A packet's headers take a twentieth of an airtime, however few bytes it has.
pub fn time_for_bytes(airtime: Airtime, bytes: Size) -> Size {
  (airtime * (block_size + 19 * bytes)).ceil_div(20 * block_size)
}

// The rule for a packet's time on the link, for claims to use.
pub spec fn Channel.duration(self, count: Int) -> Int {
  (@airtime * (1024 + 19 * count * @slice_size) + 20_479) / 20_480
}

pub fn Channel.time_for(self, count: SliceCount) -> Size {
  claim result == @duration(count)

  time_for_bytes(@airtime, count * @slice_size)
}

// How long the smallest packet takes.
pub fn Channel.slice_time(self) -> Size { @time_for(1) }

pub fn Channel.full_count(self) -> SliceCount {
  claim result * @slice_size == 1024

  block_size / @slice_size
}

pub fn slice_count(file_size: Size, slice_size: SliceSize) -> Size {
  claim slice_size * (result - 1) < file_size <= slice_size * result

  file_size.ceil_div(slice_size)
}

// Slice n is the `slice_size` bytes from offset `slice_size` × n, or the rest of the file.
pub spec fn is_slice_of(file: [u8], slice_size: SliceSize, slice: Size, bytes: [u8]) -> Bool {
  from = slice_size * slice
  from < file.size and bytes == file[from..min(from + slice_size, file.size)]
}

// The consecutive slices that one packet carries.
pub data Run { first: Size, count: SliceCount }

pub spec fn Run.has(self, slice: Int) -> Bool { @first <= slice < @first + @count }

// Each of the run's slices is in the file, and `bytes` are all of theirs.
pub spec fn is_run_of(file: [u8], slice_size: SliceSize, run: Run, bytes: [u8]) -> Bool {
  (from, to) = (slice_size * run.first, slice_size * (run.first + run.count))
  to - slice_size < file.size and bytes == file[from..min(to, file.size)]
}

// Only a file's last slice may be short.
pub fn size_of_run(file_size: Size, slice_size: SliceSize, run: Run) -> Size {
  require run.first + run.count <= slice_count(file_size, slice_size)

  min(run.count * slice_size, file_size - run.first * slice_size)
}

pub type Time = Size

// A probe carries nothing, and is sent only to see whether it arrives.
pub type Cargo = slices(Run) | probe

pub fn probe_time(airtime: Airtime) -> Size { time_for_bytes(airtime, 0) }

// A packet is on the link from its `stamp` until just before its `end`.
pub data Packet { stamp: Time, end: Time, cargo: Cargo }

pub fn Packet.run(self) -> Run? {
  if @cargo is :slices(run) { run } else { none }
}

pub spec fn Packet.has(self, slice: Int) -> Bool { @cargo is :slices(run) and run.has(slice) }
