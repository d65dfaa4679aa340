// The receiving side of one download. It notes which packets of each round arrived, and puts their
// blocks in order.
import ./antenna { Antenna }
import ./link
import ./transfer { Report }
import ./wire { Delivery }

pub type Inbox {
  file_size: Size,
  antenna: Antenna,
  pub readonly round: Size = 1,
  arrived: u64 = 0,
  next_block: Size = 0,
  early_blocks: Map<Size, List<u8>> = Map(),
}

pub fn Inbox.new(file_size: Size, take antenna: Antenna) -> Inbox { Inbox { file_size, antenna } }

pub fn Inbox.is_complete(self) -> Bool { @next_block == link.block_count(@file_size) }

// Returns the bytes that now follow on from those that it returned before. A packet that's late, or
// whose block can't be part of the file, counts as lost.
pub fn Inbox.accept(edit self, take delivery: Delivery) -> List<u8> {
  if delivery.round != @round or not @antenna.receives(delivery.packet) { return [] }
  if delivery.packet.block() is some(block) {
    if not @fits(block, delivery.bytes) { return [] }
    if block >= @next_block { @early_blocks[block] = delivery.bytes }
  }

  @arrived |= u64(1) << delivery.index

  var ready = List<u8>()
  while @early_blocks.swap_remove(@next_block) is some(bytes) {
    ready.append(bytes)
    @next_block += 1
  }

  ready
}

fn Inbox.fits(self, block: Size, bytes: [u8]) -> Bool {
  block < link.block_count(@file_size) and bytes.size == link.size_of_block(@file_size, block)
}

pub fn Inbox.end_round(edit self) -> Report {
  report = Report { round: @round, arrived: @arrived }
  @round += 1
  @arrived = 0
  report
}
