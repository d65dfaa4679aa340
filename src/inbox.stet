// The receiving side of one download. It notes which packets of each round arrived, and puts their
// blocks in order.
import ./antenna { Antenna }
import ./link
import ./transfer { Report }
import ./wire { Delivery }

pub type Inbox {
  file_size: Size,
  antenna: Antenna,
  pub readonly round: Size = 1,
  arrived: u64 = 0,
  next_block: Size = 0,
  early_blocks: Map<Size, List<u8>> = Map(),
}
  claim @next_block <= link.block_count(@file_size)

  // A block is held back only while one before it is missing.
  claim every block, _ in @early_blocks { @next_block < block < link.block_count(@file_size) }

pub spec fn Inbox.has(self, block: Size) -> Bool { block < @next_block or @early_blocks.has(block) }

// How many bytes `accept` has returned.
pub spec fn Inbox.position(self) -> Int { min(1024 * @next_block, @file_size) }

pub spec fn Inbox.is_for(self, file: [u8]) -> Bool {
  file.size == @file_size
    and every block, bytes in @early_blocks { link.is_block_of(file, block, bytes) }
}

pub spec fn is_from(file: [u8], delivery: Delivery) -> Bool {
  delivery.packet.cargo is not :block(block) or link.is_block_of(file, block, delivery.bytes)
}

pub fn Inbox.new(file_size: Size, take antenna: Antenna) -> Inbox { Inbox { file_size, antenna } }

pub fn Inbox.is_complete(self) -> Bool {
  claim result == (@position() == @file_size)

  @next_block == link.block_count(@file_size)
}

// Returns the bytes that now follow on from those that it returned before. A packet that's late, or
// whose block can't be part of the file, counts as lost.
pub fn Inbox.accept(edit self, take delivery: Delivery) -> List<u8> {
  claim @round == old @round
    and @file_size == old @file_size
    and @position() >= (old self).position()
  claim every file: List<u8> {
    if (old self).is_for(file) and is_from(file, old delivery) {
      @is_for(file) and result == file[(old self).position()..@position()]
    }
  }

  // A packet's bit is set just when its block is kept, and no block is ever dropped.
  claim if (old delivery).round == @round { Antenna.receives called }
  claim every index in 0..64 {
    has_bit(@arrived, index)
      == (has_bit(old @arrived, index) or (@takes(old delivery) and index == (old delivery).index))
  }

  claim every block: Size {
    @has(block)
      == ((old self).has(block)
        or (@takes(old delivery) and (old delivery).packet.cargo == :block(block)))
  }

  if delivery.round != @round or not @antenna.receives(delivery.packet) { return [] }
  if delivery.packet.block() is some(block) {
    if not @fits(block, delivery.bytes) { return [] }
    if block >= @next_block { @early_blocks[block] = delivery.bytes }
  }

  @arrived |= u64(1) << delivery.index

  var ready = List<u8>()
  spec early_blocks = @early_blocks
  while @early_blocks.swap_remove(@next_block) is some(bytes) {
    invariant every block: Size {
      (block < @next_block or @early_blocks.has(block))
        == (block < old @next_block or early_blocks.has(block))
    }

    ready.append(bytes)
    @next_block += 1
  }

  ready
}

// The delivery is of this round, got past the antenna, and has as many bytes as its block should.
spec fn Inbox.takes(self, delivery: Delivery) -> Bool {
  delivery.round == @round
    and Antenna.receives returned true
    and (delivery.packet.cargo is not :block(block)
      or 0 < delivery.bytes.size == min(1024, @file_size - 1024 * block))
}

fn Inbox.fits(self, block: Size, bytes: [u8]) -> Bool {
  block < link.block_count(@file_size) and bytes.size == link.size_of_block(@file_size, block)
}

pub fn Inbox.end_round(edit self) -> Report {
  claim result == Report { round: old @round, arrived: old @arrived }
  claim identical(self, Inbox { ..old self, round: @round, arrived: 0 })
    and @round == old @round + 1

  report = Report { round: @round, arrived: @arrived }
  @round += 1
  @arrived = 0
  report
}
