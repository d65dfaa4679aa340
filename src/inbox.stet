// The receiving side of one download. It notes which packets of each round arrived, and puts their
// slices in order.
import ./antenna { Antenna }
import ./link { Run, SliceSize }
import ./transfer { Report }
import ./wire { Delivery }

pub type Inbox {
  file_size: Size,
  slice_size: SliceSize,
  antenna: Antenna,
  pub readonly round: Size = 1,
  arrived: u64 = 0,
  next_slice: Size = 0,
  early_slices: Map<Size, List<u8>> = Map(),
}
  claim @next_slice <= link.slice_count(@file_size, @slice_size)

  // A slice is held back only while one before it is missing.
  claim every slice, _ in @early_slices {
    @next_slice < slice < link.slice_count(@file_size, @slice_size)
  }

pub spec fn Inbox.has(self, slice: Size) -> Bool { slice < @next_slice or @early_slices.has(slice) }

// How many bytes `accept` has returned.
pub spec fn Inbox.position(self) -> Int { min(@slice_size * @next_slice, @file_size) }

pub spec fn Inbox.is_for(self, file: [u8], slice_size: SliceSize) -> Bool {
  file.size == @file_size
    and slice_size == @slice_size
    and every slice, bytes in @early_slices { link.is_slice_of(file, slice_size, slice, bytes) }
}

pub spec fn is_from(file: [u8], slice_size: SliceSize, delivery: Delivery) -> Bool {
  delivery.packet.cargo is not :slices(run) or link.is_run_of(file, slice_size, run, delivery.bytes)
}

pub fn Inbox.new(file_size: Size, slice_size: SliceSize, take antenna: Antenna) -> Inbox {
  Inbox { file_size, slice_size, antenna }
}

pub fn Inbox.is_complete(self) -> Bool {
  claim result == (@position() == @file_size)

  @next_slice == link.slice_count(@file_size, @slice_size)
}

// Returns the bytes that now follow on from those that it returned before. A packet that the
// antenna misses, or whose slices can't be part of the file, counts as lost.
pub fn Inbox.accept(edit self, take delivery: Delivery) -> List<u8> {
  proved require delivery.round == @round
  claim @round == old @round
    and @file_size == old @file_size
    and @slice_size == old @slice_size
    and @position() >= (old self).position()
  claim every file: List<u8> {
    if (old self).is_for(file, @slice_size) and is_from(file, @slice_size, old delivery) {
      @is_for(file, @slice_size) and result == file[(old self).position()..@position()]
    }
  }

  // A packet's bit is set just when its slices are kept, and no slice is ever dropped.
  claim Antenna.receives called
  claim every index in 0..64 {
    has_bit(@arrived, index)
      == (has_bit(old @arrived, index) or (@takes(old delivery) and index == (old delivery).index))
  }

  claim every slice: Size {
    @has(slice)
      == ((old self).has(slice) or (@takes(old delivery) and (old delivery).packet.has(slice)))
  }

  if not @antenna.receives(delivery.packet) { return [] }
  if delivery.packet.run() is some(run) {
    if not @fits(run, delivery.bytes) { return [] }
    for i in 0..run.count {
      invariant every slice: Size {
        (slice < @next_slice or @early_slices.has(slice))
          == ((old self).has(slice) or run.first <= slice < run.first + i)
      }

      if run.first + i < @next_slice { continue }
      @early_slices[run.first + i] = delivery.bytes[i * @slice_size..].first_items(@slice_size)
    }
  }

  @arrived |= u64(1) << delivery.index

  var ready = List<u8>()
  spec early_slices = @early_slices
  while @early_slices.swap_remove(@next_slice) is some(bytes) {
    invariant every slice: Size {
      (slice < @next_slice or @early_slices.has(slice))
        == (slice < old @next_slice or early_slices.has(slice))
    }

    ready.append(bytes)
    @next_slice += 1
  }

  ready
}

// The delivery got past the antenna, and has as many bytes as its slices should.
spec fn Inbox.takes(self, delivery: Delivery) -> Bool {
  Antenna.receives returned true
    and (delivery.packet.cargo is not :slices(run)
      or @slice_size * (run.count - 1)
        < delivery.bytes.size
        == min(@slice_size * run.count, @file_size - @slice_size * run.first))
}

fn Inbox.fits(self, run: Run, bytes: [u8]) -> Bool {
  run.first + run.count <= link.slice_count(@file_size, @slice_size)
    and bytes.size == link.size_of_run(@file_size, @slice_size, run)
}

pub fn Inbox.end_round(edit self) -> Report {
  claim result == Report { round: old @round, arrived: old @arrived }
  claim identical(self, Inbox { ..old self, round: @round, arrived: 0 })
    and @round == old @round + 1

  report = Report { round: @round, arrived: @arrived }
  @round += 1
  @arrived = 0
  report
}
