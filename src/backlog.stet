// The blocks of a download that haven't been acknowledged. Nothing here knows what was sent or
// predicted, so only an acknowledgment can take a block off the backlog.
import ./link { max_round_size }

// `front` has the lowest blocks that are owed, in order, and every block from `rest` on is owed
// too. So a backlog is small, however large its file is.
pub type Backlog { pub readonly front: List<Size>, rest: Size, block_count: Size }
  claim @rest <= @block_count
  claim every block in @front { block < @rest }
  claim is_rising(@front)
  claim if @front.size < max_round_size { @rest == @block_count }

spec fn is_rising(blocks: [Size]) -> Bool {
  every later in 0..blocks.size {
    every earlier in 0..later { blocks[earlier] < blocks[later] }
  }
}

pub spec fn Backlog.owes(self, block: Size) -> Bool {
  @front.has(block) or @rest <= block < @block_count
}

pub spec fn Backlog.owes_first(self, block: Size) -> Bool {
  @owes(block) and every other: Size {
    if @owes(other) { block <= other }
  }
}

// `blocks` are the lowest that are owed, in order and each just once.
pub spec fn Backlog.begins_with(self, blocks: [Size]) -> Bool {
  is_rising(blocks) and every block in blocks {
    @owes(block) and every lower: Size {
      if lower < block and @owes(lower) { blocks.has(lower) }
    }
  }
}

pub spec fn Backlog.owes_only(self, blocks: [Size]) -> Bool {
  every block: Size {
    if @owes(block) { blocks.has(block) }
  }
}

pub proof fn front_is_lowest(backlog: Backlog, blocks: [Size]) {
  require blocks.is_prefix_of(backlog.front)
  claim backlog.begins_with(blocks)
  claim if blocks.size == backlog.front.size < max_round_size { backlog.owes_only(blocks) }
}

pub fn Backlog.new(block_count: Size) -> Backlog {
  claim every block: Size { result.owes(block) == (block < block_count) }

  topped_up([], 0, block_count)
}

pub fn Backlog.is_empty(self) -> Bool {
  claim if result {
    every block: Size { not @owes(block) }
  } else {
    @owes_first(@front[0])
  }

  @front.is_empty()
}

// Only the front's blocks are ever sent, so only they can be acknowledged.
pub fn Backlog.acknowledge(edit self, blocks: [Size]) {
  claim every block: Size {
    @owes(block) == ((old self).owes(block) and not ((old @front).has(block) and blocks.has(block)))
  }

  self = topped_up(@front.filter(block => not blocks.has(block)), @rest, @block_count)
}

// Moves blocks to the front until it could fill a round.
fn topped_up(take front: List<Size>, rest: Size, block_count: Size) -> Backlog {
  proved require is_rising(front) and rest <= block_count and every block in front { block < rest }
  claim every block: Size {
    result.owes(block) == ((old front).has(block) or rest <= block < block_count)
  }

  var next = rest
  while front.size < max_round_size and next < block_count {
    front.push(next)
    next += 1
  }

  Backlog { front, rest: next, block_count }
}
