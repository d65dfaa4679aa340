// The blocks of a download that haven't been acknowledged. Nothing here knows what was sent or
// predicted, so only an acknowledgment can take a block off the backlog.
import ./link { max_round_size }

// `front` has the lowest blocks that are owed, in order, and every block from `rest` on is owed
// too. So a backlog is small, however large its file is.
pub type Backlog { pub readonly front: List<Size>, rest: Size, block_count: Size }
  claim @rest <= @block_count
  claim every block in @front { block < @rest }
  claim @front.is_sorted()
  claim if @front.is_empty() { @rest == @block_count }

pub spec fn Backlog.owes(self, block: Size) -> Bool {
  @front.has(block) or @rest <= block < @block_count
}

pub spec fn Backlog.owes_first(self, block: Size) -> Bool {
  @owes(block) and every other: Size {
    if @owes(other) { block <= other }
  }
}

pub fn Backlog.new(block_count: Size) -> Backlog {
  claim every block: Size { result.owes(block) == (block < block_count) }

  topped_up([], 0, block_count)
}

pub fn Backlog.is_empty(self) -> Bool {
  claim if result {
    every block: Size { not @owes(block) }
  } else {
    @owes_first(@front[0])
  }

  @front.is_empty()
}

// Only the front's blocks are ever sent, so only they can be acknowledged.
pub fn Backlog.acknowledge(edit self, blocks: [Size]) {
  claim every block: Size {
    @owes(block) == ((old self).owes(block) and not ((old @front).has(block) and blocks.has(block)))
  }

  self = topped_up(@front.filter(block => not blocks.has(block)), @rest, @block_count)
}

// Moves blocks to the front until it could fill a round.
fn topped_up(take front: List<Size>, rest: Size, block_count: Size) -> Backlog {
  proved require front.is_sorted() and rest <= block_count and every block in front { block < rest }
  claim every block: Size {
    result.owes(block) == ((old front).has(block) or rest <= block < block_count)
  }

  var next = rest
  while front.size < max_round_size and next < block_count {
    front.push(next)
    next += 1
  }

  Backlog { front, rest: next, block_count }
}
