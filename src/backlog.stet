// The slices of a download that haven't been acknowledged. Nothing here knows what was sent or
// predicted, so only an acknowledgment can take a slice off the backlog.
import ./link { max_round_size, max_run }

// This is more slices than any round can carry.
const front_size = max_round_size * max_run + 1

// `front` has the lowest slices that are owed, in order, and every slice from `rest` on is owed
// too. So a backlog is small, however large its file is.
pub type Backlog { pub readonly front: List<Size>, rest: Size, slice_count: Size }
  claim @rest <= @slice_count
  claim every slice in @front { slice < @rest }
  claim is_rising(@front)
  claim if @front.size < front_size { @rest == @slice_count }

pub spec fn is_rising(slices: [Int]) -> Bool {
  every later in 0..slices.size {
    every earlier in 0..later { slices[earlier] < slices[later] }
  }
}

pub spec fn Backlog.owes(self, slice: Int) -> Bool {
  (any first in @front { first == slice }) or @rest <= slice < @slice_count
}

pub spec fn Backlog.owes_first(self, slice: Size) -> Bool {
  @owes(slice) and every other: Size {
    if @owes(other) { slice <= other }
  }
}

// `slices` are the lowest that are owed, in order and each just once.
pub spec fn Backlog.begins_with(self, slices: [Int]) -> Bool {
  is_rising(slices) and every slice in slices {
    @owes(slice) and every lower: Size {
      if lower < slice and @owes(lower) { slices.has(lower) }
    }
  }
}

pub spec fn Backlog.owes_only(self, slices: [Int]) -> Bool {
  every slice: Size {
    if @owes(slice) { slices.has(slice) }
  }
}

pub proof fn front_is_lowest(backlog: Backlog, slices: [Int]) {
  require slices.is_prefix_of(backlog.front)
  claim backlog.begins_with(slices)
  require slices.size < front_size
  claim if slices.size == backlog.front.size { backlog.owes_only(slices) }
  claim every slice in slices {
    if backlog.owes(slice + 1) {
      any next in backlog.front { next == slice + 1 }
    }
  }
}

pub fn Backlog.new(slice_count: Size) -> Backlog {
  claim every slice: Size { result.owes(slice) == (slice < slice_count) }

  topped_up([], 0, slice_count)
}

pub fn Backlog.is_empty(self) -> Bool {
  claim if result {
    every slice: Size { not @owes(slice) }
  } else {
    @owes_first(@front[0])
  }

  @front.is_empty()
}

// Only the front's slices are ever sent, so only they can be acknowledged.
pub fn Backlog.acknowledge(edit self, slices: [Size]) {
  claim every slice: Size {
    @owes(slice) == ((old self).owes(slice) and not ((old @front).has(slice) and slices.has(slice)))
  }

  self = topped_up(@front.filter(slice => not slices.has(slice)), @rest, @slice_count)
}

// Moves slices to the front until it could fill a round.
fn topped_up(take front: List<Size>, rest: Size, slice_count: Size) -> Backlog {
  proved require is_rising(front) and rest <= slice_count and every slice in front { slice < rest }
  claim every slice: Size {
    result.owes(slice) == ((old front).has(slice) or rest <= slice < slice_count)
  }

  var next = rest
  while front.size < front_size and next < slice_count {
    front.push(next)
    next += 1
  }

  Backlog { front, rest: next, slice_count }
}
