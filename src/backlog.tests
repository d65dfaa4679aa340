type SliceTotal = Int where 0 <= it <= 1500

test "the front is the lowest slices that weren't acknowledged" (
  slice_count: SliceTotal,
  reports: List<u64>,
) {
  var backlog = Backlog(slice_count), owed = List<Size>()
  for slice in 0..slice_count { owed.push(slice) }

  for arrived in reports {
    slices = backlog.front.filter(slice => ((arrived >> (slice % 64)) & 1) == 1)
    backlog.acknowledge(slices)
    owed.retain(slice => not slices.has(slice))
    expect backlog.front == owed.first_items(513)
    expect backlog.is_empty() == owed.is_empty()
  }
}

expect Backlog(0).is_empty()
