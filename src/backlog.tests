test "the front is the lowest blocks that weren't acknowledged" (
  block_count: u8,
  reports: List<u64>,
) {
  var backlog = Backlog(block_count), owed = List<Size>()
  for block in 0..block_count { owed.push(block) }

  for arrived in reports {
    blocks = backlog.front.filter(block => ((arrived >> (block % 64)) & 1) == 1)
    backlog.acknowledge(blocks)
    owed.retain(block => not blocks.has(block))
    expect backlog.front == owed.first_items(64)
    expect backlog.is_empty() == owed.is_empty()
  }
}

expect Backlog(0).is_empty()
