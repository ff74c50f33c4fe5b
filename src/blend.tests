test stored_for {
  5, [5, 5]                => 0
  5, [5, 5, 5]             => 5
  5, [5, 5, 5, 5]          => 5
  5, [5, 4, 4, 4, 0]       => 4
  9, [9, 1, 1, 1, 1, 1]    => 0
  9, [9, 1, 1, 1, 1, 1, 1] => 1
}

// These are the far level's partitions in a ten-second room and 110 of 0.3 seconds.
test "a crowd of short rooms is stored, and not multiplied one by one" {
  expect stored_for(58, [58] + List.filled(110, 1)) == 1
}

test "a blend is never more work than one that's all stored" (counts: [u8]) {
  longest = Int(counts.max() else 0)
  stored = stored_for(longest, counts.map(count => Int(count)))
  strands = counts.filter(count => count > stored)
  expect 3 * stored + strands.sum(count => Int(count) - stored) + 2 * strands.size <= 3 * longest
}
