test stored_for {
  5, [5, 5, 5]             => 0
  5, [5, 5, 5, 5]          => 5
  5, [5, 4, 4, 4, 0]       => 2
  9, [9, 1, 1, 1, 1, 1, 1] => 0
}

test "a blend is never more work than one that's all stored" (counts: [u8]) {
  longest = Int(counts.max() else 0)
  stored = stored_for(longest, counts.map(count => Int(count)))
  expect 3 * stored + counts.sum(count => max(Int(count) - stored, 0)) <= 3 * longest
}
