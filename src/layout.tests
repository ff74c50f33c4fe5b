expect [1, 64, 441, 600, 4096].map(block => Layout.new(block).period)
  == [1024, 1024, 882, 600, 4096]

test "a period's shares cover each partition once" (block: Hop, partitions: u16) {
  layout = Layout.new(block)
  var done = 0
  for index in 0..layout.blocks_per_period {
    (first, end) = layout.share(partitions, index)
    expect first == done and first <= end
    done = end
  }

  expect done == partitions
}
