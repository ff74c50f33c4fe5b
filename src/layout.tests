expect [1, 64, 441, 600, 4096].map(block => Layout.new(block).period)
  == [1024, 1024, 882, 600, 4096]

expect Layout.new(64).hops() == [64, 512, 8192]
expect Layout.new(441).hops() == [441, 3528]

test "the levels cover a response end to end, each in time to be played" {
  layout = Layout.new(each(List.filled_by(1100, at => at + 1) + [4096, 1 << 20]))
  size = each(0, 1, 5000, 480_000, 1 << 30)
  var covered = 0
  for level in layout.levels(size) {
    expect level.start == covered and level.partitions > 0 and level.hop <= level.bins
    if level.is_far {
      expect level.hop % layout.period == 0 and level.start == level.hop + layout.period
    } else {
      expect layout.period % level.hop == 0 and level.hop % layout.block == 0
    }

    covered += level.partitions * level.hop
  }

  expect covered >= size
}
