expect [1, 64, 441, 600, 4096].map(block => Layout.new(block).period)
  == [1024, 1024, 882, 600, 4096]

expect Layout.new(64).hops() == [64, 512, 8192]
expect Layout.new(441).hops() == [441, 3528]

test "the levels cover a response end to end, each in time to be played" {
  layout = Layout.new(each(List.filled_by(1100, at => at + 1) + [4096, 1 << 20]))
  size = each(0, 1, 5000, 480_000, 1 << 30)
  var covered = 0
  for level in layout.levels(size) {
    expect level.start == covered and level.partitions > 0 and level.hop <= level.bins
    if level.is_far {
      expect level.hop % layout.period == 0 and level.start == level.hop + layout.period
    } else {
      expect layout.period % level.hop == 0 and level.hop % layout.block == 0
    }

    covered += level.partitions * level.hop
  }

  expect covered >= size
}

// A cache keeps an address in the set that its low bits pick, and a set holds only a few lines. The
// far level reads a wave from each of its partitions in turn, so if they crowded into a few sets,
// its speed would depend on which pages the system had happened to give.
test "the far level's partitions are spread evenly over any cache's sets" {
  layout = Layout.new(each(List.filled_by(1100, at => at + 1) + [4096, 1 << 20]))
  level = layout.levels(max(480_000, 60 * layout.period)).last() else panic("it has levels")
  expect level.is_far

  // This is how many waves fit before the sets repeat, which is after 4 to 256 KB.
  for slots in [32, 512, 1024, 2048] {
    var crowds = Map<Int, Int>()
    for start in 0..level.spectra_size() by level.spectra_size() / level.partitions {
      crowds.increment(start / 32 % slots)
    }

    expect crowds.values().max() == level.partitions.ceil_div(slots)
  }
}
