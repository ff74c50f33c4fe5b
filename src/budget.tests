test "a period's blocks do each of the far level's steps once, in order" (
  block: u16,
  longest: u32,
) {
  show = Show.new(Layout.new(1 + block % 1100), longest % 1_000_000, each(1, 2), 0)
  schedule = show.schedule
  expect schedule.size == show.layout.blocks_per_period + 1 and schedule.is_sorted()
  expect schedule[0] == 0
  expect schedule.last() == (show.far.map(level => level.steps()) else 0)
}

// Rooms are judged as they're loaded, so a show's budget has to be enough for each part of it.
test "a shorter room, or one room fewer, never needs a larger budget" {
  set_time_limit(120s)
  layout = Layout.new(each(1, 3, 8, 16, 33, 48, 64, 100, 128, 256, 441, 1024))
  places = each(0, 4)
  var longest = 0, shorter: List<Int> = [0, 0, 0]
  while longest < 1_000_000 {
    needed = [1, 2, 3].map(rooms => Show.new(layout, longest, rooms, places).peak_work())
    expect needed.is_sorted()
    for at in 0..3 { expect shorter[at] <= needed[at] }
    shorter = needed
    longest += min(1 + longest / 4, 8 * layout.period)
  }
}

// The budget that a show needed when its whole tail was in partitions of one period.
fn first_version_work(layout: Layout, longest: Size, rooms: Size) -> Int {
  head = min(longest, 2 * layout.period)
  share = (longest - head).ceil_div(layout.period).ceil_div(layout.blocks_per_period)
  var total = 2 * layout.block + if rooms > 1 { 16 * layout.block + rooms } else { 0 }
  for (hop, partitions) in [(layout.block, head.ceil_div(layout.block)), (layout.period, share)] {
    if partitions == 0 { continue }
    bins = 1 << max(1, (hop - 1).bit_width())
    (transform, pass) = ((bins + 16) * (bins.bit_width() + 2), partitions * (bins + 16))
    total += if rooms > 1 { 3 * transform + 3 * pass } else { 2 * transform + pass }
  }

  total
}

test "a budget that a mixer chose for the first version is still enough" {
  set_time_limit(120s)
  layout = Layout.new(each(1, 2, 3, 9, 16, 32, 33, 48, 64, 65, 128, 256, 257, 441, 513, 1024, 4096))
  for rooms in [1, 12] {
    var longest = 2 * layout.period + 1
    while longest < 2_400_000 {
      expect Show.new(layout, longest, rooms, 0).peak_work()
        <= first_version_work(layout, longest, rooms)
      longest += 1 + longest / 3
    }
  }
}

test "each place adds the budget again and a unit for each sample, unless there's only one room" (
  block: u16,
  longest: u32,
  places: PlaceCount,
) {
  (layout, size) = (Layout.new(1 + block % 1100), longest % 1_000_000)
  without = Show.new(layout, size, 2, 0).peak_work()
  expect Show.new(layout, size, 2, places).peak_work()
    == without + places * (without + layout.block)
  expect Show.new(layout, size, 1, places).peak_work() == Show.new(layout, size, 1, 0).peak_work()
}
