test "a period's blocks do each of the far level's steps once, in order" (
  block: u16,
  longest: u32,
) {
  show = Show.new(Layout.new(1 + block % 1100), longest % 1_000_000, each(1, 2), 0)
  schedule = show.schedule
  expect schedule.size == show.layout.blocks_per_period + 1 and schedule.is_sorted()
  expect schedule[0] == 0
  expect schedule.last() == (show.far.map(level => level.steps()) else 0)
}

// Rooms are judged as they're loaded, so a show's budget has to be enough for each part of it.
test "a shorter room, or one room fewer, never needs a larger budget" {
  set_time_limit(120s)
  layout = Layout.new(each(1, 3, 8, 16, 33, 48, 64, 100, 128, 256, 441, 1024))
  places = each(0, 4)
  var longest = 0, shorter: List<Int> = [0, 0, 0]
  while longest < 1_000_000 {
    needed = [1, 2, 3].map(rooms => Show.new(layout, longest, rooms, places).peak_work())
    expect needed.is_sorted()
    for at in 0..3 { expect shorter[at] <= needed[at] }
    shorter = needed
    longest += min(1 + longest / 4, 8 * layout.period)
  }
}

// Counted work may change between versions, but never by accident.
test "one or twelve ten-second rooms need these budgets" {
  (block, alone, among_twelve) = each(
    (1, 11_060, 29_571),
    (9, 9188, 26_935),
    (16, 11_156, 32_588),
    (32, 18_456, 53_980),
    (33, 18_826, 55_087),
    (64, 33_056, 96_764),
    (128, 62_624, 183_076),
    (256, 125_056, 354_956),
    (441, 271_740, 799_847),
    (513, 917_506, 2_720_399),
    (1024, 469_504, 1_374_604),
    (4096, 560_896, 1_539_340),
  )
  needed = [1, 12].map(rooms => Show.new(Layout.new(block), 480_000, rooms, 0).peak_work())
  expect needed == [alone, among_twelve]
}

test "each place adds the budget again and a unit for each sample, unless there's only one room" (
  block: u16,
  longest: u32,
  places: PlaceCount,
) {
  (layout, size) = (Layout.new(1 + block % 1100), longest % 1_000_000)
  without = Show.new(layout, size, 2, 0).peak_work()
  expect Show.new(layout, size, 2, places).peak_work()
    == without + places * (without + layout.block)
  expect Show.new(layout, size, 1, places).peak_work() == Show.new(layout, size, 1, 0).peak_work()
}
