// Shares the far level's work among a period's blocks, and works out the most that a block can
// cost, before any audio is played.
//
// The worst period is one in which every level has new input. With a second room, it's also one in
// which cues have interrupted each other on the way to the longest room. More cues or more rooms
// can't add a third convolution.

import ./layout { Layout, Level }
import ./work

// All that a block's work depends on.
pub data Show { layout: Layout, levels: List<Level>, rooms: Size }

// `longest` is the number of samples in the longest room.
pub fn Show.new(layout: Layout, longest: Size, rooms: Size) -> Show {
  Show { layout, levels: layout.levels(longest), rooms }
}

// The most that a level's steps from `first` up to `end` can cost.
pub fn most_work(level: Level, first: Size, end: Size, can_overlap: Bool) -> Int {
  (voices, moves) = if can_overlap { (2, 6) } else { (1, 2) }
  column = work.column(level)
  leaf =
    (1 + voices) * work.leaf_transform(level) + moves * level.partitions * work.leaf_move(level)
  (from, to) = (level.progress(first), level.progress(end))
  (to.begun - from.begun) * column
    + (to.convolved - from.convolved) * leaf
    + (to.finished - from.finished) * voices * column
}

// How many of the far level's steps are done before each block of a period, and then at its end.
// The steps are laid end to end at their highest prices, and each goes to the block whose share it
// starts in.
pub fn Show.schedule(self) -> List<Size> {
  blocks = @layout.blocks_per_period
  far = @levels.last_where(level => level.is_far) else return List.filled(blocks + 1, 0)
  share = most_work(far, 0, far.steps(), @rooms > 1).ceil_div(blocks)
  var schedule = List<Size>(), step = 0
  for block in 0..blocks {
    while step < far.steps() and most_work(far, 0, step, @rooms > 1) < block * share { step += 1 }
    schedule.push(step)
  }

  schedule + [far.steps()]
}

// The most work that one block of a period can take, if it has the far level's steps from `first`
// up to `end`.
fn Show.block_work(self, block: Size, first: Size, end: Size) -> Int {
  can_overlap = @rooms > 1
  voices = if can_overlap { 2 } else { 1 }
  var most = @layout.block * work.sample
  if can_overlap {
    most += @layout.block * work.crossfade + if block == 0 { @rooms * work.room_gain } else { 0 }
  }

  for level in @levels {
    if level.is_far {
      most += most_work(level, first, end, can_overlap)
      if block == 0 { most += voices * work.delivery(@layout.period) }
    } else if block * @layout.block % level.hop == 0 {
      most += most_work(level, 0, level.steps(), can_overlap) + voices * work.delivery(level.hop)
    }
  }

  most
}

// The most work that any block takes.
pub fn Show.peak_work(self) -> Int {
  schedule = @schedule()
  var peak = 0
  for block in 0..@layout.blocks_per_period {
    peak = max(peak, @block_work(block, schedule[block], schedule[block + 1]))
  }

  peak
}
