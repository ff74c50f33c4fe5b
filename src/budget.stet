// Shares the far levels' work among a period's blocks, and works out the most that a block can
// cost, before any audio is played.
//
// The worst period is one in which every level has new input. With a second room, it's also one in
// which cues have interrupted each other on the way to the longest room. More cues or more rooms
// can't add a third convolution.

import ./convolver { Stage }
import ./fft
import ./layout { Layout, Level }
import ./work

// Says to do one level's steps from `first` up to `end`.
pub data Task { level: Size, stage: Stage, first: Size, end: Size }

// All that a block's work depends on.
pub data Show { layout: Layout, levels: List<Level>, rooms: Size }

// `longest` is the number of samples in the longest room.
pub fn Show.new(layout: Layout, longest: Size, rooms: Size) -> Show {
  Show { layout, levels: layout.levels(longest), rooms }
}

fn Show.voices(self) -> Int {
  if @rooms > 1 { 2 } else { 1 }
}

// The most that one step of a stage can cost.
fn Show.step_work(self, level: Level, stage: Stage) -> Int {
  column = work.column(fft.radix_for(level.bins))
  moves = level.partitions * if @rooms > 1 { 5 } else { 2 }
  match stage {
    :begin => column
    :convolve => (1 + @voices()) * work.leaf_transform(level) + moves * work.leaf_move(level)
    :finish => @voices() * column
  }
}

// The most that a level's hop can cost.
fn Show.hop_work(self, level: Level) -> Int {
  Stage.all.sum(stage => stage.steps(level) * @step_work(level, stage))
}

// The tasks for each block of a period. The steps are laid end to end at their highest prices, and
// each goes to the block whose share it starts in.
pub fn Show.schedule(self) -> List<List<Task>> {
  total = @levels.sum(level => if level.is_far { @hop_work(level) } else { 0 })
  share = total.ceil_div(@layout.blocks_per_period)
  var schedule = List.filled(@layout.blocks_per_period, List<Task>()), done = 0
  for index, level in @levels {
    if not level.is_far { continue }
    for stage in Stage.all {
      price = @step_work(level, stage)
      var first = 0
      while first < stage.steps(level) {
        block = min(done / share, schedule.size - 1)
        fitting = if price == 0 {
          stage.steps(level)
        } else {
          (share - done % share).ceil_div(price)
        }

        end = min(first + fitting, stage.steps(level))
        schedule[block].push(Task { level: index, stage, first, end })
        done += (end - first) * price
        first = end
      }
    }
  }

  schedule
}

// The most work that one block of a period can take.
fn Show.block_work(self, block: Size, tasks: [Task]) -> Int {
  var most = @layout.block * work.sample
  if @rooms > 1 {
    most += @layout.block * work.crossfade + if block == 0 { @rooms * work.room_gain } else { 0 }
  }

  for level in @levels {
    if level.is_far {
      if block == 0 { most += @voices() * work.delivery(@layout.period) }
    } else if block * @layout.block % level.hop == 0 {
      most += @hop_work(level) + @voices() * work.delivery(level.hop)
    }
  }

  most + tasks.sum(task => (task.end - task.first) * @step_work(@levels[task.level], task.stage))
}

// The most work that any block takes.
pub fn Show.peak_work(self) -> Int {
  var peak = 0
  for block, tasks in @schedule() { peak = max(peak, @block_work(block, tasks)) }
  peak
}
