// Spreads the far level's work over a period's blocks, and works out the most that a block can
// cost, before any audio is played.
//
// The worst period is one in which every level has new input. With a second room, it's also one in
// which cues have interrupted each other on the way to the longest room. More cues or more rooms
// can't add a third convolution to a lane. With places, each of them is also held by a ring-out,
// and its lane is having that same period.

import ./layout { Layout, Level, ResponseSize }
import ./work

pub type PlaceCount = Int where 0 <= it <= 4

// All that a block's work depends on.
pub type Show {
  pub readonly layout: Layout,
  pub readonly rooms: Size,
  // How many places can be held.
  pub readonly places: PlaceCount,
  // How many samples the longest room has.
  pub readonly longest: ResponseSize,
  pub readonly near: List<Level>,
  pub readonly far: Level?,
  // How many of the far level's steps are done before each block of a period, and then at its end.
  pub readonly schedule: List<Size>,
}
  where schedule.size == layout.blocks_per_period + 1
    and schedule.is_sorted()
    and near.all(level => layout.period % level.hop == 0)
    and (far is not some(level) or level.hop >= layout.period)
  // The levels cover the longest room, and a period's blocks do all of the far level's steps.
  claim @layout.covers(@near, if @far is some(level) { level.start } else { @longest })
  claim if @far is some(level) {
    @layout.is_in_time(level, @near.size)
      and @near[@near.size - 1].end() == level.start
      and level.end() >= @longest
  }
  claim (every level in @near { not level.is_far }) and if @far is some(level) { level.is_far }
  claim @schedule[0] == 0
  claim if @far is some(level) { @schedule[@layout.blocks_per_period] == level.steps() }

pub spec fn Show.levels(self) -> [Level] {
  if @far is some(level) { @near + [level] } else { @near }
}

pub fn Show.new(layout: Layout, longest: ResponseSize, rooms: Size, places: PlaceCount) -> Show {
  claim result.layout == layout and result.rooms == rooms and result.longest == longest
  claim result.places == if rooms <= 1 { 0 } else { places }
  claim result.levels() == layout.levels(longest)

  var near = layout.levels(longest), far: Level? = none
  if near.last() is some(last) and last.is_far { far = near.pop() }

  steps = far.map(level => level.steps()) else 0
  all_last: List<Size> = List.filled(layout.blocks_per_period, 0) + [steps]

  // A performer can't leave their only room, so no ring-out would need a place.
  usable = if rooms > 1 { places } else { 0 }
  show = Show { layout, rooms, places: usable, longest, near, far, schedule: all_last }
  level = far else return show
  Show { ..show, schedule: show.best_schedule(level) }
}

// The schedule whose hardest block is the easiest that it can be. With any other, a longer room
// might happen to divide up better, and a show's budget would then turn down one of its own rooms.
fn Show.best_schedule(self, level: Level) -> List<Size> {
  claim result.size == @layout.blocks_per_period + 1 and result.is_sorted()
  claim result[0] == 0 and result[@layout.blocks_per_period] == level.steps()

  blocks = @layout.blocks_per_period
  others = List.filled_by(blocks, block => @other_work(block))
  var too_low = 0, enough = others[0] + work.most_for_steps(level, 0, level.steps(), @rooms > 1)
  while too_low + 1 < enough {
    limit = too_low + (enough - too_low) / 2
    if schedule_within(level, others, limit, @rooms > 1)[blocks] == level.steps() {
      enough = limit
    } else {
      too_low = limit
    }
  }

  schedule_within(level, others[..blocks - 1], enough, @rooms > 1) + [level.steps()]
}

// Each block in turn takes all the steps that fit within `limit`, beside its other work. Returns
// how many are done before each block, and then after the last.
fn schedule_within(level: Level, others: [Int], limit: Int, can_overlap: Bool) -> List<Size> {
  claim result.size == others.size + 1 and result.is_sorted() and result[0] == 0
  claim every done in result { done <= level.steps() }

  var schedule: List<Size> = [0], step = 0
  for block, other in others {
    invariant step <= level.steps() and every done in schedule { done <= step }

    while step < level.steps()
        and other + work.most_for_steps(level, schedule[block], step + 1, can_overlap) <= limit {
      step += 1
    }

    schedule.push(step)
  }

  schedule
}

// The most work that any block takes.
pub fn Show.peak_work(self) -> Int {
  claim @needs(result)

  var peak = @block_work(0)
  for block in 1..@layout.blocks_per_period { peak = max(peak, @block_work(block)) }
  peak
}

fn Show.block_work(self, block: Size) -> Int {
  require block < @layout.blocks_per_period

  claim result == @most_work(block)

  var lane = @other_work(block)
  if @far is some(level) {
    lane += work.most_for_steps(level, @schedule[block], @schedule[block + 1], @rooms > 1)
  }

  lane + @places * (lane + @layout.block * work.share)
}

// The most that a lane's block takes apart from the far level's steps.
fn Show.other_work(self, block: Size) -> Int {
  require block < @layout.blocks_per_period

  claim result == @lane_work(block) - @far_work(block)

  can_overlap = @rooms > 1
  voices = if can_overlap { 2 } else { 1 }
  var most = 0
  for index, level in @near {
    invariant most == @near_work(block, index)

    if block * @layout.block % level.hop != 0 { continue }
    most += work.most_for_steps(level, 0, level.steps(), can_overlap)
      + voices * work.delivery(level.hop)
  }

  if @far is not none and block == 0 { most += voices * work.delivery(@layout.period) }
  if can_overlap {
    most += @layout.block * work.crossfade + if block == 0 { @rooms * work.room_gain } else { 0 }
  }

  most + @layout.block * work.sample
}

// The rest of this file is for the claims. It limits each step of a block separately.

pub spec fn Show.is_within(self, budget: Int) -> Bool {
  every block in 0..@layout.blocks_per_period { @most_work(block) <= budget }
}

// Whether this is the least budget that's enough.
pub spec fn Show.needs(self, budget: Int) -> Bool {
  @is_within(budget) and any block in 0..@layout.blocks_per_period { @most_work(block) == budget }
}

pub spec fn Show.most_work(self, block: Int) -> Int {
  claim result >= @lane_work(block)

  @work_with(@places, block)
}

// The most that a block takes while this many places are held.
pub spec fn Show.work_with(self, held: Int, block: Int) -> Int {
  (1 + held) * @lane_work(block) + held * @layout.block * work.share
}

pub proof fn places_add_work(show: Show, block: Int, held: Int) {
  require 0 <= held <= show.places

  claim show.work_with(held, block) <= show.most_work(block)
}

pub spec fn Show.lane_work(self, block: Int) -> Int {
  claim result >= 0

  (if block == 0 { @start_work() } else { 0 })
    + @near_work(block, @near.size)
    + @mix_work()
    + @far_work(block)
}

pub spec fn Show.start_work(self) -> Int {
  claim result >= 0

  delivery = if @far is none { 0 } else { work.delivery(@layout.period) }
  if @rooms <= 1 { delivery } else { 2 * delivery + @rooms * work.room_gain }
}

// The work of the first `count` near levels.
pub spec fn Show.near_work(self, block: Int, count: Int) -> Int {
  claim result >= 0

  if not 0 < count <= @near.size { return 0 }
  @near_work(block, count - 1) + @hop_work(block, @near[count - 1])
}

pub proof fn near_work_grows(show: Show, block: Int, fewer: Int, more: Int) {
  require 0 <= fewer <= more <= show.near.size

  claim show.near_work(block, fewer) <= show.near_work(block, more)

  if fewer < more { near_work_grows(show, block, fewer, more - 1) }
}

pub spec fn Show.hop_work(self, block: Int, level: Level) -> Int {
  claim result >= 0

  if block * @layout.block % level.hop != 0 { return 0 }
  delivery = (if @rooms <= 1 { 1 } else { 2 }) * work.delivery(level.hop)
  work.steps_limit(level, 0, level.steps(), @rooms > 1) + delivery
}

pub spec fn Show.mix_work(self) -> Int {
  claim result >= 0

  @layout.block * if @rooms <= 1 { work.sample } else { work.sample + work.crossfade }
}

pub spec fn Show.far_work(self, block: Int) -> Int {
  claim result >= 0

  level = @far else return 0
  if not 0 <= block < @layout.blocks_per_period { return 0 }
  work.steps_limit(level, @schedule[block], @schedule[block + 1], @rooms > 1)
}
