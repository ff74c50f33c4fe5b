// Works out the most that a block can cost, before any audio is played.
//
// The worst block is the first of a period, since it has the tail's transforms and a full share of
// its partitions. With a second room, it's one in which cues have just interrupted each other on
// the way to the longest room. Each partition is then folded once and multiplied twice. More cues
// or more rooms can't add a third convolution.

import ./convolver { Hop, bins_for }
import ./layout { Layout }
import ./work

// All that a block's work depends on. `longest` is the number of samples in the longest room.
pub data Show { layout: Layout, longest: Size, rooms: Size }

// The most work that any block takes.
pub fn peak_work(layout: Layout, longest: Size, rooms: Size) -> Int {
  claim result == Show { layout, longest, rooms }.most_work()

  can_overlap = rooms > 1
  head_size = layout.head_size(longest)
  head_partitions = head_size.ceil_div(layout.block)
  tail_share = (longest - head_size).ceil_div(layout.period).ceil_div(layout.blocks_per_period)

  head = convolver_peak(layout.block, head_partitions, can_overlap)
  tail = convolver_peak(layout.period, tail_share, can_overlap)
  fading = if can_overlap { layout.block * work.crossfade + rooms * work.room_gain } else { 0 }
  head + tail + layout.block * work.sample + fading
}

fn convolver_peak(hop: Hop, partitions: Size, can_overlap: Bool) -> Int {
  if partitions == 0 { return 0 }
  transform = work.transform(bins_for(hop))
  pass = partitions * work.partition(bins_for(hop))
  if can_overlap { 3 * transform + 3 * pass } else { 2 * transform + pass }
}

// The rest of this file is for the claims. It limits each step of a block separately.

pub spec fn Show.most_work(self) -> Int {
  @start_work() + @tail_work() + @head_work() + @mix_work()
}

pub spec fn Show.start_work(self) -> Int {
  transform = convolver.transform_work(@layout.period, @tail_partitions())
  if @rooms <= 1 { return 2 * transform }
  3 * transform + convolver.pass_work(@layout.block, @head_partitions()) + @rooms * work.room_gain
}

pub spec fn Show.tail_work(self) -> Int {
  pass = convolver.pass_work(@layout.period, @tail_partitions().ceil_div(@layout.blocks_per_period))
  if @rooms <= 1 { pass } else { 3 * pass }
}

pub spec fn Show.head_work(self) -> Int {
  transform = convolver.transform_work(@layout.block, @head_partitions())
  voice = convolver.pass_work(@layout.block, @head_partitions()) + transform
  transform + if @rooms <= 1 { voice } else { 2 * voice }
}

pub spec fn Show.mix_work(self) -> Int {
  @layout.block * if @rooms <= 1 { work.sample } else { work.sample + work.crossfade }
}

pub spec fn Show.head_partitions(self) -> Int {
  @layout.head_size(@longest).ceil_div(@layout.block)
}

pub spec fn Show.tail_partitions(self) -> Int {
  (@longest - @layout.head_size(@longest)).ceil_div(@layout.period)
}
