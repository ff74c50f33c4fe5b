// Works out the most that a block can cost, before any audio is played.
//
// The worst block is the first of a period, since it has the tail's transforms and a full share of
// its partitions. With a second room, it's one in which cues have just interrupted each other on
// the way to the longest room. Each partition is then folded once and multiplied twice. More cues
// or more rooms can't add a third convolution.

import ./convolver { Hop, bins_for }
import ./layout { Layout }
import ./work

// The most work that any block takes, for this many rooms when the longest has `longest` samples.
pub fn peak_work(layout: Layout, longest: Size, rooms: Size) -> Int {
  can_overlap = rooms > 1
  head_size = layout.head_size(longest)
  head_partitions = head_size.ceil_div(layout.block)
  tail_share = (longest - head_size).ceil_div(layout.period).ceil_div(layout.blocks_per_period)

  head = convolver_peak(layout.block, head_partitions, can_overlap)
  tail = convolver_peak(layout.period, tail_share, can_overlap)
  fading = if can_overlap { layout.block * work.crossfade + rooms * work.room_gain } else { 0 }
  head + tail + layout.block * work.sample + fading
}

fn convolver_peak(hop: Hop, partitions: Size, can_overlap: Bool) -> Int {
  if partitions == 0 { return 0 }
  transform = work.transform(bins_for(hop))
  pass = partitions * work.partition(bins_for(hop))
  if can_overlap { 3 * transform + 3 * pass } else { 2 * transform + pass }
}
