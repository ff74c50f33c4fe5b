// Convolves a stream with one stretch of each room's response, in partitions of equal size, by
// overlap-save. The work for one hop is `hear`, then `convolve` for every partition, then `finish`,
// and a caller may spread those calls over several blocks. Each returns the work that it did.

import ./fader { Fold, Gains, Scene }
import ./fourier { Bins, Transform }
import ./samples { flush, flushed, silence }
import ./work

// The size of a partition, which is also how many samples go in and come out at a time.
pub type Hop = Int where 1 <= it <= 1 << 20

// The smallest transform that fits two hops.
pub fn bins_for(hop: Hop) -> Bins { 1 << max(1, (hop - 1).bit_width()) }

// The spectra of a room's partitions, end to end. Every performer shares them.
pub type Filter = Frozen<List<F32>>

// A convolution under way.
type Voice { sum: List<F32>, output: List<F32> }

pub type Convolver {
  pub readonly hop: Hop,
  // How many partitions the longest room has.
  pub readonly partitions: Size,
  transform: Transform,
  filters: List<Filter>,
  // A ring with a spectrum of the input for each partition. All the rooms share it, so any of them
  // can join in with its whole tail already ringing.
  history: List<F32>,
  newest: Size = 0,
  previous_hop: List<F32>,
  // The spectra of the response that a change leaves behind. It's as long as the longest room's.
  blend: List<F32>,
  entering: Voice,
  leaving: Voice,
}
  claim @transform.bins == bins_for(@hop) and @hop <= @transform.bins
  claim @history.size == @partitions * (2 * @transform.bins) and @blend.size == @history.size
  claim @newest < max(@partitions, 1) and @previous_hop.size == @hop
  claim @entering.sum.size == 2 * @transform.bins and @entering.output.size == @hop
  claim @leaving.sum.size == 2 * @transform.bins and @leaving.output.size == @hop

pub fn Convolver.rooms(self) -> Size { @filters.size }

// The work of one pass over some partitions.
pub spec fn pass_work(hop: Hop, partitions: Int) -> Int {
  partitions * work.partition(bins_for(hop))
}

// The work of one transform, which a convolver with no partitions skips.
pub spec fn transform_work(hop: Hop, partitions: Int) -> Int {
  if partitions == 0 { 0 } else { work.transform(bins_for(hop)) }
}

// Takes a filter for each room. The longest was made from `longest` samples.
pub fn Convolver.new(hop: Hop, take filters: List<Filter>, longest: Size) -> Convolver {
  claim result.hop == hop and result.rooms() == filters.size
  claim result.partitions == longest.ceil_div(hop)

  transform = Transform.new(bins_for(hop))
  width = 2 * transform.bins
  partitions = longest.ceil_div(hop)
  Convolver {
    hop,
    partitions,
    transform,
    filters,
    history: silence(partitions * width),
    previous_hop: silence(hop),
    blend: silence(partitions * width),
    entering: Voice { sum: silence(width), output: silence(hop) },
    leaving: Voice { sum: silence(width), output: silence(hop) },
  }
}

pub fn filter_of(response: [F32], hop: Hop) -> Filter {
  var transform = Transform.new(bins_for(hop))
  width = 2 * transform.bins
  partitions = response.size.ceil_div(hop)
  var filter = silence(partitions * width)
  for partition in 0..partitions {
    part = response[partition * hop..min((partition + 1) * hop, response.size)]
    edit spectrum = filter[partition * width..(partition + 1) * width]
    spectrum[..part.size].copy_from(part)
    transform.forward(edit spectrum)
    flush(edit spectrum)
  }

  Frozen.of(filter)
}

// Takes the next hop of input.
pub fn Convolver.hear(edit self, input: [F32]) -> Int {
  require input.size == @hop

  claim result == transform_work(@hop, @partitions)

  if @partitions == 0 { return 0 }
  bins = @transform.bins
  @newest = (if @newest == 0 { @partitions } else { @newest }) - 1

  // The last two hops meet in the middle of the window, so the output will start there too.
  edit window = @history[@newest * 2 * bins..(@newest + 1) * 2 * bins]
  window.fill(0.0)
  window[bins - @hop..bins].copy_from(@previous_hop)
  window[bins..bins + @hop].copy_from(input)
  @transform.forward(edit window)
  flush(edit window)
  @previous_hop.copy_from(input)
  work.transform(bins)
}

// Folds a room into the blend's partitions from `first` up to `end`.
pub fn Convolver.fold(edit self, fold: Fold, first: Size, end: Size) -> Int {
  require fold.room < @rooms(), first <= end <= @partitions

  claim result == pass_work(@hop, end - first)

  width = 2 * @transform.bins
  filter = @filters[fold.room].value
  spectra = filter[min(first * width, filter.size)..min(end * width, filter.size)]
  mix_into(edit @blend[first * width..end * width], spectra, fold.gains)
  (end - first) * work.partition(@transform.bins)
}

// The room may end before the blend does.
simd fn mix_into(edit blend: [F32], room: [F32], gains: Gains) {
  require room.size <= blend.size

  (leaving, entering) = (F32(gains.leaving), F32(gains.entering))
  for at in 0..room.size {
    blend[at] = flushed(leaving * blend[at] + entering * room[at])
  }

  for at in room.size..blend.size { blend[at] = flushed(leaving * blend[at]) }
}

// Adds what the partitions from `first` up to `end` contribute to this hop.
pub fn Convolver.convolve(edit self, scene: Scene, first: Size, end: Size) -> Int {
  require scene.room < @rooms(), first <= end <= @partitions

  claim 0 <= result <= scene.voices() * pass_work(@hop, end - first)

  width = 2 * @transform.bins
  filter = @filters[scene.room].value
  var products = 0
  for partition in first..end {
    slot = (@newest + partition) % @partitions
    heard = @history[slot * width..(slot + 1) * width]
    (from, to) = (partition * width, (partition + 1) * width)
    if to <= filter.size {
      fourier.add_product(edit @entering.sum, heard, filter[from..to])
      products += 1
    }

    if scene.change is not none {
      fourier.add_product(edit @leaving.sum, heard, @blend[from..to])
      products += 1
    }
  }

  products * work.partition(@transform.bins)
}

// Turns what has been added up for a scene into this hop's output.
pub fn Convolver.finish(edit self, scene: Scene) -> Int {
  claim result == scene.voices() * transform_work(@hop, @partitions)

  if @partitions == 0 { return 0 }
  var done = @entering.finish(edit @transform)
  if scene.change is not none { done += @leaving.finish(edit @transform) }
  done
}

// The sound of the scene's room, in the hop that was last finished.
pub fn Convolver.entering_sound(self) -> [F32] { @entering.output }

// The sound of the blend, if that scene had a change.
pub fn Convolver.leaving_sound(self) -> [F32] { @leaving.output }

simd fn Voice.finish(edit self, edit transform: Transform) -> Int {
  require @sum.size == 2 * transform.bins, @output.size <= transform.bins

  transform.inverse(edit @sum)
  scale = 1.0 / F32(transform.bins)
  sound = @sum[transform.bins..transform.bins + @output.size]
  for at in 0..@output.size { @output[at] = scale * sound[at] }
  @sum.fill(0.0)
  work.transform(transform.bins)
}
