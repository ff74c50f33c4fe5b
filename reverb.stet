// A convolution reverb that moves from one room to another without a click.
//
// Before the show, load each room into a Setup. Then start a Reverb for each performer, and call
// `process` for each block.

import ./src/convolver { Convolver, Hop }
import ./src/layout { Layout }

// The largest block, in samples.
export const max_block_size = 1 << 20

// Why a call was refused. A call that's refused changes nothing.
pub type Refusal =
  // The block size isn't the one that was set up, or isn't from 1 to max_block_size.
  | bad_block_size
  // No room was loaded with this number.
  | unknown_room

// The rooms of a show.
pub type Setup { layout: Layout, responses: List<List<F32>> = [], longest: Size = 0 }

export fn Setup.new(block_size: Int) -> Setup fails Refusal {
  block = Hop.of(block_size) else fail :bad_block_size
  Setup { layout: Layout.new(block) }
}

// Copies in a room's impulse response, and returns the room's number. They count up from 0.
export fn Setup.load(edit self, response: [F32]) -> Int {
  @responses.push(response)
  @longest = max(@longest, response.size)
  @responses.size - 1
}

// One performer's reverberation. It doesn't depend on the Setup that started it.
pub type Reverb {
  layout: Layout,
  room: Size,
  head: Convolver,
  tail: Convolver,
  // This period's input, which the tail hears when the next one starts.
  gathered: List<F32>,
  // Which block of the period comes next.
  block_index: Size = 0,
}

// Starts a reverb in the given room, in silence. This allocates all the memory that it will need.
export fn Setup.start(self, room: Int) -> Reverb fails Refusal {
  if not 0 <= room < @responses.size { fail :unknown_room }

  head_size = @layout.head_size(@longest)
  Reverb {
    layout: @layout,
    room,
    head: Convolver.new(@layout.block, @responses, 0, head_size),
    tail: Convolver.new(@layout.period, @responses, head_size, @longest),
    gathered: List.filled(@layout.period, F32(0)),
  }
}

// Replaces a block of audio with its reverberation, with no delay and none of the dry signal.
export fn Reverb.process(edit self, edit block: [F32]) fails Refusal {
  if block.size != @layout.block { fail :bad_block_size }

  if @block_index == 0 {
    @tail.finish()
    @tail.hear(@gathered)
  }

  (first, end) = @layout.share(@tail.partitions, @block_index)
  @tail.convolve(@room, first, end)

  offset = @block_index * block.size
  @gathered[offset..offset + block.size].copy_from(block)
  @head.hear(block)
  @head.convolve(@room, 0, @head.partitions)
  @head.finish()

  for at in 0..block.size { block[at] = @head.output()[at] + @tail.output()[offset + at] }
  @block_index = (@block_index + 1) % @layout.blocks_per_period
}
