// The prices in which work is counted. A unit is one pass over one bin of a spectrum, such as a
// complex multiply-add, and the other prices are set by how long they take beside that.

import ./fourier { Bins }

// Multiplying or folding one partition. The constant is for getting to it, which is most of the
// time that a very small one takes.
pub fn partition(bins: Bins) -> Int { bins + 16 }

// One transform, along with copying its samples in or out.
pub fn transform(bins: Bins) -> Int { (bins + 16) * (bins.bit_width() + 2) }

// Checking a sample on its way in, and adding up its sound on the way out.
pub const sample = 2

// Working out a sample's gains during a change.
pub const crossfade = 16

// Updating one room's gain when a change starts.
pub const room_gain = 1
