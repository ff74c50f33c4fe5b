import ./signals { noise }

test "a batch and the input that comes after it add up to each hop's sound" {
  partitions = each(4, 5, 9)
  level = Level { hop: 128, bins: 128, is_far: each(false, true), start: 0, partitions }

  (filter, leaf) = (noise(level.spectra_size(), 1), each(0, 1))
  var arena = Arena.new()
  var history = History.new(level, edit arena)
  ahead_at = arena.reserve(3 * level.width())
  var memory = arena.allocate()
  for hop in 0..24 {
    history.turn()
    memory[history.newest_at()..history.newest_at() + 256].copy_from(noise(256, 2 + hop))
    since = hop % batch
    sound = if since == 0 {
      history.batch_product(edit memory, filter, leaf, ahead_at)
    } else {
      history.resumed_product(memory, filter, leaf, ahead_at, since)
    }

    for wave, plain in history.product(memory, filter, 0, leaf, waves.silent_leaf()) {
      for slot in 0..16 {
        expect sound[wave].re[slot].is_near(plain.re[slot], 2e-6)
        expect sound[wave].im[slot].is_near(plain.im[slot], 2e-6)
      }
    }
  }
}
