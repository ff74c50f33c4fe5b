import ./signals { convolved_at, noise }

fn second_half_of(spectrum: [F32], transform: Transform) -> List<F32> {
  var window = List.filled(spectrum.size, F32(0))
  for leaf in 0..transform.leaves() {
    transform.join_leaf(edit window, leaf, waves.load_leaf(spectrum, leaf * leaf_size))
  }

  transform.finish(edit window, 0, columns_for(transform.bins))
  window[transform.bins..].map(sample => sample / F32(transform.bins))
}

test "the inverse undoes the transform" {
  bins = 1 << each(6..=16)
  (transform, window) = (Transform.new(bins), noise(2 * bins, 1))
  for at, sample in second_half_of(transform.forward(window), transform) {
    expect sample.is_near(window[bins + at], 1e-6)
  }
}

test "multiplying spectra convolves their windows, and negates what wraps around" {
  bins = 1 << each(6..=10)
  transform = Transform.new(bins)
  (a, b) = (noise(2 * bins, 1), noise(2 * bins, 2))
  var product = List.filled(2 * bins, F32(0))
  (a_spectrum, b_spectrum) = (transform.forward(a), transform.forward(b))
  for at in 0..product.size by leaf_size {
    var sum = waves.silent_leaf()
    waves.add_product(edit sum, waves.load_leaf(a_spectrum, at), waves.load_leaf(b_spectrum, at))
    waves.store_leaf(edit product, at, sum)
  }

  // Rounding is relative to the sums, which grow with the square root of their length.
  tolerance = 1e-5 * (F64(bins) / 256.0).sqrt()
  for at, value in second_half_of(product, transform) {
    expected = convolved_at(a, b, bins + at) - convolved_at(a, b, 3 * bins + at)
    expect F64(value).is_near(expected, tolerance)
  }
}
