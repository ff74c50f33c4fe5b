import ./signals { convolved_at, noise }

test "the inverse undoes the transform" {
  bins = 1 << each(1..=12)
  var transform = Transform.new(bins)
  window = noise(2 * bins, 1)
  var values = copy window
  transform.forward(edit values)
  transform.inverse(edit values)
  for at, sample in window { expect (values[at] / F32(bins)).is_near(sample, 1e-6) }
}

test "multiplying spectra convolves their windows, and negates what wraps around" {
  bins = 1 << each(1..=8)
  var transform = Transform.new(bins)
  (a, b) = (noise(2 * bins, 1), noise(2 * bins, 2))
  var a_spectrum = copy a, b_spectrum = copy b, product = List.filled(2 * bins, F32(0))
  transform.forward(edit a_spectrum)
  transform.forward(edit b_spectrum)
  add_product(edit product, a_spectrum, b_spectrum)
  transform.inverse(edit product)

  for time, value in product {
    expected = convolved_at(a, b, time) - convolved_at(a, b, time + 2 * bins)
    expect (F64(value) / F64(bins)).is_near(expected, 1e-5)
  }
}
