test "buffers don't overlap, and each starts on a cache line if the list is 16 bytes past one" (
  sizes: [u8],
) {
  var arena = Arena.new(), end = 0
  for size in sizes {
    at = arena.reserve(size)
    expect at >= end and (16 + 4 * at) % 64 == 0
    end = at + size
  }

  memory = arena.allocate()
  expect memory.size >= end and memory.all(value => value == 0.0)
}
