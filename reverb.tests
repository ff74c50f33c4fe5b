// The helpers that have to see inside a Setup or a Reverb. The tests themselves are in tests/.

pub const no_limit = Int.max_value()

// A short period brings the near levels, the far one and many periods within reach of a short test.
pub fn small_setup(
  block: Span,
  period: Span,
  responses: [List<F32>],
  places: PlaceCount = 0,
  budget: Int = no_limit,
) -> Setup {
  var setup = Setup { layout: Layout.new(block, period), budget, places }
  for response in responses { _ = setup.load(response) }
  setup
}

pub fn show_of(setup: Setup) -> Show { setup.show() }

pub fn place_count_of(setup: Setup) -> Size { setup.places }

pub fn block_size_of(reverb: Reverb) -> Span { reverb.show().layout.block }

pub fn room_count_of(reverb: Reverb) -> Size { reverb.show().rooms }
