const period = 600

type ShortLength = Int where shortest_change <= it <= 3000
type Pause = Int where 0 <= it <= 4
data Step { length: ShortLength, periods: Pause }

// The samples from which a ring-out holds its place, and from which it doesn't.
data Booking { start: Int, end: Int }

test "a place is held for its ring-out's length plus the longest room's, or until a later one's is free" (
  count: PlaceCount,
  steps: [Step],
) {
  longest = each(0, 88, 89, 1500)
  var places = Places.new(count, period, longest), bookings = List<Booking>(), now = 0
  for step in steps {
    start = now + 2 * period
    bookings.retain(booking => booking.start != start)
    is_free = held_among(bookings, start) < count
    expect places.will_have_one() == is_free

    if is_free {
      places.cue(Cue { room: 0, length: step.length })
      bookings.push(Booking { start, end: start + step.length + longest })
    } else {
      places.withdraw_cue()
    }

    for _ in 0..step.periods {
      places.start_period()
      now += period
      expect places.held == held_among(bookings, now)
    }
  }
}

fn held_among(bookings: [Booking], time: Int) -> Int {
  var held = 0
  for booking in bookings {
    if booking.start <= time {
      held = if time < booking.end { held + 1 } else { 0 }
    }
  }

  held
}

test "the longest ring-out that can be asked for keeps its place until a later one is over" {
  var places = Places.new(2, period, 1000)
  places.cue(Cue { room: 0, length: Int.max_value() })
  for _ in 0..50 { places.start_period() }
  expect places.held == 1

  places.cue(Cue { room: 1, length: 800 })
  for held in [1, 2, 2, 2, 0] {
    places.start_period()
    expect places.held == held
  }
}
