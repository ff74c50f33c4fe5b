// Why the gains move gently. Each lemma bounds how far one stage of `gains_at` moves.

part of fader

proof fn gains_are_gentle(first: Fraction, second: Fraction, likeness: Fraction, gap: F64) {
  require (first - second).abs() <= gap, 0.0 <= gap <= 0.00199

  claim gains_at(first, likeness).is_near(gains_at(second, likeness), 4.5 * gap + 2e-8)

  prove 0.0 <= first <= 1.0 and 0.0 <= second <= 1.0 and 0.0 <= likeness <= 1.0

  (a, b, c, d) = (eased(1.0 - first), eased(first), eased(1.0 - second), eased(second))
  (l, m, moved) = (amplitude(a, b, likeness), amplitude(c, d, likeness), 1.55 * gap + 1e-11)
  easing_is_gentle(first, second, gap)
  eased_sides(first)
  eased_sides(second)
  prove (b - d).abs() <= moved and (a - c).abs() <= moved and 0.0 <= moved <= 0.004
  amplitude_facts(a, b, likeness)
  amplitude_facts(c, d, likeness)
  amplitude_is_gentle(b, d, likeness, l, m, moved)
  ratio_is_gentle(a, c, l, m, moved)
  ratio_is_gentle(b, d, l, m, moved)
  prove identical(gains_at(first, likeness), Gains { leaving: a / l, entering: b / l })
  prove identical(gains_at(second, likeness), Gains { leaving: c / m, entering: d / m })
  prove 2.9 * moved + 1e-8 <= 4.5 * gap + 2e-8
  prove (a / l - c / m).abs() <= 4.5 * gap + 2e-8
  prove (b / l - d / m).abs() <= 4.5 * gap + 2e-8
}

pub proof fn easing_is_gentle(p: Fraction, q: Fraction, gap: F64) {
  require (p - q).abs() <= gap, 0.0 <= gap <= 0.002

  claim (eased(p) - eased(q)).abs() <= 1.55 * gap + 1e-12

  prove 0.0 <= p <= 1.0 and 0.0 <= q <= 1.0 and (p - q).abs() <= 0.002

  slope = 3.0 * (p + q) - 2.0 * (p * p + p * q + q * q)
  prove (eased(p) - eased(q) - (p - q) * slope).abs() <= 1e-13
  prove slope.abs() <= 1.54
}

pub proof fn eased_sides(progress: Fraction) {
  claim are_sides(eased(1.0 - progress), eased(progress))
}

pub spec fn are_sides(a: F64, b: F64) -> Bool {
  0.0 <= a <= 1.001 and 0.0 <= b <= 1.001 and (a + b - 1.0).abs() <= 1e-12
}

// Whether `l` is the amplitude of a mix whose entering side is `b`, and is no steeper than that
// side.
spec fn is_amplitude(l: F64, b: F64, k: F64) -> Bool {
  0.707 <= l <= 1.001
    and (l * l - (1.0 - 2.0 * (1.0 - k) * b * (1.0 - b))).abs() <= 1e-11
    and ((1.0 - k) * (2.0 * b - 1.0)).abs() <= 1.01 * l
}

proof fn amplitude_facts(a: F64, b: F64, k: F64) {
  require are_sides(a, b), 0.0 <= k <= 1.0

  claim is_amplitude(amplitude(a, b, k), b, k)
  claim 0.0 <= a / amplitude(a, b, k) <= 1.00001 and 0.0 <= b / amplitude(a, b, k) <= 1.00001
}

proof fn amplitude_is_gentle(b: F64, d: F64, k: F64, l: F64, m: F64, gap: F64) {
  require 0.0 <= b <= 1.001,
    0.0 <= d <= 1.001,
    0.0 <= k <= 1.0,
    is_amplitude(l, b, k),
    is_amplitude(m, d, k)
  require (b - d).abs() <= gap, 0.0 <= gap <= 0.004

  claim (l - m).abs() <= 1.03 * gap + 1e-9

  slope = 2.0 * (1.0 - k) * (b + d - 1.0) / (l + m)
  prove ((l - m) * (l + m) - (b - d) * 2.0 * (1.0 - k) * (b + d - 1.0)).abs() <= 1e-10
  prove (l - m - (b - d) * slope).abs() <= 2e-10
  prove slope.abs() <= 1.02
}

proof fn ratio_is_gentle(b: F64, d: F64, l: F64, m: F64, gap: F64) {
  require 0.0 <= b <= 1.001, 0.0 <= d <= 1.001, 0.707 <= l <= 1.001, 0.707 <= m <= 1.001
  require 0.0 <= gap <= 0.004, (b - d).abs() <= gap, (l - m).abs() <= 1.03 * gap + 1e-9
  require 0.0 <= d / m <= 1.00001

  claim (b / l - d / m).abs() <= 2.9 * gap + 1e-8

  // The ratio moves by what its top does, less its own size times what the amplitude does.
  prove ((b / l - d / m) * l - ((b - d) - d / m * (l - m))).abs() <= 1e-13
}

// Folding a scene into the blend, and starting a change from that, leaves a room's gain as it was.
proof fn fold_is_seamless(
  scene: Scene,
  room: Size,
  in_blend: Fraction,
  next: Change,
  next_room: Size,
) {
  require next.remaining == next.length
  require if room == scene.room and scene.change is some(change) {
    identical(change.likeness, in_blend)
  }

  spec gain = folded_gain(room, in_blend, Fold { room: scene.room, gains: scene.gains(0) })

  claim 0.0 <= gain <= 1.0 + 1e-10
  claim (folded_gain(room, kept(gain), Fold { room: next_room, gains: next.gains(0) }) - gain).abs()
    <= 1e-9

  gains = scene.gains(0)
  prove 0.0 <= in_blend <= 1.0
  if scene.change is some(change) {
    gain_is_at_most_one(gains.leaving, gains.entering, change.likeness, in_blend)
  }

  prove 0.0 <= gain <= 1.0 + 1e-10
  start = next.gains(0)
  prove (start.leaving - 1.0).abs() <= 1e-11 and start.entering.abs() <= 1e-11
}

proof fn gain_is_at_most_one(a: F64, b: F64, k: F64, other: F64) {
  require 0.0 <= a <= 2.0, 0.0 <= b <= 2.0, 0.0 <= k <= 1.0, 0.0 <= other <= 1.0
  require (power(a, b, k) - 1.0).abs() <= 1e-12

  claim 0.0 <= k * a + b <= 1.0 + 1e-10 and 0.0 <= other * a + 0.0 <= 1.0 + 1e-10

  prove (k * a + b) * (k * a + b) <= 1.0 + 1e-11
}

proof fn sum_of_gains(a: F64, b: F64, k: F64) {
  require 0.0 <= a <= 2.0, 0.0 <= b <= 2.0, 0.0 <= k <= 1.0, (power(a, b, k) - 1.0).abs() <= 1e-12

  claim 1.0 - 1e-9 <= a + b <= 1.415

  prove (a + b) * (a + b) >= 1.0 - 1e-11
  prove (a + b) * (a + b) <= 2.0 + 1e-10
}
