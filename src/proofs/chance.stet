// Why a heading's length is so close to 1.
part of chance

// A quartic, all but free of rounding.
spec fn wide_quartic(x: F64, terms: [F32; 5]) -> F64 {
  F64(terms[0])
    + x * (F64(terms[1]) + x * (F64(terms[2]) + x * (F64(terms[3]) + x * F64(terms[4]))))
}

spec fn is_on_circle(sine: F32, cosine: F32) -> Bool {
  sine.abs() <= 1.0001
    and cosine.abs() <= 1.0001
    and (squared_length(sine, cosine, 0.0) - 1.0).abs() <= 1.1e-6
}

// The fits' own error is bounded first, and then what rounding adds to it.
proof fn fits_stay_on_the_circle(turn: F32) {
  require turn.abs() <= 1.0
  claim is_on_circle(sine_and_cosine(turn).0, sine_and_cosine(turn).1)

  t = turn * turn
  (ratio, cosine) = (wide_quartic(F64(t), sine_terms), wide_quartic(F64(t), cosine_terms))
  fits_are_close(F64(t))
  roundings_add_up(turn, quartic(t, sine_terms), quartic(t, cosine_terms), ratio, cosine)
}

proof fn fits_are_close(t: F64) {
  require 0.0 <= t <= 1.001

  spec ratio = wide_quartic(t, sine_terms)
  spec cosine = wide_quartic(t, cosine_terms)
  claim (t * ratio * ratio + cosine * cosine - 1.0).abs() <= 2.2e-7
  claim 0.9 <= ratio <= 1.6, cosine.abs() <= 1.001
}

proof fn roundings_add_up(turn: F32, ratio: F32, cosine: F32, wide_ratio: F64, wide_cosine: F64) {
  require turn.abs() <= 1.0, ratio.abs() <= 2.0, cosine.abs() <= 2.0
  require 0.9 <= wide_ratio <= 1.6, wide_cosine.abs() <= 1.001
  require (F64(ratio) - wide_ratio).abs() <= 1.5e-7, (F64(cosine) - wide_cosine).abs() <= 2e-7
  require (F64(turn * turn) * wide_ratio * wide_ratio + wide_cosine * wide_cosine - 1.0).abs()
    <= 2.2e-7
  claim is_on_circle(turn * ratio, cosine)
}

proof fn circle_lifts_to_sphere(sine: F32, cosine: F32, across: F32, z: F32) {
  require is_on_circle(sine, cosine), z.abs() <= 1.0, 0.0 <= across <= 1.0001
  require (squared_length(across, z, 0.0) - 1.0).abs() <= 2e-7
  claim Direction { x: across * cosine, y: across * sine, z }.is_unit()
  claim Direction { x: 0.0 - across * cosine, y: across * sine, z }.is_unit()

  x = across * cosine
  prove 0.0 - x == -x
  prove F64(0.0 - x) * F64(0.0 - x) == F64(x) * F64(x)
}
