// Each photon's own random sequence, and the flights that it draws from it.
//
// Drawing uses only 32-bit arithmetic, with no branches, tables or library calls, so that it gives
// the same bits in a vector lane as it does alone.
part proofs/chance

pub type Count = Int where it >= 0

// The state of xoshiro128++, by Blackman and Vigna.
pub data Sequence { a: u32, b: u32, c: u32, d: u32 }

// A vector of length 1. z points up.
pub data Direction { x: F32, y: F32, z: F32 }

// A heading's squared length is this close to 1. It's the worst case of every rounding, and the
// worst heading has under half of it.
pub const heading_error = 1.5e-6

// An F64 holds these squares exactly.
pub spec fn squared_length(x: F32, y: F32, z: F32) -> F64 {
  F64(x) * F64(x) + F64(y) * F64(y) + F64(z) * F64(z)
}

pub spec fn Direction.is_unit(self) -> Bool {
  opaque
  @x.abs() <= 1.001
    and @y.abs() <= 1.001
    and @z.abs() <= 1.001
    and (squared_length(@x, @y, @z) - 1.0).abs() <= heading_error
}

const golden_gamma: u64 = 0x9e37_79b9_7f4a_7c15

// SplitMix64's output function. It never maps two numbers to the same one.
inline fn scramble(number: u64) -> u64 {
  first = (number ^ (number >> 30)) *% 0xbf58_476d_1ce4_e5b9
  second = (first ^ (first >> 27)) *% 0x94d0_49bb_1331_11eb
  second ^ (second >> 31)
}

// A sequence depends on nothing but the seed and the photon's number, so photons may go in any
// order. The two halves scramble different numbers, so the state is never all zeros.
pub inline fn Sequence.of_photon(seed: u64, photon: Count) -> Sequence {
  start = scramble(seed) +% (u64(photon) * 2) *% golden_gamma
  low = scramble(start +% golden_gamma)
  high = scramble(start +% golden_gamma +% golden_gamma)
  Sequence { a: u32.wrap(low), b: u32(low >> 32), c: u32.wrap(high), d: u32(high >> 32) }
}

pub inline fn Sequence.next(edit self) -> u32 {
  drawn = (@a +% @d).rotate_left(7) +% @a
  shifted = @b <<% 9
  @c ^= @a
  @d ^= @b
  @b ^= @c
  @a ^= @d
  @c ^= shifted
  @d = @d.rotate_left(11)
  drawn
}

// The coefficients start with the constant term.
inline fn quartic(x: F32, terms: [F32; 5]) -> F32 {
  terms[4].mul_add(x, terms[3]).mul_add(x, terms[2]).mul_add(x, terms[1]).mul_add(x, terms[0])
}

// These are Chebyshev fits of the sine and cosine of `turn` right angles, for -1 < turn < 1.
const sine_terms: [F32; 5] = [1.5707963, -0.64596376, 0.07968992, -0.004674144, 0.0001516717]
const cosine_terms: [F32; 5] = [0.99999995, -1.2336982, 0.25365067, -0.020810515, 0.00085813447]

inline fn sine_and_cosine(turn: F32) -> (F32, F32) {
  t = turn * turn
  (turn * quartic(t, sine_terms), quartic(t, cosine_terms))
}

// Turns random bits into a direction, with all directions equally likely. The top 16 bits choose
// the height, and the rest choose the bearing.
pub inline fn direction(bits: u32) -> Direction {
  claim result.is_unit()

  z = F32(i32(bits >> 16)).mul_add(1.0 / 32_768.0, -32_767.5 / 32_768.0)
  across = (-z).mul_add(z, 1.0).sqrt()

  turn = F32(i32(bits & 0x7fff)).mul_add(1.0 / 16_384.0, -16_383.5 / 16_384.0)
  (sine, cosine) = sine_and_cosine(turn)
  proof fits_stay_on_the_circle(turn)
  proof circle_lifts_to_sphere(sine, cosine, across, z)

  // A subtraction can be done in chosen lanes by one instruction, where `-x` takes two.
  x = across * cosine
  Direction { x: if bits & 0x8000 != 0 { 0.0 - x } else { x }, y: across * sine, z }
}

const bits_of_root_half: u32 = 0x3f35_04f3
const ln_2: F32 = 0.6931472

// Turns random bits into an exponentially distributed length, whose mean is 1. It's never 0.
pub inline fn free_paths(bits: u32) -> F32 {
  claim 1e-8 < result < 20.0

  // The answer is -ln(odd / 2^24). Split that fraction into 2^exponent * (1 + f), with 1 + f near
  // 1. The exponent is left where a float keeps it, 23 bits up.
  odd = F32(i32((bits >> 8) | 1))
  exponent = (odd.bits() -% (bits_of_root_half + (24 << 23))) & 0xff80_0000
  f = F32.from_bits(odd.bits() -% exponent).mul_add(1.0 / F32(1 << 24), -1.0)
  prove 1.0 <= odd <= 16777215.0
  prove 11863283.0 <= F32.from_bits(odd.bits() -% exponent) <= 23726566.0
  prove exponent == 0 or -(24 << 23) <= i32.wrap(exponent) <= -(1 << 23)
  prove if exponent == 0 { F32.from_bits(odd.bits() -% exponent) <= 16777215.0 }

  // This is a Chebyshev fit of ln(1 + f) / f.
  high = quartic(f, [-0.24968907, 0.19913348, -0.17278206, 0.16126248, -0.09895351])
  ratio = high.mul_add(f, 0.33334606).mul_add(f, -0.50000375).mul_add(f, 0.99999997)
  F32(i32.wrap(exponent)) * (-ln_2 / F32(1 << 23)) - f * ratio
}

// A probability, in units of 2^-31, so that both "never" and "always" are exact.
pub type Odds = u32 where it <= 1 << 31

pub const always: Odds = 1 << 31

pub inline fn happens(odds: Odds, bits: u32) -> Bool {
  claim if odds == 0 { not result }
  claim if odds == always { result }

  bits >> 1 < odds
}
