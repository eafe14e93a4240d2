import math { pi }

test "the generators give their reference outputs" {
  expect scramble(golden_gamma) == 0xe220_a839_7b1d_cdaf

  var sequence = Sequence { a: 1, b: 2, c: 3, d: 4 }
  for expected in [641, 1_573_767, 3_222_811_527, 3_517_856_514, 836_907_274, 4_247_214_768] {
    expect Int(sequence.next()) == expected
  }
}

test "neighboring seeds and photons don't share a sequence" {
  var seen = Set<(u32, u32)>()
  for seed in 0..40 {
    for photon in 0..40 {
      sequence = Sequence.of_photon(u64(seed), photon)
      seen.add((sequence.a, sequence.b))
      seen.add((sequence.c, sequence.d))
    }
  }

  expect seen.size == 2 * 40 * 40
}

fn check_direction(bits: u32) {
  z = (F64(bits / 65_536) + 0.5) / 32_768.0 - 1.0
  bearing = ((F64(bits % 32_768) + 0.5) / 32_768.0 - 0.5) * pi
  side = if bits % 65_536 < 32_768 { 1.0 } else { -1.0 }
  across = (1.0 - z * z).sqrt()

  drawn = direction(bits)
  expect F64(drawn.z) == z
  expect (F64(drawn.x) - side * across * bearing.cos()).abs() < 3e-7
  expect (F64(drawn.y) - across * bearing.sin()).abs() < 3e-7
}

fn check_free_paths(bits: u32) {
  exact = -((F64(bits / 512) + 0.5) / 8_388_608.0).ln()
  expect (F64(free_paths(bits)) / exact - 1.0).abs() < 1e-6
}

test "directions and lengths match the library's math, across their range" {
  for bits in 0..1 << 32 by 214_741 {
    check_direction(u32(bits))
    check_free_paths(u32(bits))
  }
}

test "directions and lengths match the library's math, at their ends" {
  bits = each(u32(0), 0x7fff, 0x8000, 0xffff, 0x8000_0000, 0xffff_0000, 0xffff_ffff)
  check_direction(bits)
  check_free_paths(bits)
}

test "the first flights of successive photons average out as they should" {
  count = 20_000
  var x = 0.0, y = 0.0, z = 0.0, z_squared = 0.0, length = 0.0
  for photon in 0..count {
    var sequence = Sequence.of_photon(1, photon)
    heading = direction(sequence.next())
    x += F64(heading.x)
    y += F64(heading.y)
    z += F64(heading.z)
    z_squared += F64(heading.z * heading.z)
    length += F64(free_paths(sequence.next()))
  }

  // Each tolerance is about four standard errors.
  for total in [x, y, z] { expect (total / F64(count)).abs() < 0.017 }
  expect (z_squared / F64(count) - 1.0 / 3.0).abs() < 0.009
  expect (length / F64(count) - 1.0).abs() < 0.029
}

// These two define every bit of a flight, and so the counts that a seed gives.
fn plain_direction(bits: u32) -> Direction {
  z = (F32(i32(bits >> 16)) - 32_767.5) / 32_768.0
  across = ((1.0 - z) * (1.0 + z)).sqrt()

  turn = (F32(i32(bits & 0x7fff)) - 16_383.5) / 16_384.0
  t = turn * turn
  sine = turn * quartic(t, [1.5707963, -0.64596376, 0.07968992, -0.004674144, 0.0001516717])
  cosine = quartic(t, [0.99999995, -1.2336982, 0.25365067, -0.020810515, 0.00085813447])

  x = across * cosine
  Direction { x: if bits & 0x8000 == 0 { x } else { -x }, y: across * sine, z }
}

fn plain_free_paths(bits: u32) -> F32 {
  odd = F32(i32((bits >> 8) | 1))
  offset = odd.bits() -% bits_of_root_half
  exponent = i32(offset >> 23)
  f = F32.from_bits((offset & 0x7f_ffff) + bits_of_root_half) - 1.0

  high = quartic(f, [-0.24968907, 0.19913348, -0.17278206, 0.16126248, -0.09895351])
  ratio = high.mul_add(f, 0.33334606).mul_add(f, -0.50000375).mul_add(f, 0.99999997)
  F32(24 - exponent) * ln_2 - f * ratio
}

test "every height and every bearing is exactly the plain one" {
  for half in 0..1 << 16 {
    bits = u32(half * 0x1_0001)
    expect direction(bits) == plain_direction(bits)
  }
}

test "every length is exactly the plain one" {
  set_time_limit(120s)
  for bits in 0..1 << 32 by 512 { expect free_paths(u32(bits)) == plain_free_paths(u32(bits)) }
}

test "any bits give exactly the plain flight" (bits: u32) {
  expect direction(bits) == plain_direction(bits)
  expect free_paths(bits) == plain_free_paths(bits)
}
