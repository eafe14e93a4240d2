// What a lantern's measurements lose in 32-bit numbers. Here they're in a Scene's units.
part of scene

proof fn wall_is_kept(wall: F64) {
  spec hollow = 1.0 - wall

  require 0.99e-5 <= wall <= 1.000_001

  claim is_within_one_percent(1.0 - F64(F32(hollow * hollow)).sqrt(), wall)
}

proof fn height_is_kept(height: F64) {
  spec z = F64(F32(height - 1.0))

  require 0.0 <= height <= 2.000_001

  claim (z - (height - 1.0)).abs() <= 7e-8
  claim if height >= 0.99e-5 { is_within_one_percent(1.0 + z, height) }
  claim if height <= 1.999_990_1 { is_within_one_percent(1.0 - z, 2.0 - height) }

  cap_is_kept(height, z)
}

proof fn cap_is_kept(height: F64, z: F64) {
  require 0.0 <= height <= 2.000_001, z.abs() <= 2.0, (z - (height - 1.0)).abs() <= 7e-8
  claim if height <= 1.999_990_1 { is_within_one_percent(1.0 - z, 2.0 - height) }
}

proof fn side_is_kept(outside: F64, wall: F64) {
  spec radius = F64(F32(outside * outside)).sqrt()
  spec hollow = outside - wall

  require 4.99e-6 <= wall <= outside + 1e-12, outside <= 0.500_001

  claim is_within_one_percent(radius, outside)
  claim is_within_one_percent(radius - F64(F32(hollow * hollow)).sqrt(), wall)

  radius_is_kept(outside)
  radius_is_kept(hollow)
  gap_is_kept(outside, wall, radius, F64(F32(hollow * hollow)).sqrt())
}

proof fn gap_is_kept(outside: F64, wall: F64, outer: F64, inner: F64) {
  require 4.99e-6 <= wall <= 0.6, 0.0 <= outside <= 0.6, 0.0 <= outer <= 0.6, 0.0 <= inner <= 0.6
  require (outer - outside).abs() <= 2e-8, (inner - (outside - wall)).abs() <= 2e-8
  claim is_within_one_percent(outer - inner, wall)
}

proof fn radius_is_kept(radius: F64) {
  require -1e-9 <= radius <= 0.500_001
  claim (F64(F32(radius * radius)).sqrt() - radius).abs() <= 2e-8
}

proof fn length_is_kept(length: F64) {
  require 4.99e-6 <= length <= 1.000_001
  claim is_within_one_percent(F64(F32(length)), length), (F64(F32(length)) - length).abs() <= 1e-7
}

proof fn share_is_kept(share: F64, odds: Odds, max_steps: u32) {
  spec error = (F64(odds) / 2_147_483_648.0 - share).abs()

  require -0.1 <= share <= 1.1, (F64(odds) - share * 2_147_483_648.0).abs() <= 0.51

  claim if share >= 0.999_998e-6 { error <= 0.000_3 * share }
  claim if max_steps <= 1_000_000 { error * F64(max_steps) <= 0.000_3 }
}
