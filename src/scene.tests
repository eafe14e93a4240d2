const wax = Material { scattering: 1.5, absorption: 0.5 }

const globe = Lantern {
  shape: :globe,
  diameter: 100.0,
  height: 75.0,
  flame: 25.0,
  wall: 1.0,
  material: wax,
}

const cup = Lantern { ..globe, shape: :cylinder, height: 200.0, flame: 50.0, base: 25.0 }

test "a globe is measured in radii from the center" {
  scene = Scene(Lantern { ..globe, wall: 12.5 })
  expect (scene.hollow_squared, scene.rim, scene.flame) == (0.5625, 0.5, -0.5)
  expect scene.mean_free_path == 0.01
  expect scene.absorption_odds == 1 << 29
}

test "a material may do nothing, or only absorb" {
  nothing = Material { scattering: each(0.0, -0.0), absorption: -0.0 }
  clear = Scene(Lantern { ..globe, material: nothing })
  expect clear.mean_free_path == F32.infinity() and clear.absorption_odds == 0

  tinted = Scene(Lantern { ..globe, material: Material { scattering: 0.0, absorption: 0.1 } })
  expect tinted.absorption_odds == chance.always
}

test "a globe that can't be built is refused" {
  expect Scene(Lantern { ..globe, diameter: 0.0 }) fails :no_size
  expect Scene(Lantern { ..globe, height: 0.0 }) fails :bad_height
  expect Scene(Lantern { ..globe, height: 100.1 }) fails :bad_height
  expect Scene(Lantern { ..globe, wall: 0.0 }) fails :wall_too_thin
  expect Scene(Lantern { ..globe, wall: -1.0 }) fails :wall_too_thin
  expect Scene(Lantern { ..globe, wall: F64.nan() }) fails :wall_too_thin
  expect Scene(Lantern { ..globe, wall: 50.0 }) fails :no_hollow
}

test "neither rate may be negative" {
  material = each(Material { ..wax, scattering: -0.1 }, Material { ..wax, absorption: -0.1 })
  expect Scene(Lantern { ..each(globe, cup), material }) fails :negative_rate
}

test "a globe's flame has to be in the hollow" {
  expect Scene(Lantern { ..globe, wall: 25.0 }) fails :flame_outside
  expect Scene(Lantern { ..globe, flame: 75.0 }) fails :flame_outside
  expect Scene(Lantern { ..globe, height: 100.0, flame: 95.0, wall: 5.0 }) fails :flame_outside
  _ = Scene(Lantern { ..globe, wall: 24.9 })
}

test "detail that's too fine to simulate is refused" {
  dense = Material { scattering: 1999.0, absorption: 0.0 }
  denser = Material { ..dense, absorption: 2.0 }
  _ = Scene(Lantern { ..globe, wall: 0.000_51, material: dense })
  expect Scene(Lantern { ..globe, material: denser }) fails :too_dense
  expect Scene(Lantern { ..globe, wall: 0.000_49 }) fails :wall_too_thin
}

test "a wall or a material that's just on the limit is accepted" {
  for tenths in 10..3000 {
    diameter = F64(tenths) / 10.0
    thinnest = "{5 * tenths}e-7".to_float() else panic("that's a number")
    densest = Material { scattering: 200_000.0 / diameter, absorption: 0.0 }
    denser = Material { ..densest, absorption: 1e-6 }
    closed = Lantern { ..globe, diameter, height: diameter, flame: diameter / 2.0 }
    finest = Lantern { ..closed, wall: thinnest, material: densest }
    expect Scene(finest) succeeds
    expect Scene(Lantern { ..finest, wall: thinnest * 0.999_999 }) fails :wall_too_thin
    expect Scene(Lantern { ..finest, material: denser }) fails :too_dense
  }
}

test "a cap that's just on the limit is accepted" {
  for tenths in 10..3000 {
    diameter = F64(tenths) / 10.0
    height = "{999_995 * tenths}e-7".to_float() else panic("that's a number")
    lantern = Lantern { ..globe, diameter, height, flame: diameter / 2.0 }
    expect Scene(Lantern { ..lantern, wall: 0.1 }) succeeds
    expect Scene(Lantern { ..lantern, height: height + 1e-11, wall: 0.1 }) fails :cap_too_thin
  }
}

test "a globe of any size gives a refusal or a sound scene" (
  diameter: F64,
  material: Material,
  thinness: u16,
) {
  lantern = Lantern { ..globe, diameter, height: diameter * 0.9, flame: diameter * 0.4 }
  wall = diameter / (3.0 + F64(thinness))
  scene = Scene(Lantern { ..lantern, wall, material }) catch _ { return }
  expect 0.0 < scene.hollow_squared < 1.0
  expect -1.0 < scene.flame < scene.rim <= 1.0
  expect scene.mean_free_path > 0.0
}

test "a globe's bands have equal heights, from the bottom to the rim" {
  scene = Scene(globe)
  for band in 0..band_count {
    bottom = -1.0 + 0.1875 * F32(band)
    expect scene.band_at(bottom + 0.001) == band and scene.band_at(bottom + 0.187) == band
  }

  expect scene.band_at(-1.000_001) == 0 and scene.band_at(0.5) == band_count - 1
}

test "a closed globe's bands reach its top" {
  scene = Scene(Lantern { ..globe, height: 100.0 })
  expect scene.band_at(0.749) == band_count - 2 and scene.band_at(0.751) == band_count - 1
  expect scene.band_at(1.000_001) == band_count - 1
}

type Millimeters = Int where -1 <= it <= 9

// Whole numbers this small often tie, and have no rounding.
test "a globe is accepted just when its flame has room" (
  diameter: Millimeters,
  height: Millimeters,
  flame: Millimeters,
  wall: Millimeters,
) {
  lantern = Lantern { ..globe, diameter: F64(diameter), height: F64(height), flame: F64(flame) }
  is_in_hollow = (2 * flame - diameter).abs() < diameter - 2 * wall
  has_room = wall > 0 and is_in_hollow and flame < height <= diameter
  expect (Scene(Lantern { ..lantern, wall: F64(wall) }) succeeds) == has_room
}

test "a cylinder is measured from the table, by the larger of its diameter and height" {
  tall = Scene(Lantern { ..cup, wall: 25.0 })
  expect (tall.hollow_squared, tall.outside_squared) == (0.015_625, 0.0625)
  expect (tall.floor, tall.flame, tall.rim) == (0.125, 0.25, 1.0)
  expect tall.mean_free_path == 0.0025 and tall.absorption_odds == 1 << 29

  wide = Scene(Lantern { ..cup, diameter: 400.0, wall: 100.0 })
  expect (wide.hollow_squared, wide.outside_squared) == (0.0625, 0.25)
  expect (wide.floor, wide.flame, wide.rim) == (0.0625, 0.125, 0.5)
  expect wide.mean_free_path == 0.001_25
}

test "a cylinder that can't be built is refused" {
  nothing = each(0.0, -1.0, F64.nan())
  expect Scene(Lantern { ..cup, diameter: nothing }) fails :no_size
  expect Scene(Lantern { ..cup, height: nothing }) fails :bad_height
  expect Scene(Lantern { ..cup, base: nothing }) fails :base_too_thin
  expect Scene(Lantern { ..cup, wall: nothing }) fails :wall_too_thin
  expect Scene(Lantern { ..cup, wall: 50.0 }) fails :no_hollow

  flame = each(25.0, 200.0, F64.nan())
  expect Scene(Lantern { ..cup, flame }) fails :flame_outside
}

test "a cylinder is accepted just when its flame has room" (
  diameter: Millimeters,
  height: Millimeters,
  flame: Millimeters,
  base: Millimeters,
  wall: Millimeters,
) {
  lantern = Lantern {
    ..cup,
    diameter: F64(diameter),
    height: F64(height),
    flame: F64(flame),
    base: F64(base),
  }

  has_room = 0 < 2 * wall < diameter and 0 < base < flame < height
  expect (Scene(Lantern { ..lantern, wall: F64(wall) }) succeeds) == has_room
}

test "a cylinder's limits go by its larger measurement, and one that's just on them is accepted" {
  (across, up) = each((1.0, 0.5), (0.5, 1.0))
  for tenths in 10..3000 {
    size = F64(tenths) / 10.0
    thinnest = "{5 * tenths}e-7".to_float() else panic("that's a number")
    thinner = thinnest * 0.999_999
    lantern = Lantern {
      ..cup,
      diameter: across * size,
      height: up * size,
      flame: size / 4.0,
      base: thinnest,
    }

    densest = Material { scattering: 200_000.0 / size, absorption: 0.0 }
    denser = Material { ..densest, absorption: 1e-6 }
    expect Scene(Lantern { ..lantern, wall: thinnest, material: densest }) succeeds
    expect Scene(Lantern { ..lantern, wall: thinner, material: densest }) fails :wall_too_thin
    expect Scene(Lantern { ..lantern, base: thinner, wall: 0.1 }) fails :base_too_thin
    expect Scene(Lantern { ..lantern, wall: thinnest, material: denser }) fails :too_dense
  }
}

test "a cylinder of any size gives a refusal or a sound scene" (
  size: F64,
  material: Material,
  thinness: u16,
) {
  (diameter, height) = each((size, size / 1000.0), (size / 1000.0, size))
  lantern = Lantern { ..cup, diameter, height, flame: height * 0.4, base: height * 0.1 }
  wall = diameter / (3.0 + F64(thinness))
  scene = Scene(Lantern { ..lantern, wall, material }) catch _ { return }
  expect 0.0 < scene.hollow_squared < scene.outside_squared
  expect 0.0 < scene.floor < scene.flame < scene.rim <= 1.0
}

test "a cylinder's bands have equal heights, from the table to the rim" {
  scene = Scene(Lantern { ..cup, diameter: each(100.0, 400.0) })
  for band in 0..band_count {
    bottom = scene.rim * F32(band) / 8.0
    expect scene.band_at(bottom + 0.001) == band
    expect scene.band_at(bottom + scene.rim / 8.0 - 0.001) == band
  }

  expect scene.band_at(0.0) == 0 and scene.band_at(scene.rim) == band_count - 1
}
