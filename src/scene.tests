const globe = Globe { diameter: 100.0, height: 75.0, flame: 25.0 }
const wax = Material { scattering: 1.5, absorption: 0.5 }

test "a scene is measured in radii from the center" {
  scene = Scene(globe, wax, 12.5)
  expect (scene.hollow_squared, scene.rim, scene.flame) == (0.5625, 0.5, -0.5)
  expect scene.mean_free_path == 0.01
  expect scene.absorption_odds == 1 << 29
}

test "a material may do nothing, or only absorb" {
  clear = Scene(globe, Material { scattering: each(0.0, -0.0), absorption: -0.0 }, 1.0)
  expect clear.mean_free_path == F32.infinity() and clear.absorption_odds == 0

  tinted = Scene(globe, Material { scattering: 0.0, absorption: 0.1 }, 1.0)
  expect tinted.absorption_odds == chance.always
}

test "a lantern that can't be built is refused" {
  expect Scene(Globe { ..globe, diameter: 0.0 }, wax, 1.0) fails :no_size
  expect Scene(Globe { ..globe, height: 0.0 }, wax, 1.0) fails :bad_height
  expect Scene(Globe { ..globe, height: 100.1 }, wax, 1.0) fails :bad_height
  expect Scene(globe, Material { ..wax, scattering: -0.1 }, 1.0) fails :negative_rate
  expect Scene(globe, Material { ..wax, absorption: -0.1 }, 1.0) fails :negative_rate
  expect Scene(globe, wax, 0.0) fails :wall_too_thin
  expect Scene(globe, wax, -1.0) fails :wall_too_thin
  expect Scene(globe, wax, F64.nan()) fails :wall_too_thin
  expect Scene(globe, wax, 50.0) fails :no_hollow
}

test "the flame has to be in the hollow" {
  expect Scene(globe, wax, 25.0) fails :flame_outside
  expect Scene(Globe { ..globe, flame: 75.0 }, wax, 1.0) fails :flame_outside
  expect Scene(Globe { ..globe, height: 100.0, flame: 95.0 }, wax, 5.0) fails :flame_outside
  _ = Scene(globe, wax, 24.9)
}

test "detail that's too fine to simulate is refused" {
  _ = Scene(globe, Material { scattering: 1999.0, absorption: 0.0 }, 0.000_51)
  expect Scene(globe, Material { scattering: 1999.0, absorption: 2.0 }, 1.0) fails :too_dense
  expect Scene(globe, wax, 0.000_49) fails :wall_too_thin
}

test "a wall or a material that's just on the limit is accepted" {
  for tenths in 10..3000 {
    diameter = F64(tenths) / 10.0
    shape = Globe { diameter, height: diameter, flame: diameter / 2.0 }
    thinnest = "{5 * tenths}e-7".to_float() else panic("that's a number")
    densest = Material { scattering: 200_000.0 / diameter, absorption: 0.0 }
    expect Scene(shape, densest, thinnest) succeeds
    expect Scene(shape, densest, thinnest * 0.999_999) fails :wall_too_thin
    expect Scene(shape, Material { ..densest, absorption: 1e-6 }, thinnest) fails :too_dense
  }
}

test "a cap that's just on the limit is accepted" {
  for tenths in 10..3000 {
    diameter = F64(tenths) / 10.0
    height = "{999_995 * tenths}e-7".to_float() else panic("that's a number")
    shape = Globe { diameter, height, flame: diameter / 2.0 }
    expect Scene(shape, wax, 0.1) succeeds
    expect Scene(Globe { ..shape, height: height + 1e-11 }, wax, 0.1) fails :cap_too_thin
  }
}

test "a lantern of any size gives a refusal or a sound scene" (
  diameter: F64,
  material: Material,
  thinness: u16,
) {
  shape = Globe { diameter, height: diameter * 0.9, flame: diameter * 0.4 }
  scene = Scene(shape, material, diameter / (3.0 + F64(thinness))) catch _ { return }
  expect 0.0 < scene.hollow_squared < 1.0
  expect -1.0 < scene.flame < scene.rim <= 1.0
  expect scene.mean_free_path > 0.0
}

test "bands have equal heights, from the bottom to the rim" {
  scene = Scene(globe, wax, 1.0)
  for band in 0..band_count {
    bottom = -1.0 + 0.1875 * F32(band)
    expect scene.band_at(bottom + 0.001) == band and scene.band_at(bottom + 0.187) == band
  }

  expect scene.band_at(-1.000_001) == 0 and scene.band_at(0.5) == band_count - 1
}

test "a closed globe's bands reach its top" {
  scene = Scene(Globe { ..globe, height: 100.0 }, wax, 1.0)
  expect scene.band_at(0.749) == band_count - 2 and scene.band_at(0.751) == band_count - 1
  expect scene.band_at(1.000_001) == band_count - 1
}

type Millimeters = Int where -1 <= it <= 9

// Whole numbers this small often tie, and have no rounding.
test "a lantern is accepted just when its flame has room" (
  diameter: Millimeters,
  height: Millimeters,
  flame: Millimeters,
  wall: Millimeters,
) {
  shape = Globe { diameter: F64(diameter), height: F64(height), flame: F64(flame) }
  is_in_hollow = (2 * flame - diameter).abs() < diameter - 2 * wall
  has_room = wall > 0 and is_in_hollow and flame < height <= diameter
  expect (Scene(shape, wax, F64(wall)) succeeds) == has_room
}
