const globe = Globe { diameter: 100.0, height: 75.0, flame: 25.0 }
const wax = Material { scattering: 1.5, absorption: 0.5 }

test "a scene is measured in radii from the center" {
  scene = Scene(globe, wax, 12.5)
  expect (scene.hollow_squared, scene.rim, scene.flame) == (0.5625, 0.5, -0.5)
  expect scene.mean_free_path == 0.01
  expect scene.absorption_odds == 1 << 29
}

test "a material may do nothing, or only absorb" {
  clear = Scene(globe, Material { scattering: each(0.0, -0.0), absorption: -0.0 }, 1.0)
  expect clear.mean_free_path == F32.infinity() and clear.absorption_odds == 0

  tinted = Scene(globe, Material { scattering: 0.0, absorption: 0.1 }, 1.0)
  expect tinted.absorption_odds == chance.always
}

test "a lantern that can't be built is refused" {
  expect Scene(Globe { ..globe, diameter: 0.0 }, wax, 1.0) fails :no_size
  expect Scene(Globe { ..globe, height: 0.0 }, wax, 1.0) fails :bad_height
  expect Scene(Globe { ..globe, height: 100.1 }, wax, 1.0) fails :bad_height
  expect Scene(globe, Material { ..wax, scattering: -0.1 }, 1.0) fails :negative_rate
  expect Scene(globe, Material { ..wax, absorption: -0.1 }, 1.0) fails :negative_rate
  expect Scene(globe, wax, 0.0) fails :wall_too_thin
  expect Scene(globe, wax, -1.0) fails :wall_too_thin
  expect Scene(globe, wax, F64.nan()) fails :wall_too_thin
  expect Scene(globe, wax, 50.0) fails :no_hollow
}

test "the flame has to be in the hollow" {
  expect Scene(globe, wax, 25.0) fails :flame_outside
  expect Scene(Globe { ..globe, flame: 75.0 }, wax, 1.0) fails :flame_outside
  expect Scene(Globe { ..globe, height: 100.0, flame: 95.0 }, wax, 5.0) fails :flame_outside
  _ = Scene(globe, wax, 24.9)
}

test "detail that's too fine to simulate is refused" {
  _ = Scene(globe, Material { scattering: 1999.0, absorption: 0.0 }, 0.000_51)
  expect Scene(globe, Material { scattering: 1999.0, absorption: 2.0 }, 1.0) fails :too_dense
  expect Scene(globe, wax, 0.000_49) fails :wall_too_thin
}

test "a wall or a material that's just on the limit is accepted" {
  for tenths in 10..3000 {
    diameter = F64(tenths) / 10.0
    shape = Globe { diameter, height: diameter, flame: diameter / 2.0 }
    thinnest = "{5 * tenths}e-7".to_float() else panic("that's a number")
    densest = Material { scattering: 200_000.0 / diameter, absorption: 0.0 }
    expect Scene(shape, densest, thinnest) succeeds
    expect Scene(shape, densest, thinnest * 0.999_999) fails :wall_too_thin
    expect Scene(shape, Material { ..densest, absorption: 1e-6 }, thinnest) fails :too_dense
  }
}

test "a cap that's just on the limit is accepted" {
  for tenths in 10..3000 {
    diameter = F64(tenths) / 10.0
    height = "{999_995 * tenths}e-7".to_float() else panic("that's a number")
    shape = Globe { diameter, height, flame: diameter / 2.0 }
    expect Scene(shape, wax, 0.1) succeeds
    expect Scene(Globe { ..shape, height: height + 1e-11 }, wax, 0.1) fails :cap_too_thin
  }
}

test "a lantern of any size gives a refusal or a sound scene" (
  diameter: F64,
  material: Material,
  thinness: u16,
) {
  shape = Globe { diameter, height: diameter * 0.9, flame: diameter * 0.4 }
  scene = Scene(shape, material, diameter / (3.0 + F64(thinness))) catch _ { return }
  expect 0.0 < scene.hollow_squared < 1.0
  expect -1.0 < scene.flame < scene.rim <= 1.0
  expect scene.mean_free_path > 0.0
}

test "bands have equal heights, from the bottom to the rim" {
  scene = Scene(globe, wax, 1.0)
  for band in 0..band_count {
    bottom = -1.0 + 0.1875 * F32(band)
    expect scene.band_at(bottom + 0.001) == band and scene.band_at(bottom + 0.187) == band
  }

  expect scene.band_at(-1.000_001) == 0 and scene.band_at(0.5) == band_count - 1
}

test "a closed globe's bands reach its top" {
  scene = Scene(Globe { ..globe, height: 100.0 }, wax, 1.0)
  expect scene.band_at(0.749) == band_count - 2 and scene.band_at(0.751) == band_count - 1
  expect scene.band_at(1.000_001) == band_count - 1
}

type Millimeters = Int where -1 <= it <= 9

// Whole numbers this small often tie, and have no rounding.
test "a lantern is accepted just when its flame has room" (
  diameter: Millimeters,
  height: Millimeters,
  flame: Millimeters,
  wall: Millimeters,
) {
  shape = Globe { diameter: F64(diameter), height: F64(height), flame: F64(flame) }
  is_in_hollow = (2 * flame - diameter).abs() < diameter - 2 * wall
  has_room = wall > 0 and is_in_hollow and flame < height <= diameter
  expect (Scene(shape, wax, F64(wall)) succeeds) == has_room
}

const cup = Cylinder { diameter: 100.0, height: 200.0, flame: 50.0, base: 25.0 }

test "a cylinder is measured from the table, by the larger of its diameter and height" {
  tall = Scene.of_cylinder(cup, wax, 25.0)
  expect (tall.hollow_squared, tall.outside_squared) == (0.015_625, 0.0625)
  expect (tall.floor, tall.flame, tall.rim) == (0.125, 0.25, 1.0)
  expect tall.mean_free_path == 0.0025 and tall.absorption_odds == 1 << 29

  wide = Scene.of_cylinder(Cylinder { ..cup, diameter: 400.0 }, wax, 100.0)
  expect (wide.hollow_squared, wide.outside_squared) == (0.0625, 0.25)
  expect (wide.floor, wide.flame, wide.rim) == (0.0625, 0.125, 0.5)
  expect wide.mean_free_path == 0.001_25
}

test "a cylinder that can't be built is refused" {
  nothing = each(0.0, -1.0, F64.nan())
  expect Scene.of_cylinder(Cylinder { ..cup, diameter: nothing }, wax, 1.0) fails :no_size
  expect Scene.of_cylinder(Cylinder { ..cup, height: nothing }, wax, 1.0) fails :no_height
  expect Scene.of_cylinder(Cylinder { ..cup, base: nothing }, wax, 1.0) fails :base_too_thin
  expect Scene.of_cylinder(cup, wax, nothing) fails :side_too_thin
  expect Scene.of_cylinder(cup, wax, 50.0) fails :no_hollow
  expect Scene.of_cylinder(cup, Material { ..wax, scattering: -0.1 }, 1.0) fails :negative_rate
  expect Scene.of_cylinder(cup, Material { ..wax, absorption: -0.1 }, 1.0) fails :negative_rate

  flame = each(25.0, 200.0, F64.nan())
  expect Scene.of_cylinder(Cylinder { ..cup, flame }, wax, 1.0) fails :flame_not_in_cup
}

test "a cylinder is accepted just when its flame has room" (
  diameter: Millimeters,
  height: Millimeters,
  flame: Millimeters,
  base: Millimeters,
  wall: Millimeters,
) {
  shape = Cylinder {
    diameter: F64(diameter),
    height: F64(height),
    flame: F64(flame),
    base: F64(base),
  }

  has_room = 0 < 2 * wall < diameter and 0 < base < flame < height
  expect (Scene.of_cylinder(shape, wax, F64(wall)) succeeds) == has_room
}

test "a cylinder's limits go by its larger measurement, and one that's just on them is accepted" {
  (across, up) = each((1.0, 0.5), (0.5, 1.0))
  for tenths in 10..3000 {
    size = F64(tenths) / 10.0
    thinnest = "{5 * tenths}e-7".to_float() else panic("that's a number")
    thinner = thinnest * 0.999_999
    shape = Cylinder {
      diameter: across * size,
      height: up * size,
      flame: size / 4.0,
      base: thinnest,
    }

    densest = Material { scattering: 200_000.0 / size, absorption: 0.0 }
    denser = Material { ..densest, absorption: 1e-6 }
    expect Scene.of_cylinder(shape, densest, thinnest) succeeds
    expect Scene.of_cylinder(shape, densest, thinner) fails :side_too_thin
    expect Scene.of_cylinder(Cylinder { ..shape, base: thinner }, wax, 0.1) fails :base_too_thin
    expect Scene.of_cylinder(shape, denser, thinnest) fails :cup_too_dense
  }
}

test "a cylinder of any size gives a refusal or a sound scene" (
  size: F64,
  material: Material,
  thinness: u16,
) {
  (diameter, height) = each((size, size / 1000.0), (size / 1000.0, size))
  shape = Cylinder { diameter, height, flame: height * 0.4, base: height * 0.1 }
  scene = Scene.of_cylinder(shape, material, diameter / (3.0 + F64(thinness))) catch _ { return }
  expect 0.0 < scene.hollow_squared < scene.outside_squared
  expect 0.0 < scene.floor < scene.flame < scene.rim <= 1.0
}

test "a cylinder's bands have equal heights, from the table to the rim" {
  scene = Scene.of_cylinder(Cylinder { ..cup, diameter: each(100.0, 400.0) }, wax, 1.0)
  for band in 0..band_count {
    bottom = scene.rim * F32(band) / 8.0
    expect scene.band_at(bottom + 0.001) == band
    expect scene.band_at(bottom + scene.rim / 8.0 - 0.001) == band
  }

  expect scene.band_at(0.0) == 0 and scene.band_at(scene.rim) == band_count - 1
}
