// The checks on a lantern's floats. Those on its Outline are tested in ties.tests.
import ./lantern { Material }
import ./scene { Scene, cup, globe, wax }

// This outline is within both of its limits for any wall, so the lantern's own figures decide.
fn build(lantern: Lantern) -> Scene {
  check_wall(lantern, Outline(:cylinder, 1.0, :typed(1.0), :typed(0.5)))
  Scene(lantern)
}

test "a globe that can't be built is refused" {
  expect build(Lantern { ..globe, diameter: 0.0 }) fails :no_size
  expect build(Lantern { ..globe, height: 0.0 }) fails :bad_height
  expect build(Lantern { ..globe, height: 100.1 }) fails :bad_height
  expect build(Lantern { ..globe, wall: 0.0 }) fails :wall_too_thin
  expect build(Lantern { ..globe, wall: -1.0 }) fails :wall_too_thin
  expect build(Lantern { ..globe, wall: F64.nan() }) fails :wall_too_thin
  expect build(Lantern { ..globe, wall: 50.0 }) fails :no_hollow
}

test "neither rate may be negative" {
  material = each(Material { ..wax, scattering: -0.1 }, Material { ..wax, absorption: -0.1 })
  expect build(Lantern { ..each(globe, cup), material }) fails :negative_rate
}

test "a globe's flame has to be in the hollow" {
  expect build(Lantern { ..globe, wall: 25.0 }) fails :flame_outside
  expect build(Lantern { ..globe, flame: 75.0 }) fails :flame_outside
  expect build(Lantern { ..globe, height: 100.0, flame: 95.0, wall: 5.0 }) fails :flame_outside
  _ = build(Lantern { ..globe, wall: 24.9 })
}

test "detail that's too fine to simulate is refused" {
  dense = Material { scattering: 1999.0, absorption: 0.0 }
  denser = Material { ..dense, absorption: 2.0 }
  _ = build(Lantern { ..globe, wall: 0.000_51, material: dense })
  expect build(Lantern { ..globe, material: denser }) fails :too_dense
  expect build(Lantern { ..globe, wall: 0.000_49 }) fails :wall_too_thin
}

test "a wall or a material that's just on the limit is accepted" {
  for tenths in 10..3000 {
    diameter = F64(tenths) / 10.0
    thinnest = "{5 * tenths}e-7".to_float() else panic("that's a number")
    densest = Material { scattering: 200_000.0 / diameter, absorption: 0.0 }
    denser = Material { ..densest, absorption: 1e-6 }
    closed = Lantern { ..globe, diameter, height: diameter, flame: diameter / 2.0 }
    finest = Lantern { ..closed, wall: thinnest, material: densest }
    expect build(finest) succeeds
    expect build(Lantern { ..finest, wall: thinnest * 0.999_999 }) fails :wall_too_thin
    expect build(Lantern { ..finest, material: denser }) fails :too_dense
  }
}

test "a cap that's just on the limit is accepted" {
  for tenths in 10..3000 {
    diameter = F64(tenths) / 10.0
    height = "{999_995 * tenths}e-7".to_float() else panic("that's a number")
    lantern = Lantern { ..globe, diameter, height, flame: diameter / 2.0 }
    expect build(Lantern { ..lantern, wall: 0.1 }) succeeds
    expect build(Lantern { ..lantern, height: height + 1e-11, wall: 0.1 }) fails :cap_too_thin
  }
}

test "a globe of any size gives a refusal or a sound scene" (
  diameter: F64,
  material: Material,
  thinness: u16,
) {
  lantern = Lantern { ..globe, diameter, height: diameter * 0.9, flame: diameter * 0.4 }
  wall = diameter / (3.0 + F64(thinness))
  scene = build(Lantern { ..lantern, wall, material }) catch _ { return }
  expect 0.0 < scene.hollow_squared < 1.0
  expect -1.0 < scene.flame < scene.rim <= 1.0
  expect scene.mean_free_path > 0.0
}

type Millimeters = Int where -1 <= it <= 9

// Whole numbers this small often tie, and have no rounding.
test "a globe is accepted just when its flame has room" (
  diameter: Millimeters,
  height: Millimeters,
  flame: Millimeters,
  wall: Millimeters,
) {
  lantern = Lantern { ..globe, diameter: F64(diameter), height: F64(height), flame: F64(flame) }
  is_in_hollow = (2 * flame - diameter).abs() < diameter - 2 * wall
  has_room = wall > 0 and is_in_hollow and flame < height <= diameter
  expect (build(Lantern { ..lantern, wall: F64(wall) }) succeeds) == has_room
}

test "a cylinder that can't be built is refused" {
  nothing = each(0.0, -1.0, F64.nan())
  expect build(Lantern { ..cup, diameter: nothing }) fails :no_size
  expect build(Lantern { ..cup, height: nothing }) fails :bad_height
  expect build(Lantern { ..cup, base: nothing }) fails :base_too_thin
  expect build(Lantern { ..cup, wall: nothing }) fails :wall_too_thin
  expect build(Lantern { ..cup, wall: 50.0 }) fails :no_hollow

  flame = each(25.0, 200.0, F64.nan())
  expect build(Lantern { ..cup, flame }) fails :flame_outside
}

test "a cylinder is accepted just when its flame has room" (
  diameter: Millimeters,
  height: Millimeters,
  flame: Millimeters,
  base: Millimeters,
  wall: Millimeters,
) {
  lantern = Lantern {
    ..cup,
    diameter: F64(diameter),
    height: F64(height),
    flame: F64(flame),
    base: F64(base),
  }

  has_room = 0 < 2 * wall < diameter and 0 < base < flame < height
  expect (build(Lantern { ..lantern, wall: F64(wall) }) succeeds) == has_room
}

test "a cylinder's limits go by its larger measurement, and one that's just on them is accepted" {
  (across, up) = each((1.0, 0.5), (0.5, 1.0))
  for tenths in 10..3000 {
    size = F64(tenths) / 10.0
    thinnest = "{5 * tenths}e-7".to_float() else panic("that's a number")
    thinner = thinnest * 0.999_999
    lantern = Lantern {
      ..cup,
      diameter: across * size,
      height: up * size,
      flame: size / 4.0,
      base: thinnest,
    }

    densest = Material { scattering: 200_000.0 / size, absorption: 0.0 }
    denser = Material { ..densest, absorption: 1e-6 }
    expect build(Lantern { ..lantern, wall: thinnest, material: densest }) succeeds
    expect build(Lantern { ..lantern, wall: thinner, material: densest }) fails :wall_too_thin
    expect build(Lantern { ..lantern, base: thinner, wall: 0.1 }) fails :base_too_thin
    expect build(Lantern { ..lantern, wall: thinnest, material: denser }) fails :too_dense
  }
}

test "a cylinder of any size gives a refusal or a sound scene" (
  size: F64,
  material: Material,
  thinness: u16,
) {
  (diameter, height) = each((size, size / 1000.0), (size / 1000.0, size))
  lantern = Lantern { ..cup, diameter, height, flame: height * 0.4, base: height * 0.1 }
  wall = diameter / (3.0 + F64(thinness))
  scene = build(Lantern { ..lantern, wall, material }) catch _ { return }
  expect 0.0 < scene.hollow_squared < scene.outside_squared
  expect 0.0 < scene.floor < scene.flame < scene.rim <= 1.0
}

// Drawn floats are all but never allowed, so this also makes a lantern from shares of one size.
test "any figures give a refusal or a scene, and never a panic" (
  drawn: Lantern,
  shares: [u16; 4],
  paths_across: [u16; 2],
) {
  diameter = drawn.diameter.abs()
  lengths = shares.sorted().map(share => diameter / 65_535.0 * F64(share))
  [wall, base, flame, height] = lengths else panic("there are four")
  rates = paths_across.map(paths => F64(paths) / diameter)
  material = Material { scattering: rates[0], absorption: rates[1] }
  lantern = each(drawn, Lantern { ..drawn, diameter, height, flame, wall, base, material })
  scene = build(lantern) catch _ { return }
  expect scene.shape == lantern.shape
}
