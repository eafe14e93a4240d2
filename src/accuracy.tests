// These tests measure the errors that README.md lists under "How exact it is", in lanterns that
// aren't refused. They try every height of heading, so there's no noise.
import ./chance
import ./checks
import ./lantern { Lantern }
import ./options { Options, no_options }
import ./plain
import ./scene { Point, Scene, band_count }

const clear_cup = Options {
  ..no_options,
  shape: :cylinder,
  scattering: 0.0,
  absorption: 0.0,
  height: 100.0,
  base: 0.5,
}

// Sends one photon from the flame at each of the headings' heights.
fn clear_glow(scene: Scene) -> [Int; band_count] {
  var glow = [0; band_count]
  flame = Point { x: 0.0, y: 0.0, z: scene.flame }
  for height in 0..65_536 {
    at = plain.fly_in(scene, flame, chance.direction(u32(height) << 16), F32.infinity()).at
    if 0.0 <= at.z <= scene.rim { glow[scene.band_at(at.z)] += 1 }
  }

  glow
}

fn evenness(bands: [F64]) -> F64 {
  sorted = bands.sorted_by(light => light)
  100.0 * sorted[0] / sorted[sorted.size - 1]
}

type Flatness = Int where 1 <= it <= 20_000
type FlameHeight = Int where 1 <= it <= 99

// README.md gives this error. In the flattest dish, 82 headings should lead to each band, but one
// band may get 81 and another 83.
test "a clear cylinder that gets numbers has an evenness within 2.5 points of the true one" (
  flatness: Flatness,
  flame: FlameHeight,
) {
  diameter = 100.0 * each(F64(flatness), F64(flatness) / 200.0)
  options = Options { ..clear_cup, diameter, flame: F64(flame) }
  wall = diameter / 10.0
  checks.check(options, [wall]) catch _ { return }
  glow = clear_glow(options.scene(wall)).map(count => F64(count))

  // A band's solid angle goes by the sines of the slopes to its edges.
  sines = List
    .filled_by(9, edge => 12.5 * F64(edge) - F64(flame))
    .map(rise => rise / rise.hypot(diameter / 2.0))
  angles = List.filled_by(8, band => sines[band + 1] - sines[band])
  expect (evenness(glow) - evenness(angles)).abs() <= 2.5
}

// By their solid angles, these bands should each get from 103.96 to 104.04.
test "a flat dish's bands can be one heading out in both directions" {
  dish = Options { ..clear_cup, diameter: 7873.5, flame: 2.0 }
  expect clear_glow(dish.scene(787.35)) == [104, 104, 104, 105, 104, 104, 104, 103]
}

// How far a flight from the flame goes before it's at this radius, in millimeters.
fn distance_to(lantern: Lantern, radius: F64, up: F64) -> F64 {
  across_squared = 1.0 - up * up
  if lantern.shape is :cylinder { return radius / across_squared.sqrt() }

  off_center = lantern.flame - lantern.diameter / 2.0
  (radius * radius - off_center * off_center * across_squared).sqrt() - off_center * up
}

type Closeness = Int where 0 <= it <= 70
type Thickness = Int where 1 <= it <= 99

// README.md gives this error. The flame is from 1 mm to 1e-7 mm under the rim, where a globe's wall
// just closes, or a cylinder's is about as near. Both counts use the same draws, so there's no
// noise.
test "a flame that gets numbers sends light by the top to within 0.2 points of Beer-Lambert" (
  closeness: Closeness,
  thickness: Thickness,
) {
  gap = F64(10.0).pow(-F64(closeness) / 10.0)
  dense_cup = Options { ..clear_cup, absorption: 1666.0, flame: 100.0 - gap }
  globe_wall = F64(thickness) / 2.0
  height = 120.0 - globe_wall
  (options, wall) = each(
    (Options { ..dense_cup, shape: :globe, base: none, height, flame: height - gap }, globe_wall),
    (dense_cup, 60.0 - gap * F64(thickness) / 50.0),
  )

  checks.check(options, [wall]) catch _ { return }
  lantern = options.lantern(wall)
  scene = Scene(lantern)
  flame = Point { x: 0.0, y: 0.0, z: scene.flame }
  var surplus = 0
  for rising in 32_768..65_536 {
    heading = chance.direction(u32(rising) << 16)
    free_paths = chance.free_paths(u32(rising) *% 0x9e37_79b9)
    landing = plain.fly_in(scene, flame, heading, free_paths * scene.mean_free_path)
    if landing.at.z > scene.rim { surplus += 1 }

    to_rim = gap / heading.z
    in_wall = to_rim - distance_to(lantern, 60.0 - wall, heading.z)
    if to_rim < distance_to(lantern, 60.0, heading.z) and in_wall * 1666.0 < free_paths {
      surplus -= 1
    }
  }

  expect 100.0 * F64(surplus.abs()) / 65_536.0 <= 0.2
}
