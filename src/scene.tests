pub const wax = Material { scattering: 1.5, absorption: 0.5 }

pub const globe = Lantern {
  shape: :globe,
  diameter: 100.0,
  height: 75.0,
  flame: 25.0,
  wall: 1.0,
  material: wax,
}

pub const cup = Lantern { ..globe, shape: :cylinder, height: 200.0, flame: 50.0, base: 25.0 }

test "a globe is measured in radii from the center" {
  scene = Scene(Lantern { ..globe, wall: 12.5 })
  expect (scene.hollow_squared, scene.rim, scene.flame) == (0.5625, 0.5, -0.5)
  expect scene.mean_free_path == 0.01
  expect scene.absorption_odds == 1 << 29
}

test "a material may do nothing, or only absorb" {
  nothing = Material { scattering: each(0.0, -0.0), absorption: -0.0 }
  clear = Scene(Lantern { ..globe, material: nothing })
  expect clear.mean_free_path == F32.infinity() and clear.absorption_odds == 0

  tinted = Scene(Lantern { ..globe, material: Material { scattering: 0.0, absorption: 0.1 } })
  expect tinted.absorption_odds == chance.always
}

test "a globe's bands have equal heights, from the bottom to the rim" {
  scene = Scene(globe)
  for band in 0..band_count {
    bottom = -1.0 + 0.1875 * F32(band)
    expect scene.band_at(bottom + 0.001) == band and scene.band_at(bottom + 0.187) == band
  }

  expect scene.band_at(-1.000_001) == 0 and scene.band_at(0.5) == band_count - 1
}

test "a closed globe's bands reach its top" {
  scene = Scene(Lantern { ..globe, height: 100.0 })
  expect scene.band_at(0.749) == band_count - 2 and scene.band_at(0.751) == band_count - 1
  expect scene.band_at(1.000_001) == band_count - 1
}

test "a cylinder is measured from the table, by the larger of its diameter and height" {
  tall = Scene(Lantern { ..cup, wall: 25.0 })
  expect (tall.hollow_squared, tall.outside_squared) == (0.015_625, 0.0625)
  expect (tall.floor, tall.flame, tall.rim) == (0.125, 0.25, 1.0)
  expect tall.mean_free_path == 0.0025 and tall.absorption_odds == 1 << 29

  wide = Scene(Lantern { ..cup, diameter: 400.0, wall: 100.0 })
  expect (wide.hollow_squared, wide.outside_squared) == (0.0625, 0.25)
  expect (wide.floor, wide.flame, wide.rim) == (0.0625, 0.125, 0.5)
  expect wide.mean_free_path == 0.001_25
}

test "a cylinder's bands have equal heights, from the table to the rim" {
  scene = Scene(Lantern { ..cup, diameter: each(100.0, 400.0) })
  for band in 0..band_count {
    bottom = scene.rim * F32(band) / 8.0
    expect scene.band_at(bottom + 0.001) == band
    expect scene.band_at(bottom + scene.rim / 8.0 - 0.001) == band
  }

  expect scene.band_at(0.0) == 0 and scene.band_at(scene.rim) == band_count - 1
}
