// These tests hold the plain walk to answers that are known from physics.
import math { tau }
import random
import ./lantern { Lantern, Material }
import ./scene { band_count }

const photons = 20_000
const batch = Batch { seed: 1, count: photons, max_steps: 100_000 }
const clear = Material { scattering: 0.0, absorption: 0.0 }
const tinted = Material { scattering: 0.0, absorption: 0.1 }

const open_globe = Lantern {
  shape: :globe,
  diameter: 100.0,
  height: 80.0,
  flame: 25.0,
  wall: 5.0,
  material: clear,
}

const closed_globe = Lantern { ..open_globe, height: 100.0, flame: 50.0 }
const tall_cup = Lantern { ..open_globe, shape: :cylinder, diameter: 60.0, wall: 20.0, base: 15.0 }
const wide_cup = Lantern { ..tall_cup, diameter: 150.0 }

// Allows four standard errors.
fn is_share(count: Int, probability: F64) -> Bool {
  expected = F64(photons) * probability
  (F64(count) - expected).abs() <= 4.0 * (expected * (1.0 - probability)).sqrt()
}

test "a tinted globe's wall dims the light by the Beer-Lambert law" {
  wall = each(1.0, 8.0, 30.0)
  counts = follow(Scene(Lantern { ..closed_globe, wall, material: tinted }), batch)
  expect is_share(counts.through_wall(), (-0.1 * wall).exp())
  expect counts.absorbed == photons - counts.through_wall()
  expect counts.steps == photons
}

test "a tinted cylinder's wall and base each dim the light by the Beer-Lambert law" {
  thickness = each(1.0, 8.0)

  // These add up the light at each slope, through an endless tube and through an endless slab.
  slopes = List.filled_by(1000, at => (F64(at) + 0.5) / 1000.0)
  through_tube = slopes.sum(up => (-0.1 * thickness / (1.0 - up * up).sqrt()).exp()) / 1000.0
  through_slab = slopes.sum(down => (-0.1 * thickness / down).exp()) / 2000.0

  cup = Lantern { ..tall_cup, wall: 3.0, base: 3.0, material: tinted }
  tube = Lantern { ..cup, diameter: 20.0, height: 2000.0, flame: 1000.0, wall: thickness }
  dish = Lantern { ..cup, diameter: 2000.0, height: 20.0, flame: 10.0, base: thickness }
  expect is_share(follow(Scene(tube), batch).through_wall(), through_tube)
  expect is_share(follow(Scene(dish), batch).out_the_base, through_slab)
}

// The share of the flame's light that heads for the outside below this height, or for the table.
fn share_below(lantern: Lantern, height: F64) -> F64 {
  rise = height - lantern.flame
  ring_squared = match lantern.shape {
    :globe => height * (lantern.diameter - height)
    :cylinder => (lantern.diameter / 2.0).powi(2)
  }

  (1.0 + rise / (rise * rise + ring_squared).sqrt()) / 2.0
}

// A cup's lowest band is all base, and its top's share includes the wall's upper edge.
test "through a clear lantern, the bands, the top and any base get light by their solid angles" {
  lantern = each(open_globe, tall_cup, wide_cup)
  counts = follow(Scene(lantern), batch)
  for band, glow in counts.glow {
    low = 10.0 * F64(band)
    expect is_share(glow, share_below(lantern, low + 10.0) - share_below(lantern, low))
  }

  expect is_share(counts.out_the_top, 1.0 - share_below(lantern, 80.0))
  expect is_share(counts.out_the_base, share_below(lantern, 0.0))
  expect counts.escaped() == photons and counts.steps == photons
}

test "a flame at the center of a closed globe lights it evenly" {
  hazy = Material { scattering: 0.5, absorption: 0.0 }
  counts = follow(Scene(Lantern { ..closed_globe, wall: 4.0, material: hazy }), batch)
  for glow in counts.glow { expect is_share(glow, 1.0 / F64(band_count)) }
  expect counts.through_wall() == photons
}

test "a limit of one step cuts off just the photons that scatter" {
  wax = Material { scattering: 0.3, absorption: 0.1 }
  scene = Scene(Lantern { ..closed_globe, wall: 2.0, material: wax })
  counts = follow(scene, Batch { ..batch, max_steps: 1 })
  collides = 1.0 - F64(-0.8).exp()
  expect is_share(counts.cut_off, 0.75 * collides)
  expect is_share(counts.absorbed, 0.25 * collides)
  expect counts.photons() == photons and counts.steps == photons
}

// In a lantern that's nearly all material, and too large to leave, only the draws decide a walk.
test "a photon is absorbed at the same step in a cylinder as in a globe" {
  murky = Material { scattering: 10.0, absorption: 1.0 }
  solid_cup = Lantern { ..tall_cup, diameter: 100.0, height: 100.0, flame: 50.0, base: 49.99 }
  in_globe = Scene(Lantern { ..closed_globe, wall: 49.99, material: murky })
  in_cup = Scene(Lantern { ..solid_cup, wall: 49.999_99, material: murky })
  for photon in 0..200 {
    expect follow_photon(in_cup, 3, photon, 20) == follow_photon(in_globe, 3, photon, 20)
  }
}

// How far a point is past the hollow's surface, and how far it is short of the curved outside.
fn depths(lantern: Lantern, x: F64, y: F64, z: F64) -> (F64, F64) {
  radius = lantern.diameter / 2.0
  match lantern.shape {
    :globe => {
      to_side = radius - (x * x + y * y + (z - radius) * (z - radius)).sqrt()
      (lantern.wall - to_side, to_side)
    }
    :cylinder => {
      to_side = radius - (x * x + y * y).sqrt()
      (max(lantern.wall - to_side, lantern.base - z), to_side)
    }
  }
}

// A second opinion that shares no code with the walk, and doesn't intersect lines with surfaces. It
// creeps along in millimeters, and asks at each point whether it's in the material or has left.
fn creep(lantern: Lantern, edit rng: random.Rng) -> Fate {
  rate = lantern.material.scattering + lantern.material.absorption
  var x = 0.0, y = 0.0, z = lantern.flame
  loop {
    up = 2.0 * rng.float() - 1.0
    bearing = tau * rng.float()
    (east, north) = ((1.0 - up * up).sqrt() * bearing.cos(), (1.0 - up * up).sqrt() * bearing.sin())
    var path_left = -(1.0 - rng.float()).ln() / rate
    loop {
      (past_hollow, to_side) = depths(lantern, x, y, z)
      if z > lantern.height { return :out_the_top }
      if z < 0.0 and lantern.shape is :cylinder { return :out_the_base }
      if to_side < 0.0 {
        return :through_wall((8.0 * z / lantern.height).to_int_clamped(0, 7))
      }

      if path_left <= 0.0 { break }

      // It can safely go as far as the nearest surface.
      to_outside = min(to_side, min(z, lantern.height - z))
      var stride = max(min(past_hollow.abs(), to_outside), 0.01)
      if past_hollow > 0.0 {
        stride = min(stride, path_left)
        path_left -= stride
      }

      (x, y, z) = (x + stride * east, y + stride * north, z + stride * up)
    }

    if rng.chance(lantern.material.absorption / rate) { return :absorbed }
  }
}

// Whether two counts of the same thing are within four standard errors of each other.
fn agree(a: Int, b: Int) -> Bool { F64((a - b).abs()) <= 4.0 * F64(a + b).sqrt() }

test "a lantern that scatters and absorbs agrees with a separate model" {
  set_time_limit(120s)
  wax = Material { scattering: 0.8, absorption: 0.02 }
  paler_wax = Material { scattering: 0.4, absorption: 0.01 }
  lantern = each(
    Lantern { ..open_globe, material: wax },
    Lantern { ..tall_cup, wall: 8.0, base: 2.0, material: paler_wax },
    Lantern { ..wide_cup, wall: 3.0, material: paler_wax },
  )

  var rng = random.new(7), model = Tally {}
  for _ in 0..photons { model.record(creep(lantern, edit rng), 0) }

  counts = follow(Scene(lantern), batch)
  for band in 0..band_count { expect agree(counts.glow[band], model.glow[band]) }
  expect agree(counts.through_wall(), model.through_wall())
  expect agree(counts.out_the_top, model.out_the_top)
  expect agree(counts.out_the_base, model.out_the_base)
  expect agree(counts.absorbed, model.absorbed)
}
