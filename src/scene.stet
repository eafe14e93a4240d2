// A lantern in the units and the 32-bit numbers that its photons are followed in.
part proofs/scene

import ./chance { Odds }
import ./lantern { Lantern, Material, Shape }

// In the same units as a Scene. z points up.
pub data Point { x: F32, y: F32, z: F32 }

// One lantern, as its photons see it. A globe's center is at the origin, and its outer radius is 1.
// A cylinder stands on the origin, and the larger of its diameter and height is 1.
pub type Scene {
  pub readonly shape: Shape,
  pub readonly hollow_squared: F32,   // The square of the inner radius.
  pub readonly outside_squared: F32,  // The square of the outer radius.
  pub readonly floor: F32,            // The top of a cylinder's base. A globe doesn't use this.
  pub readonly rim: F32,              // This is infinite in a closed globe, so nothing is above it.
  pub readonly flame: F32,
  pub readonly mean_free_path: F32 = F32.infinity(),  // This is infinite in a clear material.
  pub readonly absorption_odds: Odds = 0,  // The chance that a collision absorbs the photon.
}
  where 0.0 <= hollow_squared < 1.0
    and -1.0 <= flame <= 1.0
    and flame <= rim
    and mean_free_path > 0.0
    and outside_squared > 0.0
    and (shape is :globe or rim <= 1.0)

pub fn Scene.new(lantern: Lantern) -> Scene {
  proved require lantern.is_allowed()
  tested claim never panics
  claim result.shape == lantern.shape
  claim if lantern.material.absorption == 0.0 { result.absorption_odds == 0 }
  claim if lantern.shape is :globe and lantern.height == lantern.diameter { result.is_closed() }
  claim every max_steps: u32 {
    lantern.material.is_too_faint(max_steps) or result.absorbs_like(lantern.material, max_steps)
  }

  // No wall or mean free path is under 80 roundings of a position, and no flame is in the wall.
  claim if lantern.shape is :globe and 1e-6 <= lantern.diameter <= 1e6 {
    result.hollow_squared <= 0.999_981
      and result.mean_free_path >= 0.99e-5
      and result.flame * result.flame <= result.hollow_squared + 1e-6
  }

  claim if 1e-6 <= lantern.longest_side() <= 1e6 { result.is_true_to(lantern) }

  // `size` is the lantern's, in the scene's units.
  (clear, size) = match lantern.shape {
    :globe => (Scene.clear_globe(lantern), 2.0)
    :cylinder => (Scene.clear_cylinder(lantern), 1.0)
  }

  Scene {
    ..clear,
    mean_free_path: mean_free_path(lantern.paths_across(), size),
    absorption_odds: absorption_odds(lantern.material),
  }
}

fn Scene.clear_globe(globe: Lantern) -> Scene {
  proved require globe.shape is :globe and globe.is_allowed()
  claim if 1e-6 <= globe.diameter <= 1e6 {
    result.is_true_to_globe(globe)
      and result.hollow_squared <= 0.999_981
      and result.flame * result.flame <= result.hollow_squared + 1e-6
  }

  wall = in_radii(globe.wall, globe)
  flame = in_radii(globe.flame, globe)
  height = in_radii(globe.height, globe)
  hollow = 1.0 - wall
  prove if 1e-6 <= globe.diameter <= 1e6 { -1e-9 <= hollow <= 0.999_990_1 }
  prove if 1e-6 <= globe.diameter <= 1e6 { (flame - 1.0).abs() <= hollow + 1e-9 }
  proof if 1e-6 <= globe.diameter <= 1e6 {
    wall_is_kept(wall)
    height_is_kept(flame)
    height_is_kept(height)
  }

  Scene {
    shape: :globe,
    hollow_squared: F32(hollow * hollow),
    outside_squared: 1.0,
    floor: 0.0,
    rim: if globe.is_closed() { F32.infinity() } else { F32(height - 1.0) },
    flame: F32(flame - 1.0),
  }
}

fn in_radii(length: F64, globe: Lantern) -> F64 { length / globe.diameter * 2.0 }

fn Scene.clear_cylinder(cup: Lantern) -> Scene {
  proved require cup.shape is :cylinder and cup.is_allowed()
  claim if 1e-6 <= cup.longest_side() <= 1e6 { result.is_true_to_cylinder(cup) }

  size = cup.size()
  outside = cup.diameter / size / 2.0
  hollow = outside - cup.wall / size
  proof if 1e-6 <= size <= 1e6 {
    side_is_kept(outside, cup.wall / size)
    length_is_kept(cup.base / size)
    length_is_kept(cup.flame / size)
    length_is_kept(cup.height / size)
  }

  Scene {
    shape: :cylinder,
    hollow_squared: F32(hollow * hollow),
    outside_squared: F32(outside * outside),
    floor: F32(cup.base / size),
    rim: F32(cup.height / size),
    flame: F32(cup.flame / size),
  }
}

// The scene is the lantern that was asked for, and rounding has spoiled none of its thin parts.
spec fn Scene.is_true_to(self, lantern: Lantern) -> Bool {
  match lantern.shape {
    :globe => @is_true_to_globe(lantern) and @is_true_to_material(lantern, 2.0)
    :cylinder => @is_true_to_cylinder(lantern) and @is_true_to_material(lantern, 1.0)
  }
}

spec fn Scene.is_true_to_globe(self, globe: Lantern) -> Bool {
  height = globe.height / globe.diameter * 2.0
  is_within_one_percent(1.0 - F64(@hollow_squared).sqrt(), globe.wall / globe.diameter * 2.0)
    and (F64(@flame) - (globe.flame / globe.diameter * 2.0 - 1.0)).abs() <= 1e-7
    and (globe.height == globe.diameter or is_within_one_percent(1.0 + F64(@rim), height))
    and (globe.height == globe.diameter or is_within_one_percent(1.0 - F64(@rim), 2.0 - height))
}

spec fn Scene.is_true_to_cylinder(self, cup: Lantern) -> Bool {
  size = max(cup.diameter, cup.height)
  radius = F64(@outside_squared).sqrt()
  is_within_one_percent(radius, cup.diameter / size / 2.0)
    and is_within_one_percent(radius - F64(@hollow_squared).sqrt(), cup.wall / size)
    and is_within_one_percent(F64(@floor), cup.base / size)
    and is_within_one_percent(F64(@rim), cup.height / size)
    and (F64(@flame) - cup.flame / size).abs() <= 1e-7
    and @floor <= @flame <= @rim
}

// `size` is the lantern's, in the scene's units.
spec fn Scene.is_true_to_material(self, lantern: Lantern, size: F64) -> Bool {
  rate = lantern.material.scattering + lantern.material.absorption
  paths_across = rate * lantern.longest_side()
  paths_across < 1e-30 or is_within_one_percent(F64(@mean_free_path), size / paths_across)
}

spec fn is_within_one_percent(kept: F64, asked: F64) -> Bool {
  (kept - asked).abs() <= asked / 100.0
}

// A globe only touches the table, so nothing gets under one.
pub inline fn Scene.is_under_base(self, z: F32) -> Bool { @shape is :cylinder and z < 0.0 }

pub spec fn Scene.is_closed(self) -> Bool { @rim == F32.infinity() }

// This is equal for lanterns that differ only in their walls and bases.
pub fn Scene.apart_from_wall(self) -> Scene { Scene { ..self, hollow_squared: 0.0, floor: 0.0 } }

pub fn Scene.is_like(self, other: Scene) -> Bool { @apart_from_wall() == other.apart_from_wall() }

pub spec fn Scene.with_wall(self, hollow_squared: F32, floor: F32) -> Scene {
  if 0.0 <= hollow_squared < 1.0 { Scene { ..self, hollow_squared, floor } } else { self }
}

// Rounding the odds moves the share of the light that's absorbed by under 0.03 points. Either the
// error is small beside the chance itself, or no walk is long enough for it to add up.
pub spec fn Scene.absorbs_like(self, material: Material, max_steps: u32) -> Bool {
  if material.absorption == 0.0 { return @absorption_odds == 0 }
  is_fine_enough(@absorption_odds, material, max_steps)
}

spec fn is_fine_enough(odds: Odds, material: Material, max_steps: u32) -> Bool {
  opaque

  share = material.absorption / (material.scattering + material.absorption)
  error = (F64(odds) / 2_147_483_648.0 - share).abs()
  error <= 0.000_3 * share or error * F64(max_steps) <= 0.000_3
}

fn mean_free_path(paths_across: F64, size: F64) -> F32 {
  proved require 0.0 <= paths_across <= 200_000.000_000_001 and (size == 1.0 or size == 2.0)
  claim size == 1.0 or result >= 0.99e-5
  claim paths_across < 1e-30 or is_within_one_percent(F64(result), size / paths_across)

  if paths_across == 0.0 { F32.infinity() } else { F32(size / paths_across) }
}

fn absorption_odds(material: Material) -> Odds {
  claim if material.absorption != 0.0 {
    every max_steps: u32 {
      material.is_too_faint(max_steps) or is_fine_enough(result, material, max_steps)
    }
  }

  if material.absorption == 0.0 { return 0 }

  share = material.absorption / (material.scattering + material.absorption)
  odds = (share * F64(chance.always)).round().to_int(0, chance.always)
    else panic("a share of two rates is between 0 and 1")
  prove -0.1 <= share <= 1.1
  prove F64(u32(odds)) == (share * 2_147_483_648.0).round()
  prove (F64(u32(odds)) - share * 2_147_483_648.0).abs() <= 0.51
  prove every max_steps: u32 {
    material.is_too_faint(max_steps) or is_fine_enough(u32(odds), material, max_steps)
  } by {
    share_is_kept(share, u32(odds), max_steps)
  }

  u32(odds)
}

// The outside is divided into bands of equal height, from the bottom to the rim. On a sphere or a
// cylinder, those have equal areas too.
pub const band_count = 8
pub type Band = Int where 0 <= it < band_count

// The clamp is for a height that rounding has put just past either end.
pub inline fn Scene.band_at(self, z: F32) -> Band {
  top = if @rim < 1.0 { @rim } else { 1.0 }
  depth: F32 = if @shape is :globe { 1.0 } else { 0.0 }  // How far below the origin the table is.
  ((z + depth) * (F32(band_count) / (top + depth))).to_int_clamped(0, band_count - 1)
}
