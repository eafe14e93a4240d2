// The lantern: a hollow globe with its top sliced off, or an open cup, with a flame on its axis.
part proofs/scene

import ./chance { Odds }

pub type Shape = globe | cylinder

// In millimeters. `diameter` is the outside's, and heights are measured from the table.
pub data Globe { diameter: F64, height: F64, flame: F64 }
pub data Cylinder { diameter: F64, height: F64, flame: F64, base: F64 }

// How often light is scattered and absorbed, per millimeter that it travels.
pub data Material { scattering: F64, absorption: F64 }

// Positions are 32-bit floats, good to about 1e-7 of the radius. A wall or a mean free path has to
// be much longer than that, or rounding would decide where the photons go. So the diameter may be
// at most 200,000 of either. The fraction lets in a figure that's on the limit as it was typed.
// In a cylinder, this goes for the base and the height too.
const finest_detail = 200_000.000_000_001

// The same goes for the cap that's sliced off, so a rim may be up to this share of the diameter.
const highest_rim = 0.999_995_000_000_001

pub table Problem  | message: Str {
  no_size          | "the diameter must be above 0"
  bad_height       | "the height must be above 0, and no more than the diameter"
  cap_too_thin     | "the height must equal the diameter, or be at least 1/200,000 of it lower"
  negative_rate    | "scattering and absorption can't be negative"
  too_dense        | "(scattering + absorption) * diameter can't be above 200,000"
  wall_too_thin    | "the wall must be at least 1/200,000 of the diameter"
  no_hollow        | "the wall leaves no hollow inside"
  flame_outside    | "the flame must be in the hollow, clear of the wall and below the rim"
  no_height        | "the height must be above 0"
  cup_too_dense    | "the mean free path must be at least 1/200,000 of both the diameter and the height"
  side_too_thin    | "the wall must be at least 1/200,000 of both the diameter and the height"
  base_too_thin    | "the base must be at least 1/200,000 of both the diameter and the height"
  flame_not_in_cup | "the flame must be above the base and below the rim"
  too_flat         | "the diameter can't be more than 100 times the height"
  flame_near_top   | "the flame must be at least 1/1,000 of the diameter below the rim and the hollow's top"
  flame_near_rim   | "the flame must be below the rim by at least 1/1,000 of both the diameter and the height"
}

pub fn Problem.is_about_flame(self) -> Bool {
  self is :flame_outside | :flame_not_in_cup | :flame_near_top | :flame_near_rim
}

// In the same units as a Scene. z points up.
pub data Point { x: F32, y: F32, z: F32 }

// One lantern, as its photons see it. A globe's center is at the origin, and its outer radius is 1.
// A cylinder stands on the origin, and the larger of its diameter and height is 1.
pub type Scene {
  pub readonly shape: Shape,
  pub readonly hollow_squared: F32,   // The square of the inner radius.
  pub readonly outside_squared: F32,  // The square of the outer radius.
  pub readonly floor: F32,            // The top of a cylinder's base. A globe doesn't use this.
  pub readonly rim: F32,              // This is infinite in a closed globe, so nothing is above it.
  pub readonly flame: F32,
  pub readonly mean_free_path: F32,    // This is infinite in a clear material.
  pub readonly absorption_odds: Odds,  // The chance that a collision absorbs the photon.
}
  where 0.0 <= hollow_squared < 1.0
    and -1.0 <= flame <= 1.0
    and flame <= rim
    and mean_free_path > 0.0
    and outside_squared > 0.0
    and (shape is :globe or rim <= 1.0)

// The flame has room inside the wall and below the rim, and the material doesn't make light.
pub spec fn can_be_built(globe: Globe, material: Material, wall: F64) -> Bool {
  0.0 < wall < globe.flame < globe.height <= globe.diameter
    and globe.flame < globe.diameter - wall
    and material.scattering >= 0.0
    and material.absorption >= 0.0
}

spec fn is_too_thin(globe: Globe, wall: F64) -> Bool {
  not (wall / globe.diameter * 200_000.000_000_001 >= 1.0)
}

spec fn is_cap_too_thin(globe: Globe) -> Bool {
  globe.height != globe.diameter and not (globe.height / globe.diameter <= 0.999_995_000_000_001)
}

spec fn is_too_dense(globe: Globe, material: Material) -> Bool {
  not ((material.scattering + material.absorption) * globe.diameter <= 200_000.000_000_001)
}

pub spec fn is_allowed(globe: Globe, material: Material, wall: F64) -> Bool {
  can_be_built(globe, material, wall)
    and not (is_too_thin(globe, wall) or is_cap_too_thin(globe) or is_too_dense(globe, material))
}

// What each refusal tells the user.
pub spec fn is_true_of(problem: Problem, globe: Globe, material: Material, wall: F64) -> Bool {
  match problem {
    :no_size => not (globe.diameter > 0.0)
    :bad_height => not (0.0 < globe.height <= globe.diameter)
    :cap_too_thin => is_cap_too_thin(globe)
    :negative_rate => not (material.scattering >= 0.0 and material.absorption >= 0.0)
    :too_dense => is_too_dense(globe, material)
    :wall_too_thin => is_too_thin(globe, wall)
    :no_hollow => not (wall < globe.diameter - wall)
    :flame_outside => not (wall < globe.flame < min(globe.diameter - wall, globe.height))
    :no_height | :cup_too_dense | :side_too_thin | :base_too_thin | :flame_not_in_cup => false
    :too_flat | :flame_near_top | :flame_near_rim => false  // An Outline decides these.
  }
}

spec fn is_within_one_percent(kept: F64, asked: F64) -> Bool {
  (kept - asked).abs() <= asked / 100.0
}

// The scene is the lantern that was asked for, and rounding has spoiled none of its thin parts.
spec fn Scene.is_true_to(self, globe: Globe, material: Material, wall: F64) -> Bool {
  height = globe.height / globe.diameter * 2.0
  paths_across = (material.scattering + material.absorption) * globe.diameter
  is_within_one_percent(1.0 - F64(@hollow_squared).sqrt(), wall / globe.diameter * 2.0)
    and (F64(@flame) - (globe.flame / globe.diameter * 2.0 - 1.0)).abs() <= 1e-7
    and (globe.height == globe.diameter or is_within_one_percent(1.0 + F64(@rim), height))
    and (globe.height == globe.diameter or is_within_one_percent(1.0 - F64(@rim), 2.0 - height))
    and (paths_across < 1e-30 or is_within_one_percent(F64(@mean_free_path), 2.0 / paths_across))
}

pub fn Scene.new(globe: Globe, material: Material, wall: F64) -> Scene {
  claim succeeds == is_allowed(globe, material, wall)
  claim every problem: Problem {
    if fails problem { is_true_of(problem, globe, material, wall) }
  }

  tested claim never panics
  claim if succeeds { result.shape is :globe }
  claim if succeeds and material.absorption == 0.0 { result.absorption_odds == 0 }
  claim if succeeds and globe.height == globe.diameter { result.is_closed() }

  claim every max_steps: u32 {
    if succeeds and not material.is_too_faint(max_steps) {
      result.absorbs_like(material, max_steps)
    }
  }

  // No wall or mean free path is under 80 roundings of a position, and no flame is in the wall.
  claim if succeeds and 1e-6 <= globe.diameter <= 1e6 {
    result.hollow_squared <= 0.999_981
      and result.mean_free_path >= 0.99e-5
      and result.flame * result.flame <= result.hollow_squared + 1e-6
  }

  claim if succeeds and 1e-6 <= globe.diameter <= 1e6 { result.is_true_to(globe, material, wall) }

  // Each test is written so that a NaN fails it.
  if not (globe.diameter > 0.0) { fail Problem.no_size }
  if not (0.0 < globe.height <= globe.diameter) { fail Problem.bad_height }
  if not (globe.is_closed() or globe.height / globe.diameter <= highest_rim) {
    fail Problem.cap_too_thin
  }

  if not (material.scattering >= 0.0 and material.absorption >= 0.0) { fail Problem.negative_rate }

  paths_across = (material.scattering + material.absorption) * globe.diameter
  if not (paths_across <= finest_detail) { fail Problem.too_dense }
  if not (wall / globe.diameter * finest_detail >= 1.0) { fail Problem.wall_too_thin }
  if not (wall < globe.diameter - wall) { fail Problem.no_hollow }
  if not (wall < globe.flame < globe.diameter - wall and globe.flame < globe.height) {
    fail Problem.flame_outside
  }

  hollow = 1.0 - globe.in_radii(wall)
  prove if paths_across > 0.0 { 2.0 / paths_across >= 2.0 / finest_detail }
  prove if 1e-6 <= globe.diameter <= 1e6 { -1e-9 <= hollow <= 0.999_990_1 }
  prove if 1e-6 <= globe.diameter <= 1e6 {
    (globe.in_radii(globe.flame) - 1.0).abs() <= hollow + 1e-9
  }

  proof if 1e-6 <= globe.diameter <= 1e6 {
    wall_is_kept(globe.in_radii(wall))
    height_is_kept(globe.in_radii(globe.flame))
    height_is_kept(globe.in_radii(globe.height))
  }

  Scene {
    shape: :globe,
    hollow_squared: F32(hollow * hollow),
    outside_squared: 1.0,
    floor: 0.0,
    rim: if globe.is_closed() { F32.infinity() } else { F32(globe.in_radii(globe.height) - 1.0) },
    flame: F32(globe.in_radii(globe.flame) - 1.0),
    mean_free_path: if paths_across == 0.0 { F32.infinity() } else { F32(2.0 / paths_across) },
    absorption_odds: absorption_odds(material),
  }
}

fn Globe.in_radii(self, length: F64) -> F64 { length / @diameter * 2.0 }
fn Globe.is_closed(self) -> Bool { @height == @diameter }

// The flame has room inside the wall, above the base and below the rim, the material doesn't make
// light, and nothing is too fine to simulate.
pub spec fn Cylinder.is_allowed(self, material: Material, wall: F64) -> Bool {
  0.0 < wall < @diameter - wall
    and 0.0 < @base < @flame < @height
    and material.scattering >= 0.0
    and material.absorption >= 0.0
    and not (@is_too_thin(wall) or @is_too_thin(@base) or @is_too_dense(material))
}

spec fn Cylinder.is_too_thin(self, length: F64) -> Bool {
  not (length / max(@diameter, @height) * 200_000.000_000_001 >= 1.0)
}

spec fn Cylinder.is_too_dense(self, material: Material) -> Bool {
  not ((material.scattering + material.absorption) * max(@diameter, @height) <= 200_000.000_000_001)
}

// What each refusal tells the user.
pub spec fn Cylinder.has_problem(self, problem: Problem, material: Material, wall: F64) -> Bool {
  match problem {
    :no_size => not (@diameter > 0.0)
    :no_height => not (@height > 0.0)
    :negative_rate => not (material.scattering >= 0.0 and material.absorption >= 0.0)
    :cup_too_dense => @is_too_dense(material)
    :side_too_thin => @is_too_thin(wall)
    :base_too_thin => @is_too_thin(@base)
    :no_hollow => not (wall < @diameter - wall)
    :flame_not_in_cup => not (@base < @flame < @height)
    :bad_height | :cap_too_thin | :too_dense | :wall_too_thin | :flame_outside => false
    :too_flat | :flame_near_top | :flame_near_rim => false  // An Outline decides these.
  }
}

// The scene is the cylinder that was asked for, and rounding has spoiled none of its thin parts.
spec fn Scene.is_true_to_cup(self, cup: Cylinder, material: Material, wall: F64) -> Bool {
  size = max(cup.diameter, cup.height)
  radius = F64(@outside_squared).sqrt()
  paths_across = (material.scattering + material.absorption) * size
  is_within_one_percent(radius, cup.diameter / size / 2.0)
    and is_within_one_percent(radius - F64(@hollow_squared).sqrt(), wall / size)
    and is_within_one_percent(F64(@floor), cup.base / size)
    and is_within_one_percent(F64(@rim), cup.height / size)
    and (F64(@flame) - cup.flame / size).abs() <= 1e-7
    and @floor <= @flame <= @rim
    and (paths_across < 1e-30 or is_within_one_percent(F64(@mean_free_path), 1.0 / paths_across))
}

pub fn Scene.of_cylinder(cup: Cylinder, material: Material, wall: F64) -> Scene {
  claim succeeds == cup.is_allowed(material, wall)
  claim every problem: Problem {
    if fails problem { cup.has_problem(problem, material, wall) }
  }

  tested claim never panics
  claim if succeeds { result.shape is :cylinder }
  claim if succeeds and material.absorption == 0.0 { result.absorption_odds == 0 }
  claim every max_steps: u32 {
    if succeeds and not material.is_too_faint(max_steps) {
      result.absorbs_like(material, max_steps)
    }
  }

  claim if succeeds and 1e-6 <= max(cup.diameter, cup.height) <= 1e6 {
    result.is_true_to_cup(cup, material, wall)
  }

  // Each test is written so that a NaN fails it.
  if not (cup.diameter > 0.0) { fail Problem.no_size }
  if not (cup.height > 0.0) { fail Problem.no_height }
  if not (material.scattering >= 0.0 and material.absorption >= 0.0) { fail Problem.negative_rate }

  size = max(cup.diameter, cup.height)
  paths_across = (material.scattering + material.absorption) * size
  if not (paths_across <= finest_detail) { fail Problem.cup_too_dense }
  if not (wall / size * finest_detail >= 1.0) { fail Problem.side_too_thin }
  if not (cup.base / size * finest_detail >= 1.0) { fail Problem.base_too_thin }
  if not (wall < cup.diameter - wall) { fail Problem.no_hollow }
  if not (cup.base < cup.flame < cup.height) { fail Problem.flame_not_in_cup }

  outside = cup.diameter / size / 2.0
  hollow = outside - wall / size
  prove if paths_across > 0.0 { 1.0 / paths_across >= 1.0 / finest_detail }
  proof if 1e-6 <= size <= 1e6 {
    side_is_kept(outside, wall / size)
    length_is_kept(cup.base / size)
    length_is_kept(cup.flame / size)
    length_is_kept(cup.height / size)
  }

  Scene {
    shape: :cylinder,
    hollow_squared: F32(hollow * hollow),
    outside_squared: F32(outside * outside),
    floor: F32(cup.base / size),
    rim: F32(cup.height / size),
    flame: F32(cup.flame / size),
    mean_free_path: if paths_across == 0.0 { F32.infinity() } else { F32(1.0 / paths_across) },
    absorption_odds: absorption_odds(material),
  }
}

// A globe only touches the table, so nothing gets under one.
pub inline fn Scene.is_under_base(self, z: F32) -> Bool { @shape is :cylinder and z < 0.0 }

pub spec fn Scene.is_closed(self) -> Bool { @rim == F32.infinity() }

// This is equal for lanterns that differ only in their walls and bases.
pub fn Scene.apart_from_wall(self) -> Scene { Scene { ..self, hollow_squared: 0.0, floor: 0.0 } }

pub fn Scene.is_like(self, other: Scene) -> Bool { @apart_from_wall() == other.apart_from_wall() }

pub spec fn Scene.with_wall(self, hollow_squared: F32, floor: F32) -> Scene {
  if 0.0 <= hollow_squared < 1.0 { Scene { ..self, hollow_squared, floor } } else { self }
}

// Rounding the odds moves the share of the light that's absorbed by under 0.03 points. Either the
// error is small beside the chance itself, or no walk is long enough for it to add up.
pub spec fn Scene.absorbs_like(self, material: Material, max_steps: u32) -> Bool {
  if material.absorption == 0.0 { return @absorption_odds == 0 }
  is_fine_enough(@absorption_odds, material, max_steps)
}

spec fn is_fine_enough(odds: Odds, material: Material, max_steps: u32) -> Bool {
  opaque

  share = material.absorption / (material.scattering + material.absorption)
  error = (F64(odds) / 2_147_483_648.0 - share).abs()
  error <= 0.000_3 * share or error * F64(max_steps) <= 0.000_3
}

// Odds are good to 2^-32 a collision, which matters if they're tiny and the walks are very long.
// The limit is just under a millionth, to let in an absorption that's a millionth of the
// scattering.
pub fn Material.is_too_faint(self, max_steps: u32) -> Bool {
  max_steps > 1_000_000
    and @absorption != 0.0
    and @absorption / (@scattering + @absorption) < 0.999_998e-6
}

fn absorption_odds(material: Material) -> Odds {
  claim if material.absorption != 0.0 {
    every max_steps: u32 {
      material.is_too_faint(max_steps) or is_fine_enough(result, material, max_steps)
    }
  }

  if material.absorption == 0.0 { return 0 }

  share = material.absorption / (material.scattering + material.absorption)
  odds = (share * F64(chance.always)).round().to_int(0, chance.always)
    else panic("a share of two rates is between 0 and 1")
  prove -0.1 <= share <= 1.1
  prove F64(u32(odds)) == (share * 2_147_483_648.0).round()
  prove (F64(u32(odds)) - share * 2_147_483_648.0).abs() <= 0.51
  prove every max_steps: u32 {
    material.is_too_faint(max_steps) or is_fine_enough(u32(odds), material, max_steps)
  } by {
    share_is_kept(share, u32(odds), max_steps)
  }

  u32(odds)
}

// The outside is divided into bands of equal height, from the bottom to the rim. On a sphere or a
// cylinder, those have equal areas too.
pub const band_count = 8
pub type Band = Int where 0 <= it < band_count

// The clamp is for a height that rounding has put just past either end.
pub inline fn Scene.band_at(self, z: F32) -> Band {
  top = if @rim < 1.0 { @rim } else { 1.0 }
  depth: F32 = if @shape is :globe { 1.0 } else { 0.0 }  // How far below the origin the table is.
  ((z + depth) * (F32(band_count) / (top + depth))).to_int_clamped(0, band_count - 1)
}
