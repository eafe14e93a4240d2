// A lantern in the units and the 32-bit numbers that its photons are followed in.
part proofs/scene

import ./chance { Odds }
import ./lantern { Lantern, Material, Shape }

// Positions are 32-bit floats, good to about 1e-7 of the radius. A wall or a mean free path has to
// be much longer than that, or rounding would decide where the photons go. So a lantern's size may
// be at most 200,000 of either, or of a cylinder's base. The fraction lets in a figure that's on
// the limit as it was typed.
const finest_detail = 200_000.000_000_001

// The same goes for the cap that's sliced off, so a rim may be up to this share of the diameter.
const highest_rim = 0.999_995_000_000_001

pub type Problem =
  | too_flat
  | no_size
  | bad_height
  | cap_too_thin
  | negative_rate
  | too_dense
  | wall_too_thin
  | base_too_thin
  | no_hollow
  | flame_outside
  | flame_too_high

pub table message(problem: Problem, shape: Shape) -> Str {
  :too_flat       | _         => "the diameter can't be more than 100 times the height"
  :no_size        | _         => "the diameter must be above 0"
  :bad_height     | :globe    => "the height must be above 0, and no more than the diameter"
  :bad_height     | :cylinder => "the height must be above 0"
  :cap_too_thin   | _         => "the height must equal the diameter, or be at least 1/200,000 of it lower"
  :negative_rate  | _         => "scattering and absorption can't be negative"
  :too_dense      | :globe    => "(scattering + absorption) * diameter can't be above 200,000"
  :too_dense      | :cylinder => "the mean free path must be at least 1/200,000 of both the diameter and the height"
  :wall_too_thin  | :globe    => "the wall must be at least 1/200,000 of the diameter"
  :wall_too_thin  | :cylinder => "the wall must be at least 1/200,000 of both the diameter and the height"
  :base_too_thin  | _         => "the base must be at least 1/200,000 of both the diameter and the height"
  :no_hollow      | _         => "the wall leaves no hollow inside"
  :flame_outside  | :globe    => "the flame must be in the hollow, clear of the wall and below the rim"
  :flame_outside  | :cylinder => "the flame must be above the base and below the rim"
  :flame_too_high | :globe    => "the flame must be at least 1/1,000 of the diameter below the rim and the hollow's top"
  :flame_too_high | :cylinder => "the flame must be below the rim by at least 1/1,000 of both the diameter and the height"
}

pub fn Problem.is_about_flame(self) -> Bool { self is :flame_outside | :flame_too_high }

// In the same units as a Scene. z points up.
pub data Point { x: F32, y: F32, z: F32 }

// One lantern, as its photons see it. A globe's center is at the origin, and its outer radius is 1.
// A cylinder stands on the origin, and the larger of its diameter and height is 1.
pub type Scene {
  pub readonly shape: Shape,
  pub readonly hollow_squared: F32,   // The square of the inner radius.
  pub readonly outside_squared: F32,  // The square of the outer radius.
  pub readonly floor: F32,            // The top of a cylinder's base. A globe doesn't use this.
  pub readonly rim: F32,              // This is infinite in a closed globe, so nothing is above it.
  pub readonly flame: F32,
  pub readonly mean_free_path: F32 = F32.infinity(),  // This is infinite in a clear material.
  pub readonly absorption_odds: Odds = 0,  // The chance that a collision absorbs the photon.
}
  where 0.0 <= hollow_squared < 1.0
    and -1.0 <= flame <= 1.0
    and flame <= rim
    and mean_free_path > 0.0
    and outside_squared > 0.0
    and (shape is :globe or rim <= 1.0)

// What each refusal tells the user.
pub spec fn has_problem(lantern: Lantern, problem: Problem) -> Bool {
  Lantern { shape, diameter, height, flame, wall, base, material } = lantern
  match (problem, shape) {
    (:no_size, _) => not (diameter > 0.0)
    (:bad_height, :globe) => not (0.0 < height <= diameter)
    (:bad_height, :cylinder) => not (height > 0.0)
    (:cap_too_thin, _) => shape is :globe and lantern.is_cap_too_thin()
    (:negative_rate, _) => not (material.scattering >= 0.0 and material.absorption >= 0.0)
    (:too_dense, _) => lantern.is_too_dense()
    (:wall_too_thin, _) => lantern.is_too_thin(wall)
    (:base_too_thin, _) => shape is :cylinder and lantern.is_too_thin(base)
    (:no_hollow, _) => not (wall < diameter - wall)
    (:flame_outside, :globe) => not (wall < flame < min(diameter - wall, height))
    (:flame_outside, :cylinder) => not (base < flame < height)
    (:too_flat | :flame_too_high, _) => false  // An Outline decides these.
  }
}

// Each test is written so that a NaN fails it.
fn check(lantern: Lantern) {
  claim succeeds == lantern.is_allowed()
  claim every problem: Problem {
    if fails problem { has_problem(lantern, problem) }
  }

  Lantern { shape, diameter, height, wall, base, material, .. } = lantern
  if not (diameter > 0.0) { fail Problem.no_size }
  if not (height > 0.0) or (shape is :globe and height > diameter) { fail Problem.bad_height }
  if shape is :globe and not (lantern.is_closed() or height / diameter <= highest_rim) {
    fail Problem.cap_too_thin
  }

  if not (material.scattering >= 0.0 and material.absorption >= 0.0) { fail Problem.negative_rate }
  if not (lantern.paths_across() <= finest_detail) { fail Problem.too_dense }
  if not is_thick_enough(wall, lantern) { fail Problem.wall_too_thin }
  if shape is :cylinder and not is_thick_enough(base, lantern) { fail Problem.base_too_thin }
  if not (wall < diameter - wall) { fail Problem.no_hollow }
  if not is_flame_inside(lantern) { fail Problem.flame_outside }
}

fn is_thick_enough(length: F64, lantern: Lantern) -> Bool {
  length / lantern.size() * finest_detail >= 1.0
}

fn is_flame_inside(lantern: Lantern) -> Bool {
  lantern.flame < lantern.height and match lantern.shape {
    :globe => lantern.wall < lantern.flame < lantern.diameter - lantern.wall
    :cylinder => lantern.base < lantern.flame
  }
}

pub fn Scene.new(lantern: Lantern) -> Scene {
  claim succeeds == lantern.is_allowed()
  claim every problem: Problem {
    if fails problem { has_problem(lantern, problem) }
  }

  tested claim never panics
  claim if succeeds { result.shape == lantern.shape }
  claim if succeeds and lantern.material.absorption == 0.0 { result.absorption_odds == 0 }
  claim if succeeds and lantern.shape is :globe and lantern.height == lantern.diameter {
    result.is_closed()
  }

  claim every max_steps: u32 {
    if succeeds and not lantern.material.is_too_faint(max_steps) {
      result.absorbs_like(lantern.material, max_steps)
    }
  }

  // No wall or mean free path is under 80 roundings of a position, and no flame is in the wall.
  claim if succeeds and lantern.shape is :globe and 1e-6 <= lantern.diameter <= 1e6 {
    result.hollow_squared <= 0.999_981
      and result.mean_free_path >= 0.99e-5
      and result.flame * result.flame <= result.hollow_squared + 1e-6
  }

  claim if succeeds and 1e-6 <= lantern.longest_side() <= 1e6 { result.is_true_to(lantern) }

  check(lantern)

  // `size` is the lantern's, in the scene's units.
  (clear, size) = match lantern.shape {
    :globe => (Scene.clear_globe(lantern), 2.0)
    :cylinder => (Scene.clear_cylinder(lantern), 1.0)
  }

  paths_across = lantern.paths_across()
  prove if paths_across > 0.0 { size / paths_across >= size / 200_000.000_000_001 }
  Scene {
    ..clear,
    mean_free_path: if paths_across == 0.0 { F32.infinity() } else { F32(size / paths_across) },
    absorption_odds: absorption_odds(lantern.material),
  }
}

fn Scene.clear_globe(globe: Lantern) -> Scene {
  proved require globe.shape is :globe and globe.is_allowed()
  claim if 1e-6 <= globe.diameter <= 1e6 {
    result.is_true_to_globe(globe)
      and result.hollow_squared <= 0.999_981
      and result.flame * result.flame <= result.hollow_squared + 1e-6
  }

  wall = in_radii(globe.wall, globe)
  flame = in_radii(globe.flame, globe)
  height = in_radii(globe.height, globe)
  hollow = 1.0 - wall
  prove if 1e-6 <= globe.diameter <= 1e6 { -1e-9 <= hollow <= 0.999_990_1 }
  prove if 1e-6 <= globe.diameter <= 1e6 { (flame - 1.0).abs() <= hollow + 1e-9 }
  proof if 1e-6 <= globe.diameter <= 1e6 {
    wall_is_kept(wall)
    height_is_kept(flame)
    height_is_kept(height)
  }

  Scene {
    shape: :globe,
    hollow_squared: F32(hollow * hollow),
    outside_squared: 1.0,
    floor: 0.0,
    rim: if globe.is_closed() { F32.infinity() } else { F32(height - 1.0) },
    flame: F32(flame - 1.0),
  }
}

fn in_radii(length: F64, globe: Lantern) -> F64 { length / globe.diameter * 2.0 }

fn Scene.clear_cylinder(cup: Lantern) -> Scene {
  proved require cup.shape is :cylinder and cup.is_allowed()
  claim if 1e-6 <= cup.longest_side() <= 1e6 { result.is_true_to_cylinder(cup) }

  size = cup.size()
  outside = cup.diameter / size / 2.0
  hollow = outside - cup.wall / size
  proof if 1e-6 <= size <= 1e6 {
    side_is_kept(outside, cup.wall / size)
    length_is_kept(cup.base / size)
    length_is_kept(cup.flame / size)
    length_is_kept(cup.height / size)
  }

  Scene {
    shape: :cylinder,
    hollow_squared: F32(hollow * hollow),
    outside_squared: F32(outside * outside),
    floor: F32(cup.base / size),
    rim: F32(cup.height / size),
    flame: F32(cup.flame / size),
  }
}

// The scene is the lantern that was asked for, and rounding has spoiled none of its thin parts.
spec fn Scene.is_true_to(self, lantern: Lantern) -> Bool {
  match lantern.shape {
    :globe => @is_true_to_globe(lantern) and @is_true_to_material(lantern, 2.0)
    :cylinder => @is_true_to_cylinder(lantern) and @is_true_to_material(lantern, 1.0)
  }
}

spec fn Scene.is_true_to_globe(self, globe: Lantern) -> Bool {
  height = globe.height / globe.diameter * 2.0
  is_within_one_percent(1.0 - F64(@hollow_squared).sqrt(), globe.wall / globe.diameter * 2.0)
    and (F64(@flame) - (globe.flame / globe.diameter * 2.0 - 1.0)).abs() <= 1e-7
    and (globe.height == globe.diameter or is_within_one_percent(1.0 + F64(@rim), height))
    and (globe.height == globe.diameter or is_within_one_percent(1.0 - F64(@rim), 2.0 - height))
}

spec fn Scene.is_true_to_cylinder(self, cup: Lantern) -> Bool {
  size = max(cup.diameter, cup.height)
  radius = F64(@outside_squared).sqrt()
  is_within_one_percent(radius, cup.diameter / size / 2.0)
    and is_within_one_percent(radius - F64(@hollow_squared).sqrt(), cup.wall / size)
    and is_within_one_percent(F64(@floor), cup.base / size)
    and is_within_one_percent(F64(@rim), cup.height / size)
    and (F64(@flame) - cup.flame / size).abs() <= 1e-7
    and @floor <= @flame <= @rim
}

// `size` is the lantern's, in the scene's units.
spec fn Scene.is_true_to_material(self, lantern: Lantern, size: F64) -> Bool {
  rate = lantern.material.scattering + lantern.material.absorption
  paths_across = rate * lantern.longest_side()
  paths_across < 1e-30 or is_within_one_percent(F64(@mean_free_path), size / paths_across)
}

spec fn is_within_one_percent(kept: F64, asked: F64) -> Bool {
  (kept - asked).abs() <= asked / 100.0
}

// A globe only touches the table, so nothing gets under one.
pub inline fn Scene.is_under_base(self, z: F32) -> Bool { @shape is :cylinder and z < 0.0 }

pub spec fn Scene.is_closed(self) -> Bool { @rim == F32.infinity() }

// This is equal for lanterns that differ only in their walls and bases.
pub fn Scene.apart_from_wall(self) -> Scene { Scene { ..self, hollow_squared: 0.0, floor: 0.0 } }

pub fn Scene.is_like(self, other: Scene) -> Bool { @apart_from_wall() == other.apart_from_wall() }

pub spec fn Scene.with_wall(self, hollow_squared: F32, floor: F32) -> Scene {
  if 0.0 <= hollow_squared < 1.0 { Scene { ..self, hollow_squared, floor } } else { self }
}

// Rounding the odds moves the share of the light that's absorbed by under 0.03 points. Either the
// error is small beside the chance itself, or no walk is long enough for it to add up.
pub spec fn Scene.absorbs_like(self, material: Material, max_steps: u32) -> Bool {
  if material.absorption == 0.0 { return @absorption_odds == 0 }
  is_fine_enough(@absorption_odds, material, max_steps)
}

spec fn is_fine_enough(odds: Odds, material: Material, max_steps: u32) -> Bool {
  opaque

  share = material.absorption / (material.scattering + material.absorption)
  error = (F64(odds) / 2_147_483_648.0 - share).abs()
  error <= 0.000_3 * share or error * F64(max_steps) <= 0.000_3
}

fn absorption_odds(material: Material) -> Odds {
  claim if material.absorption != 0.0 {
    every max_steps: u32 {
      material.is_too_faint(max_steps) or is_fine_enough(result, material, max_steps)
    }
  }

  if material.absorption == 0.0 { return 0 }

  share = material.absorption / (material.scattering + material.absorption)
  odds = (share * F64(chance.always)).round().to_int(0, chance.always)
    else panic("a share of two rates is between 0 and 1")
  prove -0.1 <= share <= 1.1
  prove F64(u32(odds)) == (share * 2_147_483_648.0).round()
  prove (F64(u32(odds)) - share * 2_147_483_648.0).abs() <= 0.51
  prove every max_steps: u32 {
    material.is_too_faint(max_steps) or is_fine_enough(u32(odds), material, max_steps)
  } by {
    share_is_kept(share, u32(odds), max_steps)
  }

  u32(odds)
}

// The outside is divided into bands of equal height, from the bottom to the rim. On a sphere or a
// cylinder, those have equal areas too.
pub const band_count = 8
pub type Band = Int where 0 <= it < band_count

// The clamp is for a height that rounding has put just past either end.
pub inline fn Scene.band_at(self, z: F32) -> Band {
  top = if @rim < 1.0 { @rim } else { 1.0 }
  depth: F32 = if @shape is :globe { 1.0 } else { 0.0 }  // How far below the origin the table is.
  ((z + depth) * (F32(band_count) / (top + depth))).to_int_clamped(0, band_count - 1)
}
