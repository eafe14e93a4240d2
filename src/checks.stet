// Every reason to refuse a run whose options could be read: the checks, in the order that they're
// made, and what each tells the user.
import printf
import ./lantern { Lantern, Shape }
import ./options { Options }
import ./outline { Outline }

// Positions are 32-bit floats, good to about 1e-7 of the radius. A wall or a mean free path has to
// be much longer than that, or rounding would decide where the photons go. So a lantern's size may
// be at most 200,000 of either, or of a cylinder's base. The fraction lets in a figure that's on
// the limit as it was typed.
const finest_detail = 200_000.000_000_001

// The same goes for the cap that's sliced off, so a rim may be up to this share of the diameter.
const highest_rim = 0.999_995_000_000_001

pub type Refusal = of_wall(wall: F64, problem: Problem) | too_faint

pub type Problem =
  | too_flat
  | no_size
  | bad_height
  | cap_too_thin
  | negative_rate
  | too_dense
  | wall_too_thin
  | base_too_thin
  | no_hollow
  | flame_outside
  | flame_too_high

// Fails with the first problem of the first wall that has one, and only then looks at the step
// limit.
pub fn check(options: Options, walls: [F64]) fails Refusal {
  claim succeeds == (not options.is_too_faint() and every wall in walls { options.allows(wall) })
  claim if fails Refusal.too_faint { options.is_too_faint() }
  claim if fails Refusal.of_wall(wall, problem) {
    not options.allows(wall)
      and has_problem(options, wall, problem)
      and any listed in walls { identical(listed, wall) }
  }

  typed = options.outline()
  for done, wall in walls {
    invariant every at in 0..done { options.allows(walls[at]) }

    check_wall(options.lantern(wall), typed) catch problem { fail Refusal.of_wall(wall, problem) }
  }

  if options.is_too_faint() { fail Refusal.too_faint }
}

// `typed` is the same lantern without rounding. Each test of a float is written so that a NaN
// fails.
fn check_wall(lantern: Lantern, typed: Outline) {
  Lantern { shape, diameter, height, wall, base, material, .. } = lantern
  if typed.is_too_flat() { fail Problem.too_flat }
  if not (diameter > 0.0) { fail Problem.no_size }
  if not (height > 0.0) or (shape is :globe and height > diameter) { fail Problem.bad_height }
  if shape is :globe and not (lantern.is_closed() or height / diameter <= highest_rim) {
    fail Problem.cap_too_thin
  }

  if not (material.scattering >= 0.0 and material.absorption >= 0.0) { fail Problem.negative_rate }
  if not (lantern.paths_across() <= finest_detail) { fail Problem.too_dense }
  if not is_thick_enough(wall, lantern) { fail Problem.wall_too_thin }
  if shape is :cylinder and not is_thick_enough(base, lantern) { fail Problem.base_too_thin }
  if not (wall < diameter - wall) { fail Problem.no_hollow }
  if not is_flame_inside(lantern) { fail Problem.flame_outside }
  if typed.is_flame_too_high(wall) { fail Problem.flame_too_high }
}

fn is_thick_enough(length: F64, lantern: Lantern) -> Bool {
  length / lantern.size() * finest_detail >= 1.0
}

fn is_flame_inside(lantern: Lantern) -> Bool {
  lantern.flame < lantern.height and match lantern.shape {
    :globe => lantern.wall < lantern.flame < lantern.diameter - lantern.wall
    :cylinder => lantern.base < lantern.flame
  }
}

pub fn Refusal.explain(self, options: Options) -> Text {
  match self {
    :of_wall(wall, problem) => {
      reason = "can't try a wall of {wall} mm: {message(problem, options.shape)}"
      is_about_flame = problem is :flame_outside | :flame_too_high
      if is_about_flame and options.flame is none {
        "{reason}. {flame_advice(options)}"
      } else {
        reason
      }
    }
    :too_faint => "--max-steps can't be above 1,000,000 if absorption is under a millionth of scattering, but not 0"
  }
}

table message(problem: Problem, shape: Shape) -> Str {
  :too_flat       | _         => "the diameter can't be more than 100 times the height"
  :no_size        | _         => "the diameter must be above 0"
  :bad_height     | :globe    => "the height must be above 0, and no more than the diameter"
  :bad_height     | :cylinder => "the height must be above 0"
  :cap_too_thin   | _         => "the height must equal the diameter, or be at least 1/200,000 of it lower"
  :negative_rate  | _         => "scattering and absorption can't be negative"
  :too_dense      | :globe    => "(scattering + absorption) * diameter can't be above 200,000"
  :too_dense      | :cylinder => "the mean free path must be at least 1/200,000 of both the diameter and the height"
  :wall_too_thin  | :globe    => "the wall must be at least 1/200,000 of the diameter"
  :wall_too_thin  | :cylinder => "the wall must be at least 1/200,000 of both the diameter and the height"
  :base_too_thin  | _         => "the base must be at least 1/200,000 of both the diameter and the height"
  :no_hollow      | _         => "the wall leaves no hollow inside"
  :flame_outside  | :globe    => "the flame must be in the hollow, clear of the wall and below the rim"
  :flame_outside  | :cylinder => "the flame must be above the base and below the rim"
  :flame_too_high | :globe    => "the flame must be at least 1/1,000 of the diameter below the rim and the hollow's top"
  :flame_too_high | :cylinder => "the flame must be below the rim by at least 1/1,000 of both the diameter and the height"
}

fn flame_advice(options: Options) -> Text {
  height = roughly(options.flame_height().rounded())
  "Without --flame, it's a third of the diameter above the table, at about {height} mm"
}

// Gives a tenth of a millimeter, or three digits of a length that's too small for that.
fn roughly(mm: F64) -> Text {
  if mm >= 10.0 { "{mm.round_to(1)}" } else { printf.format_double(mm, 'g', 3) }
}

// What each message tells the user. This is for claims, and is written apart from the checks.
pub spec fn has_problem(options: Options, wall: F64, problem: Problem) -> Bool {
  lantern = options.lantern(wall)
  Lantern { shape, diameter, height, flame, base, material, .. } = lantern
  match (problem, shape) {
    (:too_flat, _) => shape is :cylinder and options.is_too_flat()
    (:no_size, _) => not (diameter > 0.0)
    (:bad_height, :globe) => not (0.0 < height <= diameter)
    (:bad_height, :cylinder) => not (height > 0.0)
    (:cap_too_thin, _) => shape is :globe and lantern.is_cap_too_thin()
    (:negative_rate, _) => not (material.scattering >= 0.0 and material.absorption >= 0.0)
    (:too_dense, _) => lantern.is_too_dense()
    (:wall_too_thin, _) => lantern.is_too_thin(wall)
    (:base_too_thin, _) => shape is :cylinder and lantern.is_too_thin(base)
    (:no_hollow, _) => not (wall < diameter - wall)
    (:flame_outside, :globe) => not (wall < flame < min(diameter - wall, height))
    (:flame_outside, :cylinder) => not (base < flame < height)
    (:flame_too_high, _) => not options.is_flame_clear(wall)
  }
}
