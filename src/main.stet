import cli
import io
import printf
import ./doubling { Walk }
import ./lantern { Lantern, Material, Shape }
import ./model
import ./outline { Outline, as_typed }
import ./swarm
import ./plain
import ./report
import ./scene { Problem, Scene }
import ./tally { Batch, counted }

// These materials are made up. Their rates are per millimeter.
table Preset | scattering: F64 | absorption: F64 {
  wax        | 2.0             | 0.005
  porcelain  | 4.0             | 0.01
}

const default_walls: List<F64> = [1.0, 2.0, 3.0, 4.0, 5.0, 6.0, 7.0, 8.0]

type PhotonCount = Int where it >= 1

// A StepLimit's range, on an Int so that a refusal names this range and not a u32's.
type StepCount = Int where 1 <= it <= 4_294_967_295

// Predicts how brightly and evenly a globe or a cylinder lantern glows at each wall thickness.
//
// A cylinder is an open cup that stands on the table, and may be taller than it's wide. Its wall
// and base grow inward. Only light that comes through its curved side is glow, and the table also
// counts what leaves by the top and by the base. For example:
//   lantern --shape cylinder --diameter 100 --height 150 --flame 30 --base 12 2 4
//
// A thick wall lets little light through, so its evenness is rough. --enough doubles each row's
// photons, up to eight times, until its brightest band has that many. The table then has a photons
// column, and giving that number as --photons repeats the row. For example:
//   lantern --material porcelain --enough 1000
data Options {
  walls: List<F64>,  // thicknesses to try, in mm (default: 1 to 8)
  shape: Shape = :globe,  // a sliced-off globe, or an open cup with a flat base
  material: Preset = :wax,  // a made-up material to start from
  scattering: F64?,  // scatterings per mm, in place of the material's
  absorption: F64?,  // absorptions per mm, in place of the material's
  diameter: F64 = 120.0,  // the outside diameter
  height: F64?,  // the rim's height above the table (default: 5/6 of the diameter)
  flame: F64?,  // the flame's height above the table (default: 1/3 of the diameter)
  base: F64?,  // the thickness of a cylinder's floor (default: the same as each wall)
  photons: PhotonCount = 100_000,  // photons to launch for each thickness
  enough: PhotonCount?,  // double a row's photons until its brightest band has this many
  max_steps: StepCount = 100_000,  // cut a photon off after this many flights
  seed: u64 = 1,  // the same seed gives the same counts
  plain: Bool,  // follow photons one by one: slower, with the same counts
} where base is none or shape is :cylinder, "--base needs --shape cylinder"

Options is cli.Cli {
  walls as "WALL",
  shape as "--shape",
  material as "--material",
  scattering as "--scattering RATE",
  absorption as "--absorption RATE",
  diameter as "--diameter MM",
  height as "--height MM",
  flame as "--flame MM",
  base as "--base MM"
}

// `Outline.new` works out the same two defaults without rounding.
fn Options.rim_height(self) -> F64 { @height else (@diameter / 6.0 * 5.0) }
fn Options.flame_height(self) -> F64 { @flame else (@diameter / 3.0) }

fn Options.outline(self) -> Outline {
  claim result.shape == @shape and result.diameter.value() == as_typed(@diameter)
  claim result.height.value() == @typed_height() and result.flame.value() == @typed_flame()

  Outline(@shape, @diameter, @height, @flame)
}

fn Options.chosen_material(self) -> Material {
  Material {
    scattering: @scattering else @material.scattering,
    absorption: @absorption else @material.absorption,
  }
}

fn Options.lantern(self, wall: F64) -> Lantern {
  Lantern {
    shape: @shape,
    diameter: @diameter,
    height: @rim_height(),
    flame: @flame_height(),
    wall,
    base: @base else wall,
    material: @chosen_material(),
  }
}

fn Options.scene(self, wall: F64) -> Scene { Scene(@lantern(wall)) }

// These are exact, and in an Outline's units.
spec fn Options.typed_height(self) -> Int {
  if @height is some(height) { as_typed(height) } else { as_typed(@diameter) / 6 * 5 }
}

spec fn Options.typed_flame(self) -> Int {
  if @flame is some(flame) { as_typed(flame) } else { as_typed(@diameter) / 3 }
}

spec fn Options.is_too_flat(self) -> Bool { 0 < 100 * @typed_height() < as_typed(@diameter) }

spec fn Options.is_flame_clear_of(self, top: Int) -> Bool {
  1000 * (top - @typed_flame()) >= max(as_typed(@diameter), @typed_height())
}

spec fn Options.is_flame_clear(self, wall: F64) -> Bool {
  @is_flame_clear_of(@typed_height())
    and (@shape is :cylinder or @is_flame_clear_of(as_typed(@diameter) - as_typed(wall)))
}

// The top was asked to be open, and the hollow doesn't reach it.
spec fn Options.is_sealed_by(self, wall: F64) -> Bool {
  @shape is :globe
    and @typed_height() != as_typed(@diameter)
    and as_typed(@diameter) - as_typed(wall) <= @typed_height()
}

spec fn Options.allows(self, wall: F64) -> Bool {
  @lantern(wall).is_allowed()
    and @is_flame_clear(wall)
    and not (@shape is :cylinder and @is_too_flat())
}

spec fn Options.has_problem(self, problem: Problem, wall: F64) -> Bool {
  match problem {
    :too_flat => @shape is :cylinder and @is_too_flat()
    :flame_too_high => not @is_flame_clear(wall)
    else => scene.has_problem(@lantern(wall), problem)
  }
}

type Refusal { wall: F64, problem: Problem }
type TooFaint {}

const too_faint_reason =
  "--max-steps can't be above 1,000,000 if absorption is under a millionth of scattering, but not 0"

fn Options.batch(self) -> Batch {
  Batch { seed: @seed, count: @photons, max_steps: u32(@max_steps) }
}

// The photons that a wall's row comes from. No other wall has a say in this.
spec fn Options.batch_for(self, scene: Scene) -> Batch {
  if @enough is some(enough) { model.doubled(scene, @batch(), enough, 8) } else { @batch() }
}

// Returns the table's row for each wall, unless any of them is refused.
fn predict(options: Options, walls: [F64]) -> List<report.Row> fails Refusal | TooFaint {
  spec material = options.chosen_material()
  spec is_too_faint = material.is_too_faint(options.batch().max_steps)
  claim succeeds == (not is_too_faint and every wall in walls { options.allows(wall) })
  claim if fails TooFaint { .. } { is_too_faint }
  claim if fails Refusal { wall, problem } {
    not options.allows(wall)
      and options.has_problem(problem, wall)
      and any listed in walls { identical(listed, wall) }
  }

  claim if succeeds {
    result.size == walls.size and every at, row in result {
      identical(row.wall, walls[at])
        and model.is_tally(
          row.counts,
          options.scene(walls[at]),
          options.batch_for(options.scene(walls[at])),
        )
        and counted(row.counts) == options.batch_for(options.scene(walls[at])).count
        and (material.absorption != 0.0 or row.counts.absorbed == 0)
    }
  }

  claim if succeeds {
    every at, row in result { row.is_sealed == options.is_sealed_by(walls[at]) }
  }

  // No row is left short while it has a doubling to spare.
  claim if succeeds and options.enough is some(enough) {
    every row in result {
      row.counts.glow.any(glow => glow >= enough) or counted(row.counts) == 256 * options.photons
    }
  }

  claim if succeeds and options.shape is :globe and options.rim_height() == options.diameter {
    every row in result { row.counts.out_the_top == 0 }
  }

  // A globe's table has no column for these.
  claim if succeeds and options.shape is :globe {
    every row in result { row.counts.out_the_base == 0 }
  }

  claim if succeeds {
    every wall in walls {
      options.scene(wall).absorbs_like(material, options.batch().max_steps)
    }
  }

  // The two walks give the same counts, so no test could tell which one was taken.
  claim if options.plain { swarm.follow_each never called } else { plain.follow_each never called }

  // Check every thickness first, so that a mistake in the last doesn't wait for the others.
  typed = options.outline()
  var scenes = List<Scene>()
  for done, wall in walls {
    invariant scenes.size == done and every at, each in scenes {
      options.scene(walls[at]) returns asked and identical(each, asked)
    }

    invariant every each in scenes {
      (material.absorption != 0.0 or each.absorption_odds == 0)
        and each.shape == options.shape
        and (options.shape is :cylinder
          or options.rim_height() != options.diameter
          or each.is_closed())
    }

    invariant every at in 0..done { options.allows(walls[at]) }

    if typed.is_too_flat() { fail Refusal { wall, problem: :too_flat } }
    scene = options.scene(wall) catch problem { fail Refusal { wall, problem } }
    if typed.is_flame_too_high(wall) { fail Refusal { wall, problem: :flame_too_high } }
    scenes.push(scene)
  }

  if options.chosen_material().is_too_faint(options.batch().max_steps) { fail TooFaint {} }

  walk: Walk = if options.plain { :one_by_one } else { :in_lanes }
  counts = if options.enough is some(enough) {
    walk.follow_until(scenes, options.batch(), enough)
  } else {
    walk.follow_each(scenes, options.batch())
  }

  prove every at, each in counts {
    counted(each) == options.batch_for(scenes[at]).count
      and (scenes[at].absorption_odds != 0 or each.absorbed == 0)
      and (not scenes[at].is_closed() or each.out_the_top == 0)
      and (scenes[at].shape is :cylinder or each.out_the_base == 0)
  } by {
    model.every_photon_is_counted(each, scenes[at], options.batch_for(scenes[at]))
  }

  List.filled_by(walls.size, at => {
    report.Row { wall: walls[at], is_sealed: typed.is_sealed_by(walls[at]), counts: counts[at] }
  })
}

// A wall that's run alone and without --enough, on the photons that its row gives, gets that row.
pub proof fn a_row_can_be_repeated(options: Options, walls: [F64], at: Size, photons: PhotonCount) {
  require at < walls.size

  spec by_hand = Options { ..options, photons, enough: none }
  claim if predict(options, walls) returns rows
      and predict(by_hand, [walls[at]]) returns repeated
      and counted(rows[at].counts) == photons {
    repeated[0].counts == rows[at].counts
  }
}

fn Options.explain(self, refusal: Refusal) -> Text {
  reason = "can't try a wall of {refusal.wall} mm: {scene.message(refusal.problem, @shape)}"
  if @flame is not none or not refusal.problem.is_about_flame() { return reason }

  place = "a third of the diameter above the table, at about {roughly(@flame_height())} mm"
  "{reason}. Without --flame, it's {place}"
}

// Gives a tenth of a millimeter, or three digits of a length that's too small for that.
fn roughly(mm: F64) -> Text {
  if mm >= 10.0 { "{mm.round_to(1)}" } else { printf.format_double(mm, 'g', 3) }
}

pub fn main() -> u8 {
  options = cli.read<Options>("lantern") catch e { return cli.report(e) }
  walls = if options.walls.is_empty() { default_walls } else { options.walls }
  rows = predict(options, walls) catch e {
    reason = match e {
      Refusal(refusal) => options.explain(refusal)
      TooFaint(_) => too_faint_reason
    }

    io.print_error("lantern: {reason}")
    return 2
  }

  Console.print(report.text(options.shape, rows, options.enough).trim_end())
  0
}
