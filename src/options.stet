// The command line, and the lanterns and photons that it asks for.
import cli
import ./lantern { Lantern, Material, Shape }
import ./model
import ./outline { Length, Outline, as_typed }
import ./scene { Scene }
import ./tally { Batch }

// These materials are made up. Their rates are per millimeter.
pub table Preset | scattering: F64 | absorption: F64 {
  wax            | 2.0             | 0.005
  porcelain      | 4.0             | 0.01
}

const default_walls: List<F64> = [1.0, 2.0, 3.0, 4.0, 5.0, 6.0, 7.0, 8.0]

pub type PhotonCount = Int where it >= 1

// A StepLimit's range, on an Int so that a refusal names this range and not a u32's.
type StepCount = Int where 1 <= it <= 4_294_967_295

// Predicts how brightly and evenly a globe or a cylinder lantern glows at each wall thickness.
//
// A cylinder is an open cup that stands on the table, and may be taller than it's wide. Its wall
// and base grow inward. Only light that comes through its curved side is glow, and the table also
// counts what leaves by the top and by the base. For example:
//   lantern --shape cylinder --diameter 100 --height 150 --flame 30 --base 12 2 4
//
// A thick wall lets little light through, so its evenness is rough. --enough doubles each row's
// photons, up to eight times, until its brightest band has that many. The table then has a photons
// column, and giving that number as --photons repeats the row. For example:
//   lantern --material porcelain --enough 1000
pub data Options {
  walls: List<F64>,  // thicknesses to try, in mm (default: 1 to 8)
  shape: Shape = :globe,  // a sliced-off globe, or an open cup with a flat base
  material: Preset = :wax,  // a made-up material to start from
  scattering: F64?,  // scatterings per mm, in place of the material's
  absorption: F64?,  // absorptions per mm, in place of the material's
  diameter: F64 = 120.0,  // the outside diameter
  height: F64?,  // the rim's height above the table (default: 5/6 of the diameter)
  flame: F64?,  // the flame's height above the table (default: 1/3 of the diameter)
  base: F64?,  // the thickness of a cylinder's floor (default: the same as each wall)
  photons: PhotonCount = 100_000,  // photons to launch for each thickness
  enough: PhotonCount?,  // double a row's photons until its brightest band has this many
  max_steps: StepCount = 100_000,  // cut a photon off after this many flights
  seed: u64 = 1,  // the same seed gives the same counts
  plain: Bool,  // follow photons one by one: slower, with the same counts
} where base is none or shape is :cylinder, "--base needs --shape cylinder"

pub Options is cli.Cli {
  walls as "WALL",
  shape as "--shape",
  material as "--material",
  scattering as "--scattering RATE",
  absorption as "--absorption RATE",
  diameter as "--diameter MM",
  height as "--height MM",
  flame as "--flame MM",
  base as "--base MM"
}

pub fn Options.chosen_walls(self) -> [F64] {
  if @walls.is_empty() { default_walls } else { @walls }
}

pub fn Options.rim_height(self) -> Length {
  if @height is some(mm) { :typed(mm) } else { :fraction(5, 6, @diameter) }
}

pub fn Options.flame_height(self) -> Length {
  if @flame is some(mm) { :typed(mm) } else { :fraction(1, 3, @diameter) }
}

pub fn Options.outline(self) -> Outline {
  claim result.shape == @shape and result.diameter.value() == as_typed(@diameter)
  claim result.height.value() == @typed_height() and result.flame.value() == @typed_flame()

  Outline(@shape, @diameter, @rim_height(), @flame_height())
}

pub fn Options.chosen_material(self) -> Material {
  Material {
    scattering: @scattering else @material.scattering,
    absorption: @absorption else @material.absorption,
  }
}

pub fn Options.lantern(self, wall: F64) -> Lantern {
  Lantern {
    shape: @shape,
    diameter: @diameter,
    height: @rim_height().rounded(),
    flame: @flame_height().rounded(),
    wall,
    base: @base else wall,
    material: @chosen_material(),
  }
}

pub fn Options.scene(self, wall: F64) -> Scene {
  proved require @lantern(wall).is_allowed()

  Scene(@lantern(wall))
}

pub fn Options.batch(self) -> Batch {
  Batch { seed: @seed, count: @photons, max_steps: u32(@max_steps) }
}

pub fn Options.is_too_faint(self) -> Bool { @chosen_material().is_too_faint(@batch().max_steps) }

// The rest is for claims, and is written apart from the code that it's about.

// These are exact, and in an Outline's units.
spec fn Options.typed_height(self) -> Int {
  if @height is some(height) { as_typed(height) } else { as_typed(@diameter) / 6 * 5 }
}

spec fn Options.typed_flame(self) -> Int {
  if @flame is some(flame) { as_typed(flame) } else { as_typed(@diameter) / 3 }
}

pub spec fn Options.is_too_flat(self) -> Bool { 0 < 100 * @typed_height() < as_typed(@diameter) }

spec fn Options.is_flame_clear_of(self, top: Int) -> Bool {
  1000 * (top - @typed_flame()) >= max(as_typed(@diameter), @typed_height())
}

pub spec fn Options.is_flame_clear(self, wall: F64) -> Bool {
  @is_flame_clear_of(@typed_height())
    and (@shape is :cylinder or @is_flame_clear_of(as_typed(@diameter) - as_typed(wall)))
}

// The top was asked to be open, and the hollow doesn't reach it.
pub spec fn Options.is_sealed_by(self, wall: F64) -> Bool {
  @shape is :globe
    and @typed_height() != as_typed(@diameter)
    and as_typed(@diameter) - as_typed(wall) <= @typed_height()
}

pub spec fn Options.allows(self, wall: F64) -> Bool {
  @lantern(wall).is_allowed()
    and @is_flame_clear(wall)
    and not (@shape is :cylinder and @is_too_flat())
}

// The photons that a wall's row comes from. No other wall has a say in this.
pub spec fn Options.batch_for(self, scene: Scene) -> Batch {
  if @enough is some(enough) { model.doubled(scene, @batch(), enough, 8) } else { @batch() }
}
