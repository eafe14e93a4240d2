import ./scene { Globe, Material }

const globe = Globe { diameter: 100.0, height: 80.0, flame: 30.0 }
const wax = Material { scattering: 1.0, absorption: 0.02 }

fn check(lantern: Scene, batch: Batch) -> Tally {
  counts = follow(lantern, batch)
  expect counts == plain.follow(lantern, batch)
  expect counts.photons() == batch.count
  counts
}

test "lanes give the plain counts, however many of them are filled" {
  count = each(0, 1, 2, 63, 64, 65, 127, 128, 129)
  _ = check(Scene(globe, wax, 3.0), Batch { seed: 5, count, max_steps: 1000 })
}

test "lanes give the plain counts when photons meet every fate" {
  counts = check(Scene(globe, wax, 6.0), Batch { seed: 9, count: 3000, max_steps: 40 })
  expect counts.glow.all(glow => glow > 0)
  expect counts.out_the_top > 0 and counts.absorbed > 0 and counts.cut_off > 0
}

test "the counts don't depend on how the cores share the photons" {
  lantern = Scene(globe, wax, 3.0)
  batch = Batch { seed: 2, first: 11, count: 151, max_steps: 20 }
  expect follow(lantern, batch, each(1, 7, 75, 150)) == plain.follow(lantern, batch)
}

test "lanes give the plain counts at the edges of what's allowed" {
  material = Material { scattering: each(0.0, 1e-300, 1999.0), absorption: each(0.0, 0.5) }
  shape = Globe { diameter: 100.0, height: each(50.001, 100.0), flame: 50.0 }
  lantern = Scene(shape, material, each(0.000_51, 49.999))
  _ = check(lantern, Batch { seed: 3, count: 70, max_steps: each(u32(1), 50) })
}

type Percent = Int where 0 <= it <= 100

data Design { wall: Percent, flame: Percent, rim: Percent, scattering: u8, absorption: u8 }

// Every Design is a lantern that can be built.
fn Design.scene(self) -> Scene {
  wall = 0.1 + 0.4 * F64(@wall)
  flame = wall + (100.0 - 2.0 * wall) * F64(@flame + 1) / 102.0
  height = 100.0 - (100.0 - flame) * F64(@rim) / 101.0
  material = Material { scattering: F64(@scattering) / 32.0, absorption: F64(@absorption) / 512.0 }
  Scene(Globe { diameter: 100.0, height, flame }, material, wall)
}

test "lanes give the plain counts for any lantern" (
  design: Design,
  seed: u64,
  first: u32,
  count: u8,
  steps: u8,
) {
  counts = check(design.scene(), Batch { seed, first, count, max_steps: u32(steps) + 1 })
  if design.absorption == 0 { expect counts.absorbed == 0 }
}
