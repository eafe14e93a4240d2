import ./lantern { Lantern, Material }

const wax = Material { scattering: 1.0, absorption: 0.02 }

const globe = Lantern {
  shape: :globe,
  diameter: 100.0,
  height: 80.0,
  flame: 30.0,
  wall: 1.0,
  material: wax,
}

const cup = Lantern { ..globe, shape: :cylinder, diameter: 60.0 }

// A cylinder gets a base as thick as its wall, so that both differ from lane to lane.
fn sweep(lantern: Lantern, material: Material, walls: [F64]) -> List<Scene> {
  walls.map(wall => Scene(Lantern { ..lantern, wall, base: wall, material }))
}

// The proof is about calls that return. This also tries generated scenes, for a panic or a hang.
fn follow_like_plain(scenes: [Scene], batch: Batch) -> List<Tally> {
  tested claim same as plain.follow_each

  follow_each(scenes, batch)
}

fn check(lanterns: [Scene], batch: Batch) -> List<Tally> {
  tallies = follow_like_plain(lanterns, batch)
  expect tallies == plain.follow_each(lanterns, batch)
  expect tallies.all(counts => counts.photons() == batch.count)
  tallies
}

fn first_walls(count: Size) -> List<F64> { List.filled_by(count, at => 3.0 - 0.15 * F64(at)) }

test "lanes give the plain counts, however many of them are filled" {
  count = each(0, 1, 2, 15, 16, 17, 63, 64, 65, 127, 128, 129, 256, 257)
  walls = first_walls(each(1, 2, 4, 8))
  _ = check(sweep(globe, wax, walls), Batch { seed: 5, count, max_steps: 1000 })
}

test "lanes give the plain counts for any number of walls" {
  walls = first_walls(each(0..=17))
  _ = check(sweep(globe, wax, walls), Batch { seed: 6, count: 150, max_steps: 30 })
}

test "lanes give the plain counts when photons meet every fate" {
  lanterns = sweep(globe, wax, [6.0, 2.0, 6.0, 4.0, 3.0])
  for counts in check(lanterns[..each(1, 5)], Batch { seed: 9, count: 3000, max_steps: 40 }) {
    expect counts.glow.all(glow => glow > 0)
    expect counts.out_the_top > 0 and counts.absorbed > 0 and counts.cut_off > 0
  }
}

test "lanterns that differ in more than their walls don't share their flights" {
  lanterns = sweep(globe, wax, [1.0, 2.0])
    + sweep(globe, Material { ..wax, absorption: 0.0 }, [2.0])
    + sweep(Lantern { ..globe, height: 60.0 }, wax, [1.0, 2.0, 3.0])
  _ = check(lanterns, Batch { seed: 8, count: 100, max_steps: 100 })
}

test "the counts don't depend on how the cores share the photons" {
  lanterns = sweep(globe, wax, first_walls(each(1, 8)))
  batch = Batch { seed: 2, first: 11, count: 151, max_steps: 20 }
  tallies = follow_group(lanterns, batch, each(1, 7, 75, 150))
  for at, lantern in lanterns { expect tallies[at] == plain.follow(lantern, batch) }
}

test "lanes give the plain counts at the edges of what's allowed" {
  material = Material { scattering: each(0.0, 1e-300, 1999.0), absorption: each(0.0, 0.5) }
  lantern = Lantern { ..globe, height: each(50.001, 100.0), flame: 50.0 }
  lanterns = sweep(lantern, material, [0.000_51, 49.999])
  batch = Batch { seed: 3, count: 70, max_steps: each(u32(1), 50) }
  expect check(lanterns, batch) == check(lanterns[..1], batch) + check(lanterns[1..], batch)
}

test "a flight that starts and ends in the wall may have crossed the hollow" {
  hazy = Material { scattering: each(0.05, 0.2), absorption: 0.0 }
  lanterns = sweep(globe, hazy, [25.0, 3.0, 10.0, 20.0, 29.0])
  _ = check(lanterns, Batch { seed: 10, count: 1000, max_steps: 1000 })
}

test "lanes give the plain counts where rounding decides which side of a surface a photon is on" {
  dense = Material { scattering: 1990.0, absorption: 5.0 }
  lanterns = sweep(globe, dense, List.filled(5, each(0.000_51, 0.001, 0.003)))
  _ = check(lanterns, Batch { seed: 11, count: 3000, max_steps: 1000 })
}

// With this seed, rounding puts one photon a hair above the globe as it leaves.
test "no light leaves a closed globe by the top, even from a flame that all but touches it" {
  closed = Lantern { ..globe, diameter: 120.0, height: 120.0, flame: 119.9649 }
  lanterns = sweep(closed, Material { scattering: 100.0, absorption: 0.0 }, [0.035])
  expect check(lanterns, Batch { seed: 13_941, count: 200, max_steps: 100_000 })[0].out_the_top == 0
}

// The plain walk would give the same counts, so no other test would notice the time that it took.
test "the lanes don't leave an ordinary or a very thin wall to the plain walk" {
  (material, wall) = each((wax, 3.0), (Material { scattering: 2000.0, absorption: 0.0 }, 0.0005))
  lanterns = sweep(globe, material, List.filled(each(1, 2, 4, 8), wall))
  batch = Batch { seed: 12, count: 500, max_steps: 1000 }
  expect follow_in_widest_lanes(lanterns, batch) == follow_one_by_one(lanterns, batch)
}

test "the last photons can be given the highest step limit" {
  batch = Batch { seed: 4, first: Int.max_value() - 20, count: 20, max_steps: u32.max_value() }
  _ = check(sweep(globe, wax, [1.0]), batch)
}

type Percent = Int where 0 <= it <= 100

data Design {
  wall: Percent,
  thinner_walls: [Percent; 8],  // Each is a share of the first.
  wall_count: Int where 1 <= it <= 9,
  flame: Percent,
  rim: Percent,
  scattering: u8,
  absorption: u8,
}

// Every Design is a sweep of globes that can be built.
fn Design.globes(self) -> List<Scene> {
  wall = 0.1 + 0.4 * F64(@wall)
  walls = [wall] + @thinner_walls.map(share => wall * F64(share + 1) / 101.0)
  flame = wall + (100.0 - 2.0 * wall) * F64(@flame + 1) / 102.0
  height = 100.0 - (100.0 - flame) * F64(@rim) / 101.0
  material = Material { scattering: F64(@scattering) / 32.0, absorption: F64(@absorption) / 512.0 }
  sweep(Lantern { ..globe, height, flame }, material, walls[..@wall_count])
}

test "lanes give the plain counts for any globe" (
  design: Design,
  seed: u64,
  first: u32,
  count: u8,
  steps: u8,
) {
  tallies = check(design.globes(), Batch { seed, first, count, max_steps: u32(steps) + 1 })
  if design.absorption == 0 { expect tallies.all(counts => counts.absorbed == 0) }
}

test "lanes give a cylinder's plain counts, however many of them are filled" {
  count = each(0, 1, 15, 16, 17, 127, 128, 129, 257)
  walls = first_walls(each(1, 2, 3, 8, 9))
  _ = check(sweep(cup, wax, walls), Batch { seed: 5, count, max_steps: 1000 })
}

test "lanes give a cylinder's plain counts when photons meet every fate" {
  lanterns = sweep(cup, wax, [6.0, 2.0, 6.0, 4.0, 3.0])
  for counts in check(lanterns[..each(1, 5)], Batch { seed: 9, count: 3000, max_steps: 40 }) {
    expect counts.glow.all(glow => glow > 0) and counts.out_the_top > 0 and counts.out_the_base > 0
    expect counts.absorbed > 0 and counts.cut_off > 0
  }
}

test "lanterns of different shapes or widths don't share their lanes" {
  lanterns = sweep(cup, wax, [1.0, 2.0])
    + sweep(Lantern { ..cup, diameter: 40.0 }, wax, [2.0])
    + sweep(globe, wax, [1.0, 2.0])
  _ = check(lanterns, Batch { seed: 8, count: 100, max_steps: 100 })
}

test "lanes give a cylinder's plain counts at the edges of what's allowed" {
  material = Material { scattering: each(0.0, 1e-300, 1999.0), absorption: each(0.0, 0.5) }
  (diameter, height) = each((100.0, 100.0), (0.002, 100.0), (100.0, 0.001))
  lantern = Lantern { ..cup, diameter, height, flame: each(0.000_900_001, height - 1e-12) }
  lanterns = sweep(lantern, material, [0.0005, 0.0009])
  _ = check(lanterns, Batch { seed: 3, count: 70, max_steps: each(u32(1), 50) })
}

test "the lanes don't leave a cylinder to the plain walk" {
  lanterns = sweep(cup, wax, first_walls(each(1, 2, 4, 8)))
  batch = Batch { seed: 12, count: 500, max_steps: 1000 }
  expect follow_in_widest_lanes(lanterns, batch) == follow_one_by_one(lanterns, batch)
}

// Every Design is also a sweep of cylinders, from a dish to a tube, whose bases differ.
fn Design.cylinders(self) -> List<Scene> {
  wall = 0.1 + 0.4 * F64(@wall)
  height = 10.0 + 4.0 * F64(@rim)
  flame = height * F64(@flame + 1) / 102.0
  material = Material { scattering: F64(@scattering) / 32.0, absorption: F64(@absorption) / 512.0 }
  shares = [1.0] + @thinner_walls.map(share => F64(share + 1) / 101.0)
  shares[..@wall_count].map(share => {
    lantern = Lantern { ..cup, diameter: 100.0, height, flame, material }
    Scene(Lantern { ..lantern, wall: 0.01 + wall * share, base: flame * (1.0 - 0.9 * share) })
  })
}

test "lanes give the plain counts for any cylinder" (
  design: Design,
  seed: u64,
  first: u32,
  count: u8,
  steps: u8,
) {
  tallies = check(design.cylinders(), Batch { seed, first, count, max_steps: u32(steps) + 1 })
  if design.absorption == 0 { expect tallies.all(counts => counts.absorbed == 0) }
}
