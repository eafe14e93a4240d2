import ./lantern { Lantern, Material, Shape }
import ./plain

// Absorbs enough that these walls need very different numbers of photons.
const smoky = Material { scattering: 0.2, absorption: 0.6 }
const walls: List<F64> = [4.0, 0.1, 25.0, 2.0, 4.0, 1.0, 6.0, 0.5, 3.0, 5.0]

fn lanterns(shape: Shape) -> List<Scene> {
  walls.map(wall => Scene(Lantern {
    shape,
    diameter: 100.0,
    height: 80.0,
    flame: 30.0,
    wall,
    base: wall,
    material: smoky,
  }))
}

// What a person would do without --enough: run one wall afresh, with twice the photons each time.
fn by_hand(lantern: Scene, batch: Batch, enough: Int) -> Tally {
  var counts = Tally {}
  for times in [1, 2, 4, 8, 16, 32, 64, 128, 256] {
    counts = plain.follow(lantern, Batch { ..batch, count: times * batch.count })
    if counts.glow.any(glow => glow >= enough) { break }
  }

  counts
}

type FewPhotons = Int where 1 <= it <= 3
type FewWanted = Int where 1 <= it <= 40

test "each wall gets the counts that doubling it alone by hand would give" (
  shape: Shape,
  tracer: Tracer,
  seed: u64,
  count: FewPhotons,
  enough: FewWanted,
) {
  batch = Batch { seed, count, max_steps: 20 }
  expect follow_until(tracer, lanterns(shape), batch, enough)
    == lanterns(shape).map(lantern => by_hand(lantern, batch, enough))
}

test "the walls of one run stop at different doublings, from none to eight" {
  batch = Batch { seed: 1, count: 20, max_steps: 20 }
  tallies = follow_until(each(Tracer.all), lanterns(:globe), batch, 4)
  expect tallies == lanterns(:globe).map(lantern => by_hand(lantern, batch, 4))
  expect tallies.map(counts => counts.photons() / 20) == [16, 1, 256, 4, 16, 2, 256, 2, 8, 64]
}
