// The plain walk, which follows photons one by one.
import parallel
import ./chance { Count, Direction, Sequence }
import ./cylinder
import ./geometry { Landing }
import ./globe
import ./model
import ./scene { Point, Scene }
import ./tally { Batch, Fate, StepLimit, Tally, column_of, counted }

// Returns the counts for each scene.
pub fn follow_each(scenes: [Scene], batch: Batch) -> List<Tally> {
  claim result.size == scenes.size
  claim every at, counts in result { model.is_tally(counts, scenes[at], batch) }

  parallel.map(scenes, scene => follow(scene, batch))
}

pub fn follow(scene: Scene, batch: Batch) -> Tally {
  claim model.is_tally(result, scene, batch)
  claim counted(result) == batch.count
  claim if scene.absorption_odds == 0 { result.absorbed == 0 }

  var counts = Tally {}
  for launched in 0..batch.count {
    invariant every column in 0..tally.column_count {
      counts.column(column) == model.total(scene, batch, launched, column)
    }

    (fate, steps) = follow_photon(scene, batch.seed, batch.first + launched, batch.max_steps)
    counts.record(fate, steps)
  }

  counts
}

// Returns the photon's fate, and how many steps it took.
fn follow_photon(scene: Scene, seed: u64, photon: Count, max_steps: StepLimit) -> (Fate, u32) {
  spec ending = model.ending_of_photon(scene, seed, photon, max_steps)
  claim column_of(result.0) == ending.column and result.1 == ending.steps
  claim if scene.absorption_odds == 0 { result.0 is not :absorbed }

  var sequence = Sequence.of_photon(seed, photon)
  var at = Point { x: 0.0, y: 0.0, z: scene.flame }, steps: u32 = 0
  while steps < max_steps {
    spec rest =
      model.ending(scene, at, model.draw(sequence, scene.mean_free_path), max_steps - steps)

    invariant if steps < max_steps {
      rest.column == ending.column and steps + rest.steps == ending.steps
    }

    invariant if steps >= max_steps {
      ending.column == tally.cut_off_column and ending.steps == steps
    }

    steps += 1
    heading = chance.direction(sequence.next())
    free_path = chance.free_paths(sequence.next()) * scene.mean_free_path
    landing = fly_in(scene, at, heading, free_path)
    at = landing.at

    // The lantern is convex, so light that has left never meets it again.
    if at.z > scene.rim { return (:out_the_top, steps) }
    if scene.is_under_base(at.z) { return (:out_the_base, steps) }
    if landing.is_outside { return (:through_wall(scene.band_at(at.z)), steps) }
    if chance.happens(scene.absorption_odds, sequence.next()) { return (:absorbed, steps) }
  }

  (:cut_off, steps)
}

pub inline fn fly_in(scene: Scene, from: Point, heading: Direction, free_path: F32) -> Landing {
  match scene.shape {
    :globe => globe.fly(from, heading, free_path, scene.hollow_squared)
    :cylinder => cylinder.fly(
      from, heading, free_path, scene.hollow_squared, scene.outside_squared, scene.floor,
    )
  }
}
