// The plain walk, which follows photons one by one.
import parallel
import ./chance { Count, Sequence }
import ./scene { Scene }
import ./tally { Batch, Fate, StepLimit, Tally, counted }

// Returns the counts for each scene.
pub fn follow_each(scenes: [Scene], batch: Batch) -> List<Tally> {
  claim result.size == scenes.size
  claim every counts in result { counted(counts) == batch.count }
  claim every at, counts in result {
    if scenes[at].absorption_odds == 0 { counts.absorbed == 0 }
  }

  parallel.map(scenes, scene => follow(scene, batch))
}

pub fn follow(scene: Scene, batch: Batch) -> Tally {
  claim counted(result) == batch.count
  claim if scene.absorption_odds == 0 { result.absorbed == 0 }

  var counts = Tally {}
  for launched in 0..batch.count {
    (fate, steps) = follow_photon(scene, batch.seed, batch.first + launched, batch.max_steps)
    counts.record(fate, steps)
  }

  counts
}

// Returns the photon's fate, and how many steps it took.
fn follow_photon(scene: Scene, seed: u64, photon: Count, max_steps: StepLimit) -> (Fate, u32) {
  claim if scene.absorption_odds == 0 { result.0 is not :absorbed }

  var sequence = Sequence.of_photon(seed, photon)
  var x = F32(0), y = F32(0), z = scene.flame, steps: u32 = 0
  while steps < max_steps {
    steps += 1
    heading = chance.direction(sequence.next())
    var distance = chance.free_paths(sequence.next()) * scene.mean_free_path

    // The line of flight comes nearest to the center after this distance, which may be negative.
    nearest = -(x * heading.x + y * heading.y + z * heading.z)
    miss_squared = x * x + y * y + z * z - nearest * nearest

    // Only the material uses up a free path, so a stretch across the hollow is added to it.
    if miss_squared < scene.hollow_squared {
      half_chord = (scene.hollow_squared - miss_squared).sqrt()
      enters = if nearest - half_chord > 0.0 { nearest - half_chord } else { 0.0 }
      leaves = nearest + half_chord
      if leaves > 0.0 and enters < distance { distance += leaves - enters }
    }

    to_outside = if miss_squared < 1.0 { nearest + (1.0 - miss_squared).sqrt() } else { nearest }
    reaches_outside = distance >= to_outside
    if reaches_outside { distance = to_outside }

    x += distance * heading.x
    y += distance * heading.y
    z += distance * heading.z

    // The lantern is convex, so light that has left never meets it again.
    if z > scene.rim { return (:out_the_top, steps) }
    if reaches_outside { return (:through_wall(scene.band_at(z)), steps) }
    if chance.happens(scene.absorption_odds, sequence.next()) { return (:absorbed, steps) }
  }

  (:cut_off, steps)
}
