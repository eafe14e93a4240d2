// What follows from the model alone.
part of model

// Like scenes may have zeros of opposite signs, which make no difference.
pub proof fn like_scenes_end_alike(
  scene: Scene,
  other: Scene,
  from: Point,
  flight: Flight,
  steps_left: Int,
) {
  require scene.is_like(other)
  decreases steps_left
  claim ending(other.with_wall(scene.hollow_squared, scene.floor), from, flight, steps_left)
    == ending(scene, from, flight, steps_left)

  prove identical(scene.rim + 1.0, other.rim + 1.0)
  prove identical(scene.rim + 0.0, other.rim + 0.0)
  prove identical(scene.outside_squared, other.outside_squared)
  prove identical(scene.mean_free_path, other.mean_free_path)

  if steps_left > 1 {
    landing = plain.fly_in(scene, from, flight.heading, flight.free_path)
    like_scenes_end_alike(
      scene,
      other,
      landing.at,
      draw(flight.later, scene.mean_free_path),
      steps_left - 1,
    )
  }
}

// A batch can be followed in two parts.
pub proof fn parts_add_up(
  scene: Scene,
  batch: Batch,
  early: Batch,
  late: Batch,
  count: Int,
  column: Int,
) {
  require early == Batch { ..batch, count: min(early.count, batch.count) },
    0 <= count <= batch.count
  require late.seed == batch.seed, late.max_steps == batch.max_steps
  require late.first == batch.first + early.count, early.count + late.count == batch.count
  claim total(scene, batch, count, column)
    == total(scene, early, min(count, early.count), column)
      + total(scene, late, count - early.count, column)

  if count > 0 { parts_add_up(scene, batch, early, late, count - 1, column) }
}

proof fn totals_add_up(scene: Scene, batch: Batch, count: Int) {
  require 0 <= count <= batch.count
  claim total(scene, batch, count, 1)
      + total(scene, batch, count, 2)
      + total(scene, batch, count, 3)
      + total(scene, batch, count, 4)
      + total(scene, batch, count, 5)
      + total(scene, batch, count, 6)
      + total(scene, batch, count, 7)
      + total(scene, batch, count, 8)
      + total(scene, batch, count, 9)
      + total(scene, batch, count, 10)
      + total(scene, batch, count, 11)
      + total(scene, batch, count, 12)
    == count
  claim if scene.absorption_odds == 0 { total(scene, batch, count, absorbed_column) == 0 }
  claim if scene.is_closed() { total(scene, batch, count, top_column) == 0 }
  claim if scene.shape is :globe { total(scene, batch, count, base_column) == 0 }

  if count > 0 { totals_add_up(scene, batch, count - 1) }
}

pub proof fn every_photon_is_counted(counts: Tally, scene: Scene, batch: Batch) {
  require is_tally(counts, scene, batch)
  claim tally.counted(counts) == batch.count
  claim if scene.absorption_odds == 0 { counts.absorbed == 0 }
  claim if scene.is_closed() { counts.out_the_top == 0 }
  claim if scene.shape is :globe { counts.out_the_base == 0 }

  totals_add_up(scene, batch, batch.count)
}

// The model allows only one answer.
pub proof fn tallies_are_unique(first: [Tally], second: [Tally], scenes: [Scene], batch: Batch) {
  require first.size == second.size == scenes.size
  require every at, scene in scenes {
    is_tally(first[at], scene, batch) and is_tally(second[at], scene, batch)
  }

  claim first == second
}

pub proof fn totals_only_grow(scene: Scene, batch: Batch, fewer: Int, more: Int, column: Int) {
  require fewer <= more <= batch.count
  decreases more - fewer
  claim total(scene, batch, fewer, column) <= total(scene, batch, more, column)

  if fewer < more { totals_only_grow(scene, batch, fewer, more - 1, column) }
}

// A scene that has enough takes no more of its chances to double.
pub proof fn enough_is_final(scene: Scene, batch: Batch, enough: Int, fewer: Int, more: Int) {
  require 0 <= fewer <= more, has_enough(scene, doubled(scene, batch, enough, fewer), enough)
  decreases more
  claim doubled(scene, batch, enough, more) == doubled(scene, batch, enough, fewer)

  if fewer < more { enough_is_final(scene, batch, enough, fewer, more - 1) }
}
