// What the counts should be, as sums over the photons. Both walks are proved to give these, so
// neither proof has to follow the other's loops. None of this is compiled.
part proofs/model

import ./chance { Count, Direction, Sequence }
import ./geometry { Landing }
import ./plain
import ./scene { Point, Scene, band_count }
import ./tally {
  Batch, Ending, StepLimit, Tally, absorbed_column, base_column, column_count, cut_off_column,
  top_column,
}

// A photon's next flight, and the sequence that its later ones come from.
pub data Flight { heading: Direction, free_path: F32, absorption_bits: u32, later: Sequence }

// The three numbers that a flight is made from.
pub data Bits { heading: u32, length: u32, absorption: u32, later: Sequence }

pub spec fn next_bits(sequence: Sequence) -> Bits {
  opaque
  var later = sequence
  heading = later.next()
  length = later.next()
  absorption = later.next()
  Bits { heading, length, absorption, later }
}

pub spec fn draw(sequence: Sequence, mean_free_path: F32) -> Flight {
  bits = next_bits(sequence)
  Flight {
    heading: chance.direction(bits.heading),
    free_path: chance.free_paths(bits.length) * mean_free_path,
    absorption_bits: bits.absorption,
    later: bits.later,
  }
}

pub const goes_on = 0

// The column of the fate that a photon meets at the end of a flight, or `goes_on`.
pub spec fn fate_at(scene: Scene, landing: Landing, absorption_bits: u32, is_last: Bool) -> Int {
  if landing.at.z > scene.rim { return top_column }
  if scene.is_under_base(landing.at.z) { return base_column }
  if landing.is_outside { return scene.band_at(landing.at.z) + 1 }
  if chance.happens(scene.absorption_odds, absorption_bits) { return absorbed_column }
  if is_last { cut_off_column } else { goes_on }
}

// The rest of a walk, for a photon that's about to make this flight.
pub spec fn ending(scene: Scene, from: Point, flight: Flight, steps_left: Int) -> Ending {
  decreases steps_left
  claim 1 <= result.column < column_count and 1 <= result.steps <= max(steps_left, 1)
  claim if scene.absorption_odds == 0 { result.column != absorbed_column }
  claim if scene.is_closed() { result.column != top_column }
  claim if scene.shape is :globe { result.column != base_column }

  landing = plain.fly_in(scene, from, flight.heading, flight.free_path)
  column = fate_at(scene, landing, flight.absorption_bits, steps_left <= 1)
  if column != goes_on { return Ending { column, steps: 1 } }

  rest = ending(scene, landing.at, draw(flight.later, scene.mean_free_path), steps_left - 1)
  Ending { column: rest.column, steps: rest.steps + 1 }
}

pub spec fn ending_of_photon(
  scene: Scene,
  seed: u64,
  photon: Count,
  max_steps: StepLimit,
) -> Ending {
  flight = draw(Sequence.of_photon(seed, photon), scene.mean_free_path)
  ending(scene, Point { x: 0.0, y: 0.0, z: scene.flame }, flight, max_steps)
}

// One column of the tally of a batch's first `count` photons.
pub spec fn total(scene: Scene, batch: Batch, count: Int, column: Int) -> Int {
  require count <= batch.count
  claim result >= 0

  if count <= 0 { return 0 }
  last = ending_of_photon(scene, batch.seed, batch.first + count - 1, batch.max_steps)
  total(scene, batch, count - 1, column) + last.worth(column)
}

pub spec fn is_tally(counts: Tally, scene: Scene, batch: Batch) -> Bool {
  every column in 0..column_count {
    counts.column(column) == total(scene, batch, batch.count, column)
  }
}

pub spec fn has_enough(scene: Scene, batch: Batch, enough: Int) -> Bool {
  any column in 1..=band_count { total(scene, batch, batch.count, column) >= enough }
}

// The batch that a scene is left with after this many chances to double, each of which it takes
// only if no band has enough.
pub spec fn doubled(scene: Scene, batch: Batch, enough: Int, chances: Int) -> Batch {
  claim result == Batch { ..batch, count: result.count } and result.count >= batch.count

  if chances <= 0 { return batch }
  last = doubled(scene, batch, enough, chances - 1)

  // A run would take decades to use up the photons' numbers, and would then panic.
  has_numbers = last.first + 2 * last.count <= Int.max_value()
  if has_enough(scene, last, enough) or not has_numbers { return last }
  Batch { ..last, count: 2 * last.count }
}
