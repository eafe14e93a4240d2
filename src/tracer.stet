// The two ways to follow photons, which give the same counts.
import ./model
import ./plain
import ./scene { Scene }
import ./swarm
import ./tally { Batch, Tally }

pub type Tracer = in_lanes | one_by_one

// Returns the counts for each scene.
pub fn Tracer.follow_each(self, scenes: [Scene], batch: Batch) -> List<Tally> {
  claim result.size == scenes.size
  claim every at, counts in result { model.is_tally(counts, scenes[at], batch) }

  match self {
    :in_lanes => swarm.follow_each(scenes, batch)
    :one_by_one => plain.follow_each(scenes, batch)
  }
}
