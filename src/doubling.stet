// Doubles each wall's photons until enough light gets through it.
import ./plain
import ./scene { Scene }
import ./swarm
import ./tally { Batch, Tally }

const max_doublings = 8

pub type Walk = in_lanes | one_by_one

// Returns the counts for each scene.
pub fn Walk.follow_each(self, scenes: [Scene], batch: Batch) -> List<Tally> {
  match self {
    :in_lanes => swarm.follow_each(scenes, batch)
    :one_by_one => plain.follow_each(scenes, batch)
  }
}

// Returns the counts for each scene, once its brightest band has enough or the doublings run out.
// Each scene stops by itself, so that its counts don't depend on which others are listed.
pub fn Walk.follow_until(self, scenes: [Scene], batch: Batch, enough: Int) -> List<Tally> {
  var counts = @follow_each(scenes, batch), launched = batch
  for _ in 0..max_doublings {
    dim = List.filled_by(scenes.size, at => at).filter(at => counts[at].falls_short(enough))
    if dim.is_empty() { break }

    // A doubled batch begins with the photons that have been counted, so only the rest are
    // followed.
    rest = Batch { ..launched, first: launched.first + launched.count }
    more = @follow_each(dim.map(at => scenes[at]), rest)
    for place, at in dim { counts[at].add(more[place]) }
    launched.count *= 2
  }

  counts
}
