// Doubles each wall's photons until enough light gets through it.
import ./model
import ./scene { Scene }
import ./tally { Batch, Tally, column_count }
import ./tracer { Tracer }

const max_doublings = 8

// Returns the counts for each scene, once its brightest band has enough or the doublings run out.
// Each scene stops by itself, so that its counts don't depend on which others are listed.
pub fn follow_until(tracer: Tracer, scenes: [Scene], batch: Batch, enough: Int) -> List<Tally> {
  claim result.size == scenes.size
  claim every at, each in result {
    model.is_tally(each, scenes[at], model.doubled(scenes[at], batch, enough, 8))
  }

  // It never gives up early.
  claim every at, each in result {
    if each.falls_short(enough) {
      model.doubled(scenes[at], batch, enough, 8).count == 256 * batch.count
    }
  }

  var counts = tracer.follow_each(scenes, batch), launched = batch
  for done in 0..max_doublings {
    invariant counts.size == scenes.size and launched.count == batch.count * (1 << done)
    invariant every at, each in counts {
      model.is_tally(each, scenes[at], model.doubled(scenes[at], batch, enough, done))
        and (not each.falls_short(enough)
          or model.doubled(scenes[at], batch, enough, done) == launched)
    }

    if not counts.any(each => each.falls_short(enough)) {
      prove every scene in scenes {
        model.doubled(scene, batch, enough, 8) == model.doubled(scene, batch, enough, done)
      } by {
        model.enough_is_final(scene, batch, enough, done, 8)
      }

      break
    }

    double_dim(tracer, edit counts, edit launched, scenes, enough)
  }

  counts
}

// Doubles `launched`, and brings the counts that fall short up to date with it.
fn double_dim(
  tracer: Tracer,
  edit counts: [Tally],
  edit launched: Batch,
  scenes: [Scene],
  enough: Int,
) {
  require counts.size == scenes.size
  proved require every at, each in counts {
    if each.falls_short(enough) { model.is_tally(each, scenes[at], launched) }
  }

  claim launched == Batch { ..old launched, count: 2 * (old launched).count }
  claim every at, was in old counts {
    if was.falls_short(enough) {
      model.is_tally(counts[at], scenes[at], launched)
    } else {
      counts[at] == was
    }
  }

  dim = List.filled_by(scenes.size, at => at).filter(at => counts[at].falls_short(enough))

  // The first half of the doubled batch has been counted already.
  early = launched
  late = Batch { ..early, first: early.first + early.count }
  launched.count *= 2
  more = tracer.follow_each(dim.map(at => scenes[at]), late)
  prove every scene in scenes {
    every column in 0..column_count {
      model.total(scene, launched, launched.count, column)
        == model.total(scene, early, early.count, column)
          + model.total(scene, late, late.count, column)
    }
  } by {
    model.parts_add_up(scene, launched, early, late, launched.count, column)
  }

  for place, at in dim {
    invariant every wall, was in old counts {
      if dim[..place].has(wall) {
        model.is_tally(counts[wall], scenes[wall], launched)
      } else {
        counts[wall] == was
      }
    }

    counts[at].add(more[place])
  }
}
