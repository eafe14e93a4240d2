import cli
import io
import ./checks { Refusal }
import ./doubling
import ./model
import ./options { Options, PhotonCount }
import ./plain
import ./report
import ./swarm
import ./tally { counted }
import ./tracer { Tracer }

// Returns the table's row for each wall, unless any of them is refused.
fn predict(options: Options, walls: [F64]) -> List<report.Row> fails Refusal {
  spec material = options.chosen_material()
  claim succeeds == (not options.is_too_faint() and every wall in walls { options.allows(wall) })
  claim if fails Refusal.too_faint { options.is_too_faint() }
  claim if fails Refusal.of_wall(wall, problem) {
    not options.allows(wall)
      and checks.has_problem(options, wall, problem)
      and any listed in walls { identical(listed, wall) }
  }

  // `a_row_can_be_repeated` needs this, to compare the scenes of two runs.
  claim if succeeds {
    every wall in walls { options.scene(wall) returns _ }
  }

  claim if succeeds {
    result.size == walls.size and every at, row in result {
      scene = options.scene(walls[at])
      identical(row.wall, walls[at])
        and model.is_tally(row.counts, scene, options.batch_for(scene))
        and counted(row.counts) == options.batch_for(scene).count
        and (material.absorption != 0.0 or row.counts.absorbed == 0)
    }
  }

  claim if succeeds {
    every at, row in result { row.is_sealed == options.is_sealed_by(walls[at]) }
  }

  // No row is left short while it has a doubling to spare.
  claim if succeeds and options.enough is some(enough) {
    every row in result {
      row.counts.glow.any(glow => glow >= enough) or counted(row.counts) == 256 * options.photons
    }
  }

  claim if succeeds
      and options.shape is :globe
      and options.rim_height().rounded() == options.diameter {
    every row in result { row.counts.out_the_top == 0 }
  }

  // A globe's table has no column for these.
  claim if succeeds and options.shape is :globe {
    every row in result { row.counts.out_the_base == 0 }
  }

  claim if succeeds {
    every wall in walls {
      options.scene(wall).absorbs_like(material, options.batch().max_steps)
    }
  }

  // The two walks give the same counts, so no test could tell which one was taken.
  claim if options.plain { swarm.follow_each never called } else { plain.follow_each never called }

  // Check every thickness first, so that a mistake in the last doesn't wait for the others.
  checks.check(options, walls)

  scenes = List.filled_by(walls.size, at => options.scene(walls[at]))
  prove every at, scene in scenes {
    options.scene(walls[at]) returns _ and identical(scene, options.scene(walls[at]))
  }

  prove every scene in scenes {
    scene.shape == options.shape
      and scene.absorbs_like(material, options.batch().max_steps)
      and (material.absorption != 0.0 or scene.absorption_odds == 0)
      and (options.shape is :cylinder
        or options.rim_height().rounded() != options.diameter
        or scene.is_closed())
  }

  tracer: Tracer = if options.plain { :one_by_one } else { :in_lanes }
  counts = if options.enough is some(enough) {
    doubling.follow_until(tracer, scenes, options.batch(), enough)
  } else {
    tracer.follow_each(scenes, options.batch())
  }

  // Each walk claims only that its counts are the model's. These follow from that.
  prove every at, each in counts {
    counted(each) == options.batch_for(scenes[at]).count
      and (scenes[at].absorption_odds != 0 or each.absorbed == 0)
      and (not scenes[at].is_closed() or each.out_the_top == 0)
      and (scenes[at].shape is :cylinder or each.out_the_base == 0)
  } by {
    model.every_photon_is_counted(each, scenes[at], options.batch_for(scenes[at]))
  }

  typed = options.outline()
  List.filled_by(walls.size, at => {
    report.Row { wall: walls[at], is_sealed: typed.is_sealed_by(walls[at]), counts: counts[at] }
  })
}

// A wall that's run alone and without --enough, on the photons that its row gives, gets that row.
pub proof fn a_row_can_be_repeated(options: Options, walls: [F64], at: Size, photons: PhotonCount) {
  require at < walls.size

  spec by_hand = Options { ..options, photons, enough: none }
  claim if predict(options, walls) returns rows
      and predict(by_hand, [walls[at]]) returns repeated
      and counted(rows[at].counts) == photons {
    repeated[0].counts == rows[at].counts
  }
}

pub fn main() -> u8 {
  options = cli.read<Options>("lantern") catch e { return cli.report(e) }
  rows = predict(options, options.chosen_walls()) catch refusal {
    io.print_error("lantern: {refusal.explain(options)}")
    return 2
  }

  Console.print(report.text(options.shape, rows, options.enough).trim_end())
  0
}
