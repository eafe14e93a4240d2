import cli
import io
import printf
import ./doubling { Walk }
import ./model
import ./options { Options, PhotonCount }
import ./swarm
import ./plain
import ./report
import ./scene { Problem, Scene }
import ./tally { counted }

spec fn has_problem(options: Options, problem: Problem, wall: F64) -> Bool {
  match problem {
    :too_flat => options.shape is :cylinder and options.is_too_flat()
    :flame_too_high => not options.is_flame_clear(wall)
    else => scene.has_problem(options.lantern(wall), problem)
  }
}

type Refusal { wall: F64, problem: Problem }
type TooFaint {}

const too_faint_reason =
  "--max-steps can't be above 1,000,000 if absorption is under a millionth of scattering, but not 0"

// Returns the table's row for each wall, unless any of them is refused.
fn predict(options: Options, walls: [F64]) -> List<report.Row> fails Refusal | TooFaint {
  spec material = options.chosen_material()
  spec is_too_faint = material.is_too_faint(options.batch().max_steps)
  claim succeeds == (not is_too_faint and every wall in walls { options.allows(wall) })
  claim if fails TooFaint { .. } { is_too_faint }
  claim if fails Refusal { wall, problem } {
    not options.allows(wall)
      and has_problem(options, problem, wall)
      and any listed in walls { identical(listed, wall) }
  }

  claim if succeeds {
    result.size == walls.size and every at, row in result {
      identical(row.wall, walls[at])
        and model.is_tally(
          row.counts,
          options.scene(walls[at]),
          options.batch_for(options.scene(walls[at])),
        )
        and counted(row.counts) == options.batch_for(options.scene(walls[at])).count
        and (material.absorption != 0.0 or row.counts.absorbed == 0)
    }
  }

  claim if succeeds {
    every at, row in result { row.is_sealed == options.is_sealed_by(walls[at]) }
  }

  // No row is left short while it has a doubling to spare.
  claim if succeeds and options.enough is some(enough) {
    every row in result {
      row.counts.glow.any(glow => glow >= enough) or counted(row.counts) == 256 * options.photons
    }
  }

  claim if succeeds
      and options.shape is :globe
      and options.rim_height().rounded() == options.diameter {
    every row in result { row.counts.out_the_top == 0 }
  }

  // A globe's table has no column for these.
  claim if succeeds and options.shape is :globe {
    every row in result { row.counts.out_the_base == 0 }
  }

  claim if succeeds {
    every wall in walls {
      options.scene(wall).absorbs_like(material, options.batch().max_steps)
    }
  }

  // The two walks give the same counts, so no test could tell which one was taken.
  claim if options.plain { swarm.follow_each never called } else { plain.follow_each never called }

  // Check every thickness first, so that a mistake in the last doesn't wait for the others.
  typed = options.outline()
  var scenes = List<Scene>()
  for done, wall in walls {
    invariant scenes.size == done and every at, each in scenes {
      options.scene(walls[at]) returns asked and identical(each, asked)
    }

    invariant every each in scenes {
      (material.absorption != 0.0 or each.absorption_odds == 0)
        and each.shape == options.shape
        and (options.shape is :cylinder
          or options.rim_height().rounded() != options.diameter
          or each.is_closed())
    }

    invariant every at in 0..done { options.allows(walls[at]) }

    if typed.is_too_flat() { fail Refusal { wall, problem: :too_flat } }
    scene = options.scene(wall) catch problem { fail Refusal { wall, problem } }
    if typed.is_flame_too_high(wall) { fail Refusal { wall, problem: :flame_too_high } }
    scenes.push(scene)
  }

  if options.chosen_material().is_too_faint(options.batch().max_steps) { fail TooFaint {} }

  walk: Walk = if options.plain { :one_by_one } else { :in_lanes }
  counts = if options.enough is some(enough) {
    walk.follow_until(scenes, options.batch(), enough)
  } else {
    walk.follow_each(scenes, options.batch())
  }

  prove every at, each in counts {
    counted(each) == options.batch_for(scenes[at]).count
      and (scenes[at].absorption_odds != 0 or each.absorbed == 0)
      and (not scenes[at].is_closed() or each.out_the_top == 0)
      and (scenes[at].shape is :cylinder or each.out_the_base == 0)
  } by {
    model.every_photon_is_counted(each, scenes[at], options.batch_for(scenes[at]))
  }

  List.filled_by(walls.size, at => {
    report.Row { wall: walls[at], is_sealed: typed.is_sealed_by(walls[at]), counts: counts[at] }
  })
}

// A wall that's run alone and without --enough, on the photons that its row gives, gets that row.
pub proof fn a_row_can_be_repeated(options: Options, walls: [F64], at: Size, photons: PhotonCount) {
  require at < walls.size

  spec by_hand = Options { ..options, photons, enough: none }
  claim if predict(options, walls) returns rows
      and predict(by_hand, [walls[at]]) returns repeated
      and counted(rows[at].counts) == photons {
    repeated[0].counts == rows[at].counts
  }
}

fn explain(options: Options, refusal: Refusal) -> Text {
  reason = "can't try a wall of {refusal.wall} mm: {scene.message(refusal.problem, options.shape)}"
  if options.flame is not none or not refusal.problem.is_about_flame() { return reason }

  height = roughly(options.flame_height().rounded())
  "{reason}. Without --flame, it's a third of the diameter above the table, at about {height} mm"
}

// Gives a tenth of a millimeter, or three digits of a length that's too small for that.
fn roughly(mm: F64) -> Text {
  if mm >= 10.0 { "{mm.round_to(1)}" } else { printf.format_double(mm, 'g', 3) }
}

pub fn main() -> u8 {
  options = cli.read<Options>("lantern") catch e { return cli.report(e) }
  rows = predict(options, options.chosen_walls()) catch e {
    reason = match e {
      Refusal(refusal) => explain(options, refusal)
      TooFaint(_) => too_faint_reason
    }

    io.print_error("lantern: {reason}")
    return 2
  }

  Console.print(report.text(options.shape, rows, options.enough).trim_end())
  0
}
