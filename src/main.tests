// These tests run the real main on a simulated machine.
import server/scenarios { CommandResult, run_command }

fn with_tool(scene: fn()) { scenarios.run(main, autostart: false, scene) }

// One column of the table that a run prints, without its heading.
fn column(arguments: Str, at: Int) -> List<Text> {
  run = run_command(arguments)
  expect run.exit_code == 0 and run.stderr == ""
  run.stdout.lines().filter(line => line.starts_with(" ")).map(line => line.words().list()[at])
}

const wall_column = 0
const brightness_column = 1
const escaped_column = 4
const top_column = 5
const absorbed_column = 6
const cut_off_column = 7

test "it tries eight walls, unless it's given some" with scenarios {
  with_tool(() => {
    expect column("--photons 20", wall_column) == ["1", "2", "3", "4", "5", "6", "7", "8"]
    expect column("--photons 20 3 0.5 3", wall_column) == ["3", "0.5", "3"]
    expect column("--photons 20 0.0006", wall_column) == ["0.0006"]
  })
}

test "a wall's counts depend on the seed, and not on the other walls" with scenarios {
  with_tool(() => {
    alone = run_command("--photons 300 2").stdout.lines()[1]
    expect run_command("--photons 300 1 2").stdout.lines()[2] == alone
    expect run_command("--photons 300 --seed 2 2").stdout.lines()[1] != alone
  })
}

test "a material's rates can be replaced" with scenarios {
  with_tool(() => {
    expect run_command("--photons 200 --material porcelain 1")
      == run_command("--photons 200 --scattering 4 --absorption 0.01 1")
    expect column("--photons 200 --absorption 0 1 8", absorbed_column) == ["0", "0"]
    expect column("--photons 200 --scattering 0 --absorption 0 1", escaped_column) == ["200"]
  })
}

test "the shape and the step limit can be chosen" with scenarios {
  with_tool(() => {
    closed = "--photons 200 --absorption 0 --diameter 50 --height 50 --flame 25"
    expect column("{closed} 2", brightness_column) == ["100.0%"]
    expect column("{closed} --max-steps 1 20", cut_off_column) == ["200"]
  })
}

// With this seed, rounding puts one photon a hair above the globe as it leaves.
test "no light leaves a closed globe by the top" with scenarios {
  with_tool(() => {
    closed = "--height 120 --flame 119.9649 --scattering 100 --absorption 0 0.035"
    walk = each("", " --plain")
    expect column("--photons 200 --seed 13941 {closed}{walk}", top_column) == ["0"]
  })
}

fn refusal(message: Str) -> CommandResult {
  CommandResult { exit_code: 2, stderr: "lantern: {message}\n" }
}

// About a quarter of the light leaves by this top.
test "a top that's sliced too finely to simulate gets no numbers" with scenarios {
  with_tool(() => {
    sliver = "--height 119.999999 --flame 119.999 --scattering 1600 --absorption 0 0.0006"
    reason = "the height must equal the diameter, or be at least 1/200,000 of it lower"
    expect run_command("--photons 200 {sliver}")
      == refusal("can't try a wall of 0.0006 mm: {reason}")
  })
}

// This absorption rounds to none, though a billion collisions would absorb a fifth of the light. A
// wall with that many takes minutes, so this one is thin.
test "an absorption that's too faint for the step limit gets no numbers" with scenarios {
  with_tool(() => {
    faint = "--photons 20 --scattering 1666 --absorption 3.8e-7 0.001"
    expect run_command("{faint} --max-steps {each(1_000_001, 4_294_967_295)}")
      == refusal(too_faint_reason)
    expect column("{faint} --max-steps 1000000", escaped_column) == ["20"]
  })
}

test "any step limit goes with no absorption, or with a millionth of the scattering"
    with scenarios {
  with_tool(() => {
    rates = "--scattering 3 --absorption {each("0", "0.000003")}"
    expect column("--photons 20 {rates} --max-steps 4294967295 1", escaped_column) == ["20"]
    expect run_command("--scattering 3 --absorption 0.00000299 --max-steps 2000000").exit_code == 2
  })
}

test "a step limit that's too high is refused with the true range" with scenarios {
  with_tool(() => {
    expect run_command("--max-steps 4294967296")
      == refusal("--max-steps must be 1 to 4294967295 (see --help)")
  })
}

test "the bounds that a refusal names are accepted" with scenarios {
  with_tool(() => {
    option = each("--photons", "--max-steps", "--seed")
    run = run_command("{option} {each("-1", "9".repeat(20))}")
    expect run.exit_code == 2
    for bound in run.stderr.words().filter(word => word.to_int() is not none) {
      expect run_command("--photons 1 {option} {bound} 1").exit_code == 0
    }
  })
}

test "a mistake gets a reason, and no numbers" with scenarios {
  with_tool(() => {
    expect run_command("1 60")
      == refusal("can't try a wall of 60 mm: the wall leaves no hollow inside")
    expect run_command("--absorption -1")
      == refusal("can't try a wall of 1 mm: scattering and absorption can't be negative")
    expect run_command("--photons 0") == refusal("--photons must be at least 1 (see --help)")
    expect run_command("--max-steps 0")
      == refusal("--max-steps must be 1 to 4294967295 (see --help)")
    expect run_command("nan")
      == refusal("WALL has to be a number, such as 0.5 or 1e-8 (see --help)")
  })
}
