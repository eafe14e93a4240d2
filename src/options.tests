// Reading the options: their defaults, what each sets, and the values that are refused.
import server/scenarios { run_command }
import ./command { column, refusal, with_tool }

// What a command line with no arguments gives.
pub const no_options = Options {
  walls: [],
  scattering: none,
  absorption: none,
  height: none,
  flame: none,
  base: none,
  enough: none,
  plain: false,
}

// Among the tiniest floats, two sixths of the diameter can round differently from a third.
test "the default rim and flame are 5/6 and 1/3 of the diameter, rounded as they always were" (
  drawn: F64,
) {
  diameter = each(drawn, 120.0, 1e-320)
  options = Options { ..no_options, diameter }
  expect options.lantern(1.0).height.bits() == (diameter / 6.0 * 5.0).bits()
  expect options.lantern(1.0).flame.bits() == (diameter / 3.0).bits()
}

test "it tries eight walls, unless it's given some" with scenarios {
  with_tool(() => {
    expect column("--photons 20", "wall mm") == ["1", "2", "3", "4", "5", "6", "7", "8"]
    expect column("--photons 20 3 0.5 3", "wall mm") == ["3", "0.5", "3"]
    expect column("--photons 20 0.0006", "wall mm") == ["0.0006"]
    expect column("--photons 20 0.000625 1", "wall mm") == ["0.000625", "1"]
  })
}

test "a material's rates can be replaced" with scenarios {
  with_tool(() => {
    expect run_command("--photons 200 --material porcelain 1")
      == run_command("--photons 200 --scattering 4 --absorption 0.01 1")
    expect column("--photons 200 --absorption 0 1 8", "absorbed") == ["0", "0"]
    expect column("--photons 200 --scattering 0 --absorption 0 1", "escaped") == ["200"]
  })
}

test "the shape and the step limit can be chosen" with scenarios {
  with_tool(() => {
    closed = "--photons 200 --absorption 0 --diameter 50 --height 50 --flame 25"
    expect column("{closed} 2", "brightness") == ["100.0%"]
    expect column("{closed} --max-steps 1 20", "cut off") == ["200"]
  })
}

test "only a cylinder has a base" with scenarios {
  with_tool(() => {
    expect run_command("{each("", "--shape globe ")}--base 5 2")
      == refusal("--base needs --shape cylinder (see --help)")
  })
}

test "a step limit that's too high is refused with the true range" with scenarios {
  with_tool(() => {
    expect run_command("--max-steps 4294967296")
      == refusal("--max-steps must be 1 to 4294967295 (see --help)")
  })
}

test "the bounds that a refusal names are accepted" with scenarios {
  with_tool(() => {
    option = each("--photons", "--max-steps", "--seed")
    run = run_command("{option} {each("-1", "9".repeat(20))}")
    expect run.exit_code == 2
    for bound in run.stderr.words().filter(word => word.to_int() is not none) {
      expect run_command("--photons 1 {option} {bound} 1").exit_code == 0
    }
  })
}

test "--enough has to be a whole number, at least 1" with scenarios {
  with_tool(() => {
    (value, reason) = each(
      ("0", "must be at least 1"),
      ("-3", "must be at least 1"),
      ("2.5", "has to be an integer"),
      ("plenty", "has to be an integer"),
      ("9223372036854775808", "is out of range"),
      ("", "needs a value after it: N"),
    )
    expect run_command("2 --enough {value}") == refusal("--enough {reason} (see --help)")
  })
}
