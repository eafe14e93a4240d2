// The reason that the command gives for a run that checks.stet refuses.
import server/scenarios { run_command }
import ./command { Exponent, column, one_clear_photon, refusal, with_tool }
import ./lantern { Shape }

const too_faint_reason =
  "--max-steps can't be above 1,000,000 if absorption is under a millionth of scattering, but not 0"

const near_top =
  "the flame must be at least 1/1,000 of the diameter below the rim and the hollow's top"

test "a mistake gets a reason, and no numbers" with scenarios {
  with_tool(() => {
    expect run_command("1 60")
      == refusal("can't try a wall of 60 mm: the wall leaves no hollow inside")
    expect run_command("--absorption -1")
      == refusal("can't try a wall of 1 mm: scattering and absorption can't be negative")
    expect run_command("--photons 0") == refusal("--photons must be at least 1 (see --help)")
    expect run_command("--max-steps 0")
      == refusal("--max-steps must be 1 to 4294967295 (see --help)")
    expect run_command("nan")
      == refusal("WALL has to be a number, such as 0.5 or 1e-8 (see --help)")
  })
}

test "a cylinder's mistake gets a reason and no numbers, even in just one wall" with scenarios {
  with_tool(() => {
    too_fine = "must be at least 1/200,000 of both the diameter and the height"
    default_flame = "Without --flame, it's a third of the diameter above the table, at about 40 mm"
    (arguments, reason) = each(
      ("--flame 6 2 6", "6 mm: the flame must be above the base and below the rim"),
      ("--flame 100 2", "2 mm: the flame must be above the base and below the rim"),
      ("--base 40 2", "2 mm: the flame must be above the base and below the rim. {default_flame}"),
      ("--diameter 50 --height 400 0.0019", "0.0019 mm: the wall {too_fine}"),
      ("--base 0 2", "2 mm: the base {too_fine}"),
      ("--height 100000 2", "2 mm: the mean free path {too_fine}"),
      ("--diameter 0 2", "2 mm: the diameter must be above 0"),
      ("--height 0 2", "2 mm: the height must be above 0"),
      ("--base 2 2 60", "60 mm: the wall leaves no hollow inside"),
      ("--scattering -1 2", "2 mm: scattering and absorption can't be negative"),
    )
    expect run_command("--shape cylinder {arguments}") == refusal("can't try a wall of {reason}")
  })
}

// About a quarter of the light leaves by this top.
test "a top that's sliced too finely to simulate gets no numbers" with scenarios {
  with_tool(() => {
    sliver = "--height 119.999999 --flame 119.999 --scattering 1600 --absorption 0 0.0006"
    reason = "the height must equal the diameter, or be at least 1/200,000 of it lower"
    expect run_command("--photons 200 {sliver}")
      == refusal("can't try a wall of 0.0006 mm: {reason}")
  })
}

// Only a few of the headings lead to each of its bands, and none to two of them.
test "a very flat dish gets no numbers" with scenarios {
  with_tool(() => {
    dish = "--shape cylinder --diameter 10000 --height 1 --flame 0.5 --base 0.1"
    reason = "the diameter can't be more than 100 times the height"
    expect run_command("{dish} --scattering 0 --absorption 0 --photons 200 1")
      == refusal("can't try a wall of 1 mm: {reason}")
  })
}

// The light that left by these tops was 1.4 and 0.2 points short.
test "a flame just under the top gets no numbers" with scenarios {
  with_tool(() => {
    (globe, wall) = each(("--height 112 --flame 111.999997", 8), ("--height 119 --flame 118.95", 1))
    expect run_command("{globe} --scattering 0 --absorption 1666 --photons 200 {wall}")
      == refusal("can't try a wall of {wall} mm: {near_top}")
  })
}

test "a flame that's too near the hollow's top in just one wall gets no table" with scenarios {
  with_tool(() => {
    expect run_command("--height 118 --flame 111.9 2 8")
      == refusal("can't try a wall of 8 mm: {near_top}")
  })
}

test "a faint absorption is refused without naming a wall" with scenarios {
  with_tool(() => {
    expect run_command("--absorption 1e-7 --max-steps 1000001 2") == refusal(too_faint_reason)
  })
}

test "a cylinder's absorption can be too faint for the step limit" with scenarios {
  with_tool(() => {
    expect run_command("--shape cylinder --absorption 1e-7 --max-steps 1000001")
      == refusal(too_faint_reason)
  })
}

// This absorption rounds to none, though a billion collisions would absorb a fifth of the light. A
// wall with that many takes minutes, so this one is thin.
test "an absorption that's too faint for the step limit gets no numbers" with scenarios {
  with_tool(() => {
    faint = "--photons 20 --scattering 1666 --absorption 3.8e-7 0.001"
    expect run_command("{faint} --max-steps {each(1_000_001, 4_294_967_295)}")
      == refusal(too_faint_reason)
    expect column("{faint} --max-steps 1000000", "escaped") == ["20"]
  })
}

test "any step limit goes with no absorption, or with a millionth of the scattering"
    with scenarios {
  with_tool(() => {
    rates = "--scattering 3 --absorption {each("0", "0.000003")}"
    expect column("--photons 20 {rates} --max-steps 4294967295 1", "escaped") == ["20"]
    expect run_command("--scattering 3 --absorption 0.00000299 --max-steps 2000000").exit_code == 2
  })
}

test "when several reasons are true, the first wall's first reason is given" with scenarios {
  with_tool(() => {
    (arguments, reason) = each(
      ("--absorption 1e-7 --max-steps 1000001 2 60", "60 mm: the wall leaves no hollow inside"),
      ("--height 118 --flame 111.9 2 8 60", "8 mm: {near_top}"),
      (
        "--shape cylinder --height 1 --scattering -1 0.1",
        "0.1 mm: the diameter can't be more than 100 times the height",
      ),
    )
    expect run_command(arguments) == refusal("can't try a wall of {reason}")
  })
}

// Each line mends the fault that the one before it was refused for, and keeps the later faults.
test "a globe's reasons come in order" with scenarios {
  with_tool(() => {
    (size, scattering, wall, reason) = each(
      ("--diameter 0 --height 0 --flame 0", "-1", "0", "the diameter must be above 0"),
      ("--height 121 --flame 0", "-1", "0", "the height must be above 0, and no more than"),
      ("--height 119.9999 --flame 0", "-1", "0", "the height must equal the diameter"),
      ("--flame 0 --absorption 9999", "-1", "0", "can't be negative"),
      ("--flame 0", "9999", "0", "(scattering + absorption) * diameter can't be above 200,000"),
      ("--flame 0", "2", "0", "the wall must be at least 1/200,000 of the diameter\n"),
      ("--flame 100", "2", "60", "the wall leaves no hollow inside"),
      ("--flame 100", "2", "1", "the flame must be in the hollow, clear of the wall and below"),
      ("--flame 99.99 --absorption 1e-7", "2", "1", near_top),
    )
    run = run_command("{size} --scattering {scattering} --max-steps 1000001 {wall}")
    expect run.exit_code == 2 and run.stderr.contains(reason)
  })
}

test "a cylinder's reasons come in order" with scenarios {
  with_tool(() => {
    (size, scattering, wall, reason) = each(
      ("--height 1 --flame 0", "-1", "0", "100 times"),
      ("--diameter 0 --height 0 --flame 0", "-1", "0", "the diameter must be above 0"),
      ("--height 0 --flame 0", "-1", "0", "the height must be above 0\n"),
      ("--flame 0 --absorption 9999", "-1", "0", "can't be negative"),
      ("--flame 0", "9999", "0", "the mean free path must be"),
      ("--flame 0", "2", "0", "the wall must be"),
      ("--flame 0 --base 0", "2", "60", "the base must be"),
      ("--flame 100", "2", "60", "the wall leaves no hollow inside"),
      ("--flame 100", "2", "1", "the flame must be above the base and below the rim"),
      ("--flame 99.99 --absorption 1e-7", "2", "1", "below the rim by at least 1/1,000 of both"),
    )
    cup = "--shape cylinder {size} --scattering {scattering}"
    run = run_command("{cup} --max-steps 1000001 {wall}")
    expect run.exit_code == 2 and run.stderr.contains(reason)
  })
}

test "a dish is refused for being flat before it's refused for its flame" with scenarios {
  with_tool(() => {
    flame = each("", " --flame 0", " --flame 0.9999", " --flame 1")
    expect run_command("--shape cylinder --height 1{flame} 0.1")
      == refusal("can't try a wall of 0.1 mm: the diameter can't be more than 100 times the height")
  })
}

// No run with this many photons would finish, so these are refused before any is followed.
test "--enough doesn't change a lantern's refusal" with scenarios {
  with_tool(() => {
    lantern = each(
      "1 60",
      "--shape cylinder --flame 6 2 6",
      "--base 5",
      "--absorption 1e-7 --max-steps 1000001",
    )
    run = run_command("--photons {Int.max_value()} --enough 5 {lantern}")
    expect run.exit_code == 2 and run == run_command(lantern)
  })
}

test "a refusal about the default flame says where it is, and names --flame" with scenarios {
  with_tool(() => {
    reason = "the flame must be above the base and below the rim"
    (size, wall, flame) =
      each(("--diameter 200 --height 60", 2, "66.7"), ("--diameter 20 --height 5", 1, "6.67"))
    advice = "Without --flame, it's a third of the diameter above the table, at about {flame} mm"
    expect run_command("--shape cylinder {size} {wall}")
      == refusal("can't try a wall of {wall} mm: {reason}. {advice}")
  })
}

type FewUnits = Int where 0 <= it <= 12

// The default flame is at 3.333 in these units, so a rim at 3.34 is above it, but too near.
test "any refusal about the flame gives its height and --flame, just when that wasn't given" (
  height: FewUnits,
  wall: FewUnits,
  exponent: Exponent,
) with scenarios {
  with_tool(() => {
    size = "--diameter 10e{exponent} --height {each("{height}", "3.34")}e{exponent}"
    flame = each("", " --flame 3.335e{exponent}")
    lantern = "{one_clear_photon} --shape {each(Shape.all)} {size}{flame} {wall}e{exponent}"
    reason = run_command(lantern).stderr
    needs_advice = flame == "" and reason.contains("flame")
    expect reason.contains("--flame") == needs_advice
    if not needs_advice { return }

    third = F64.from_decimal(10, exponent) / 3.0
    numbers = reason.words().filter_map(word => word.to_float())
    expect numbers.any(mm => (mm - third).abs() <= third / 200.0)
  })
}
