// These tests run the real main on a simulated machine.
import server/scenarios { CommandResult, run_command }
import ./command { cells, column, expect_rough_table, expect_table, refusal, with_tool }
import ./lantern { Shape }

test "it tries eight walls, unless it's given some" with scenarios {
  with_tool(() => {
    expect column("--photons 20", "wall mm") == ["1", "2", "3", "4", "5", "6", "7", "8"]
    expect column("--photons 20 3 0.5 3", "wall mm") == ["3", "0.5", "3"]
    expect column("--photons 20 0.0006", "wall mm") == ["0.0006"]
    expect column("--photons 20 0.000625 1", "wall mm") == ["0.000625", "1"]
  })
}

test "a wall's counts depend on the seed, and not on the other walls" with scenarios {
  with_tool(() => {
    alone = run_command("--photons 300 2").stdout.lines()[1]
    expect run_command("--photons 300 1 2").stdout.lines()[2] == alone
    expect run_command("--photons 300 --seed 2 2").stdout.lines()[1] != alone
  })
}

test "a material's rates can be replaced" with scenarios {
  with_tool(() => {
    expect run_command("--photons 200 --material porcelain 1")
      == run_command("--photons 200 --scattering 4 --absorption 0.01 1")
    expect column("--photons 200 --absorption 0 1 8", "absorbed") == ["0", "0"]
    expect column("--photons 200 --scattering 0 --absorption 0 1", "escaped") == ["200"]
  })
}

test "the shape and the step limit can be chosen" with scenarios {
  with_tool(() => {
    closed = "--photons 200 --absorption 0 --diameter 50 --height 50 --flame 25"
    expect column("{closed} 2", "brightness") == ["100.0%"]
    expect column("{closed} --max-steps 1 20", "cut off") == ["200"]
  })
}

test "no light leaves a closed globe by the top" with scenarios {
  with_tool(() => {
    closed = "--height 120 --flame 119.845 --scattering 100 --absorption 0 0.035"
    walk = each("", " --plain")
    expect column("--photons 200 --seed 13941 {closed}{walk}", "(by top)") == ["0"]
  })
}

// About a quarter of the light leaves by this top.
test "a top that's sliced too finely to simulate gets no numbers" with scenarios {
  with_tool(() => {
    sliver = "--height 119.999999 --flame 119.999 --scattering 1600 --absorption 0 0.0006"
    reason = "the height must equal the diameter, or be at least 1/200,000 of it lower"
    expect run_command("--photons 200 {sliver}")
      == refusal("can't try a wall of 0.0006 mm: {reason}")
  })
}

// This absorption rounds to none, though a billion collisions would absorb a fifth of the light. A
// wall with that many takes minutes, so this one is thin.
test "an absorption that's too faint for the step limit gets no numbers" with scenarios {
  with_tool(() => {
    faint = "--photons 20 --scattering 1666 --absorption 3.8e-7 0.001"
    expect run_command("{faint} --max-steps {each(1_000_001, 4_294_967_295)}")
      == refusal(too_faint_reason)
    expect column("{faint} --max-steps 1000000", "escaped") == ["20"]
  })
}

test "any step limit goes with no absorption, or with a millionth of the scattering"
    with scenarios {
  with_tool(() => {
    rates = "--scattering 3 --absorption {each("0", "0.000003")}"
    expect column("--photons 20 {rates} --max-steps 4294967295 1", "escaped") == ["20"]
    expect run_command("--scattering 3 --absorption 0.00000299 --max-steps 2000000").exit_code == 2
  })
}

test "a step limit that's too high is refused with the true range" with scenarios {
  with_tool(() => {
    expect run_command("--max-steps 4294967296")
      == refusal("--max-steps must be 1 to 4294967295 (see --help)")
  })
}

test "the bounds that a refusal names are accepted" with scenarios {
  with_tool(() => {
    option = each("--photons", "--max-steps", "--seed")
    run = run_command("{option} {each("-1", "9".repeat(20))}")
    expect run.exit_code == 2
    for bound in run.stderr.words().filter(word => word.to_int() is not none) {
      expect run_command("--photons 1 {option} {bound} 1").exit_code == 0
    }
  })
}

test "a mistake gets a reason, and no numbers" with scenarios {
  with_tool(() => {
    expect run_command("1 60")
      == refusal("can't try a wall of 60 mm: the wall leaves no hollow inside")
    expect run_command("--absorption -1")
      == refusal("can't try a wall of 1 mm: scattering and absorption can't be negative")
    expect run_command("--photons 0") == refusal("--photons must be at least 1 (see --help)")
    expect run_command("--max-steps 0")
      == refusal("--max-steps must be 1 to 4294967295 (see --help)")
    expect run_command("nan")
      == refusal("WALL has to be a number, such as 0.5 or 1e-8 (see --help)")
  })
}

test "a clear cylinder's light leaves by the side, the top and the base" with scenarios {
  cup = "--shape cylinder --scattering 0 --absorption 0"
  arguments = "{cup} --photons 5000 --seed 1 2"
  expect_rough_table(arguments, """
    wall mm  brightness  evenness  bottom..rim  escaped  (by top)  (by base)  absorbed  cut off  mean steps
          2       62.4%    ~46.7%     ▆▇███▆▅▄     5000       719       1162         0        0         1.0
    """)
}

test "a cylinder may be taller than it's wide, and each row's base is as thick as its wall"
    with scenarios {
  cup = "--shape cylinder --material porcelain --diameter 70 --height 80 --flame 25"
  arguments = "{cup} --photons 150 --seed 273 1 1.5 2"
  expect_rough_table(arguments, """
    wall mm  brightness  evenness  bottom..rim  escaped  (by top)  (by base)  absorbed  cut off  mean steps
          1       50.0%    ~21.1%     ▄▅█▄▃▄▃▂      143        46         22         7        0        19.5
        1.5       39.3%    ~25.0%     ▆▅▇█▅▄▂▃      138        57         22        12        0        36.5
          2       32.7%    ~11.1%     ▇▄███▆▁▂      133        62         22        17        0        54.3
    """)
}

test "--base gives every row the same base" with scenarios {
  cup = "--shape cylinder --diameter 100 --height 150 --flame 30 --base 12"
  arguments = "{cup} --photons 150 --seed 44 2 4"
  expect_rough_table(arguments, """
    wall mm  brightness  evenness  bottom..rim  escaped  (by top)  (by base)  absorbed  cut off  mean steps
          2       60.0%    ~12.0%     ▂█▆▄▄▃▁▁      137        46          1        13        0        32.3
          4       42.0%    ~11.1%     ▂█▇▄▃▂▁▁      121        57          1        29        0        65.6
    """)
}

test "a cylinder's photons can be cut off" with scenarios {
  cup = "--shape cylinder --absorption 0 --base 0.5 --max-steps 20"
  arguments = "{cup} --photons 400 --seed 1 3"
  expect_table(arguments, """
    wall mm  brightness  evenness  bottom..rim  escaped  (by top)  (by base)  absorbed  cut off  mean steps
          3        7.8%    ~25.0%     ▄▂▃█▃▆▂▃      254       133         90         0      146        11.2
    ~ Too few photons got through to judge evenness well. Raise --photons.
    Some photons were cut off, so the glow may be brighter, and evenness may be wrong. Raise --max-steps.
    """)
}

test "a globe is the default shape, and its table has no column for a base" with scenarios {
  with_tool(() => {
    expect run_command("--shape globe --photons 200 2") == run_command("--photons 200 2")
    expect not run_command("--photons 200 2").stdout.contains("base")
  })
}

test "a cylinder's row doesn't depend on the other walls" with scenarios {
  with_tool(() => {
    cup = "--shape cylinder --photons 300{each("", " --base 3")}"
    expect run_command("{cup} 7 2 0.5").stdout.lines()[2]
      == run_command("{cup} 2").stdout.lines()[1]
  })
}

test "a cylinder's mistake gets a reason and no numbers, even in just one wall" with scenarios {
  with_tool(() => {
    too_fine = "must be at least 1/200,000 of both the diameter and the height"
    default_flame = "Without --flame, it's a third of the diameter above the table, at about 40 mm"
    (arguments, reason) = each(
      ("--flame 6 2 6", "6 mm: the flame must be above the base and below the rim"),
      ("--flame 100 2", "2 mm: the flame must be above the base and below the rim"),
      ("--base 40 2", "2 mm: the flame must be above the base and below the rim. {default_flame}"),
      ("--diameter 50 --height 400 0.0019", "0.0019 mm: the wall {too_fine}"),
      ("--base 0 2", "2 mm: the base {too_fine}"),
      ("--height 100000 2", "2 mm: the mean free path {too_fine}"),
      ("--diameter 0 2", "2 mm: the diameter must be above 0"),
      ("--height 0 2", "2 mm: the height must be above 0"),
      ("--base 2 2 60", "60 mm: the wall leaves no hollow inside"),
      ("--scattering -1 2", "2 mm: scattering and absorption can't be negative"),
    )
    expect run_command("--shape cylinder {arguments}") == refusal("can't try a wall of {reason}")
  })
}

test "a cylinder's absorption can be too faint for the step limit" with scenarios {
  with_tool(() => {
    expect run_command("--shape cylinder --absorption 1e-7 --max-steps 1000001")
      == refusal(too_faint_reason)
  })
}

test "only a cylinder has a base" with scenarios {
  with_tool(() => {
    expect run_command("{each("", "--shape globe ")}--base 5 2")
      == refusal("--base needs --shape cylinder (see --help)")
  })
}

test "--enough doubles the photons until the brightest band has that many" with scenarios {
  arguments = "--seed 1 --photons 10 --enough 12 2"
  expect_rough_table(arguments, """
    wall mm  brightness  evenness  bottom..rim  photons  escaped  (by top)  absorbed  cut off  mean steps
          2       60.6%    ~35.0%     ▇█▅▃▄▄▅▃      160      151        54         9        0        16.6
    """)
}

test "a row that's one short of --enough is doubled" with scenarios {
  arguments = "--seed 11 --photons 50 --enough 10 1"
  expect_rough_table(arguments, """
    wall mm  brightness  evenness  bottom..rim  photons  escaped  (by top)  absorbed  cut off  mean steps
          1       77.0%    ~33.3%     █▃▇▅▃▆▃▆      100       97        20         3        0         7.5
    """)
}

test "a row that has exactly enough isn't doubled" with scenarios {
  arguments = "--seed 11 --photons 50 --enough 9 1"
  expect_rough_table(arguments, """
    wall mm  brightness  evenness  bottom..rim  photons  escaped  (by top)  absorbed  cut off  mean steps
          1       80.0%    ~11.1%     █▂▇▄▂▅▁▆       50       49         9         1        0         7.5
    """)
}

test "--enough works for a cylinder" with scenarios {
  arguments = "--shape cylinder --base 3 --seed 7 --photons 15 --enough 9 1 1.5"
  expect_rough_table(arguments, """
    wall mm  brightness  evenness  bottom..rim  photons  escaped  (by top)  (by base)  absorbed  cut off  mean steps
          1       53.3%    ~41.7%     █▄▅▅▇▇▃▅      120      118        47          7         2        0         9.7
        1.5       43.3%    ~44.4%     ▇▄▄▆██▄▅      120      114        54          8         6        0        13.7
    """)
}

test "a row that has enough after the eighth doubling gets no footnote for it" with scenarios {
  arguments = "--seed 5 --photons 1 --enough 25 1"
  expect_rough_table(arguments, """
    wall mm  brightness  evenness  bottom..rim  photons  escaped  (by top)  absorbed  cut off  mean steps
          1       73.0%    ~34.1%     █▆▄▅▃▄▄▃      256      251        64         5        0         7.6
    """)
}

test "a row that still falls short is printed, with a footnote after the others" with scenarios {
  arguments = "--max-steps 5 --seed 2 --photons 1 --enough 1000 1"
  expect_table(arguments, """
    wall mm  brightness  evenness  bottom..rim  photons  escaped  (by top)  absorbed  cut off  mean steps
          1       32.8%    ~18.2%     █▄▆▃▃▃▃▁      256      128        44         0      128         3.6
    ~ Too few photons got through to judge evenness well. Raise --photons.
    Some photons were cut off, so the glow may be brighter, and evenness may be wrong. Raise --max-steps.
    Eight doublings did not reach --enough. Raise --photons.
    """)
}

test "dark rows are printed after eight doublings, with one footnote" with scenarios {
  arguments = "--scattering 0 --absorption 10 --height 120 --seed 1 --photons 3 --enough 1 4 5"
  expect_table(arguments, """
    wall mm  brightness  evenness  bottom..rim  photons  escaped  (by top)  absorbed  cut off  mean steps
          4        0.0%         -     ········      768        0         0       768        0         1.0
          5        0.0%         -     ········      768        0         0       768        0         1.0
    Eight doublings did not reach --enough. Raise --photons.
    """)
}

test "a row for --enough can be repeated by its photons, and doesn't depend on the other walls"
    with scenarios {
  with_tool(() => {
    lantern = "--shape {each("globe", "cylinder")} --absorption 0.1 --seed 3"
    lines = run_command("{lantern} --photons 25 --enough 6 5 0.2 2.5").stdout.lines()
    var launched = Set<Text>()
    photons_column = cells(lines[0]).find("photons") else panic("--enough adds that column")
    for line in lines[1..4] {
      var figures = cells(line)
      photons = figures.remove(photons_column)
      wall = figures[0]
      repeated = run_command("{lantern} --photons {photons} {wall}")
      expect cells(repeated.stdout.lines()[1]) == figures
      expect run_command("{lantern} --photons 25 --enough 6 {wall}").stdout.lines()[1] == line
      launched.add(photons)
    }

    expect launched.size == 3
  })
}

test "--enough has to be a whole number, at least 1" with scenarios {
  with_tool(() => {
    (value, reason) = each(
      ("0", "must be at least 1"),
      ("-3", "must be at least 1"),
      ("2.5", "has to be an integer"),
      ("plenty", "has to be an integer"),
      ("9223372036854775808", "is out of range"),
      ("", "needs a value after it: N"),
    )
    expect run_command("2 --enough {value}") == refusal("--enough {reason} (see --help)")
  })
}

// No run with this many photons would finish, so these are refused before any is followed.
test "--enough doesn't change a lantern's refusal" with scenarios {
  with_tool(() => {
    lantern = each(
      "1 60",
      "--shape cylinder --flame 6 2 6",
      "--base 5",
      "--absorption 1e-7 --max-steps 1000001",
    )
    run = run_command("--photons {Int.max_value()} --enough 5 {lantern}")
    expect run.exit_code == 2 and run == run_command(lantern)
  })
}

test "a wall that seals a globe's top is marked, and keeps its figures" with scenarios {
  globe = "--diameter 40 --height 33.3 --flame 14 --scattering 0.5"
  arguments = "{globe} --seed 1 --photons 60 6.6 6.7 8"
  expect_rough_table(arguments, """
    wall mm  brightness  evenness  bottom..rim  escaped  (by top)  absorbed  cut off  mean steps
        6.6       63.3%    ~28.6%     ▇▆▂▆▃█▆▆       55        17         5        0        13.7
       *6.7       63.3%    ~25.0%     ▆▅▂▅▂█▅▅       55        17         5        0        13.9
         *8       61.7%    ~10.0%     ▃▆▂▁▅█▃▂       53        16         7        0        17.6
    * This wall seals the top, so no candle could burn inside. Lower --height.
    """)
}

test "the default walls seal a small globe from 7 mm on" with scenarios {
  with_tool(() => {
    expect column("--photons 20 --diameter 40 --absorption 0.001", "wall mm")
      == ["1", "2", "3", "4", "5", "6", "*7", "*8"]
  })
}

// Tests of ties type each length as a whole number of some power of ten, so that Ints can say
// what's right.
type Units = Int where 1 <= it <= 30_000
type Exponent = Int where -12 <= it <= 6

// A length of up to 15 digits, with `nudge` added to the last.
fn nudged(units: Int, exponent: Int, nudge: Int) -> Text {
  "{units * 1_000_000_000 + nudge}e{exponent - 9}"
}

const one_clear_photon = "--scattering 0 --absorption 0 --photons 1"

test "a row is marked just when its wall closes a top that was asked to be open" (
  sixth: Units,
  other: Units,
  exponent: Exponent,
) with scenarios {
  with_tool(() => {
    (shape, diameter, cap) = (each(Shape.all), 6 * sixth, min(sixth, other))
    (height, wall, is_open) = each(
      ("", sixth, true),
      (" --height {diameter - cap}e{exponent}", cap, true),
      (" --height {diameter}e{exponent}", cap, false),
    )

    lantern = "{one_clear_photon} --shape {shape} --diameter {diameter}e{exponent}{height}"
    walls = [1, -1, 0].map(nudge => nudged(wall, exponent, nudge)).join(" ")
    lines = run_command("{lantern} {walls}").stdout.lines()
    can_seal = shape is :globe and is_open
    expect lines[1..4].map(line => line.trim().starts_with("*")) == [can_seal, false, can_seal]
    expect lines[4..].count(line => line.starts_with("* ")) == if can_seal { 1 } else { 0 }
  })
}

// Only a few of the headings lead to each of its bands, and none to two of them.
test "a very flat dish gets no numbers" with scenarios {
  with_tool(() => {
    dish = "--shape cylinder --diameter 10000 --height 1 --flame 0.5 --base 0.1"
    reason = "the diameter can't be more than 100 times the height"
    expect run_command("{dish} --scattering 0 --absorption 0 --photons 200 1")
      == refusal("can't try a wall of 1 mm: {reason}")
  })
}

test "a dish that's just 100 times as wide as it's high is accepted" with scenarios {
  dish = "--shape cylinder --diameter 29 --height 0.29 --flame 0.15 --base 0.05"
  arguments = "{dish} --scattering 0 --absorption 0 --seed 1 --photons 600 1"
  expect_rough_table(arguments, """
    wall mm  brightness  evenness  bottom..rim  escaped  (by top)  (by base)  absorbed  cut off  mean steps
          1        1.0%     ~0.0%     ·▄▄█··█·      600       293        301         0        0         1.0
    """)
}

test "only a cylinder is too flat, and just when it's past the limit as typed" (
  height: Units,
  exponent: Exponent,
) with scenarios {
  with_tool(() => {
    (shape, nudge) = (each(Shape.all), each(-1, 0, 1))
    size = "--diameter {nudged(height, exponent + 2, nudge)} --height {height}e{exponent}"
    (flame, wall) = ("{5 * height}e{exponent - 1}", "{height}e{exponent - 1}")
    run = run_command("{one_clear_photon} --shape {shape} {size} --flame {flame} {wall}")
    is_too_flat = shape is :cylinder and nudge > 0
    expect run.exit_code == (if is_too_flat { 2 } else { 0 })
    expect run.stderr.contains("100 times") == is_too_flat
  })
}

test "a dish is refused for being flat before it's refused for its flame" with scenarios {
  with_tool(() => {
    flame = each("", " --flame 0", " --flame 0.9999", " --flame 1")
    expect run_command("--shape cylinder --height 1{flame} 0.1")
      == refusal("can't try a wall of 0.1 mm: the diameter can't be more than 100 times the height")
  })
}

test "a run that's cut off warns of evenness too, and the footnotes keep their order"
    with scenarios {
  arguments = "--diameter 24 --max-steps 30 --enough 100 --seed 10 --photons 1 4"
  expect_table(arguments, """
    wall mm  brightness  evenness  bottom..rim  photons  escaped  (by top)  absorbed  cut off  mean steps
         *4       14.1%    ~22.2%     █▄▄▄▂▄▄▂      256       62        26        20      174        25.5
    * This wall seals the top, so no candle could burn inside. Lower --height.
    ~ Too few photons got through to judge evenness well. Raise --photons.
    Some photons were cut off, so the glow may be brighter, and evenness may be wrong. Raise --max-steps.
    Eight doublings did not reach --enough. Raise --photons.
    """)
}

type FewSteps = Int where 1 <= it <= 99

test "a figure that the step limit has changed is named in the footnote on --max-steps" (
  max_steps: FewSteps,
  seed: u64,
) with scenarios {
  with_tool(() => {
    lantern = "--shape {each(Shape.all)} --photons 40 --seed {seed} 2"
    limited = "{lantern} --max-steps {max_steps}"
    (heading, figure) = each(("brightness", "glow"), ("evenness", "evenness"))
    if column(limited, heading) == column(lantern, heading) { return }

    lines = run_command(limited).stdout.lines()
    expect lines.any(line => line.contains("--max-steps") and line.contains(figure))
  })
}

const too_faint_reason =
  "--max-steps can't be above 1,000,000 if absorption is under a millionth of scattering, but not 0"

const near_top =
  "the flame must be at least 1/1,000 of the diameter below the rim and the hollow's top"

// The light that left by these tops was 1.4 and 0.2 points short.
test "a flame just under the top gets no numbers" with scenarios {
  with_tool(() => {
    (globe, wall) = each(("--height 112 --flame 111.999997", 8), ("--height 119 --flame 118.95", 1))
    expect run_command("{globe} --scattering 0 --absorption 1666 --photons 200 {wall}")
      == refusal("can't try a wall of {wall} mm: {near_top}")
  })
}

test "a flame that's too near the hollow's top in just one wall gets no table" with scenarios {
  with_tool(() => {
    expect run_command("--height 118 --flame 111.9 2 8")
      == refusal("can't try a wall of 8 mm: {near_top}")
  })
}

test "a flame that's just 1/1,000 of the size under the rim is accepted" with scenarios {
  arguments = "--diameter 100 --height 80 --flame 79.9 --seed 3 --photons 100 2"
  expect_rough_table(arguments, """
    wall mm  brightness  evenness  bottom..rim  escaped  (by top)  absorbed  cut off  mean steps
          2       35.0%    ~11.1%     ▄▅▃▁▁▄▆█       99        64         1        0        12.3
    """)
}

// The length of one part of a lantern, in units.
type Scale = Int where 1 <= it <= 300

test "a flame is too near the top just when it's past the limit as typed" (
  scale: Scale,
  exponent: Exponent,
) with scenarios {
  with_tool(() => {
    // Each lantern's size is 3000 parts, so a flame may come within 3 of its top.
    (shape, diameter, height, wall, top) = each<(Shape, Int, Int?, Int, Int)>(
      (:globe, 3000, 2100, 800, 2100),
      (:globe, 3000, 2900, 700, 2300),
      (:globe, 3000, 3000, 1, 2999),
      (:globe, 3000, none, 10, 2500),
      (:cylinder, 3000, 70, 10, 70),
      (:cylinder, 3000, none, 1400, 2500),
      (:cylinder, 700, 3000, 300, 3000),
    )

    nudge = each(-1, 0, 1)
    var lantern = "--shape {shape} --diameter {diameter * scale}e{exponent}"
    if height is some(parts) { lantern.add(" --height {parts * scale}e{exponent}") }
    lantern.add(" --flame {nudged((top - 3) * scale, exponent, nudge)}")
    run = run_command("{one_clear_photon} {lantern} {wall * scale}e{exponent}")
    expect run.exit_code == (if nudge > 0 { 2 } else { 0 })
    expect run.stderr.contains("1/1,000") == (nudge > 0)
  })
}

test "the default flame is exactly a third of the diameter, for the limit on it" (
  scale: Scale,
  exponent: Exponent,
) with scenarios {
  with_tool(() => {
    nudge = each(-1, 0, 1)
    size = "--diameter {3000 * scale}e{exponent} --height {nudged(1003 * scale, exponent, nudge)}"
    run = run_command("{one_clear_photon} --shape {each(Shape.all)} {size} {scale}e{exponent}")
    expect run.exit_code == (if nudge < 0 { 2 } else { 0 })
    expect run.stderr.contains("1/1,000") == (nudge < 0)
  })
}

test "a refusal about the default flame says where it is, and names --flame" with scenarios {
  with_tool(() => {
    reason = "the flame must be above the base and below the rim"
    (size, wall, flame) =
      each(("--diameter 200 --height 60", 2, "66.7"), ("--diameter 20 --height 5", 1, "6.67"))
    advice = "Without --flame, it's a third of the diameter above the table, at about {flame} mm"
    expect run_command("--shape cylinder {size} {wall}")
      == refusal("can't try a wall of {wall} mm: {reason}. {advice}")
  })
}

type Length = Int where 0 <= it <= 12

// The default flame is at 3.333 in these units, so a rim at 3.34 is above it, but too near.
test "any refusal about the flame gives its height and --flame, just when that wasn't given" (
  height: Length,
  wall: Length,
  exponent: Exponent,
) with scenarios {
  with_tool(() => {
    size = "--diameter 10e{exponent} --height {each("{height}", "3.34")}e{exponent}"
    flame = each("", " --flame 3.335e{exponent}")
    lantern = "{one_clear_photon} --shape {each(Shape.all)} {size}{flame} {wall}e{exponent}"
    reason = run_command(lantern).stderr
    needs_advice = flame == "" and reason.contains("flame")
    expect reason.contains("--flame") == needs_advice
    if not needs_advice { return }

    third = F64.from_decimal(10, exponent) / 3.0
    numbers = reason.words().filter_map(word => word.to_float())
    expect numbers.any(mm => (mm - third).abs() <= third / 200.0)
  })
}

test "a closed globe that absorbs nothing is fully bright, and isn't marked" with scenarios {
  arguments = "--diameter 60 --height 60 --absorption 0 --scattering 0.5 --seed 2 --photons 80 1 5"
  expect_rough_table(arguments, """
    wall mm  brightness  evenness  bottom..rim  escaped  (by top)  absorbed  cut off  mean steps
          1      100.0%    ~26.3%     █▅▄▃▄▃▄▂       80         0         0        0         2.2
          5      100.0%    ~13.3%     ▇▇█▃▁▇▄▅       80         0         0        0        13.4
    """)
}

test "more than eight walls keep their order, and one may be listed twice" with scenarios {
  arguments = "--scattering 0.3 --absorption 0.05 --seed 1 --photons 40 3 0.5 8 3 1 6 2 4.5 10"
  expect_rough_table(arguments, """
    wall mm  brightness  evenness  bottom..rim  escaped  (by top)  absorbed  cut off  mean steps
          3       70.0%    ~60.0%     ▆▅▅█▆▅▅▅       31         3         9        0         2.4
        0.5       95.0%    ~42.9%     ▆▇█▇▃▃▆▃       40         2         0        0         1.1
          8       32.5%     ~0.0%     ▂▄·▆▄▂·█       18         5        22        0         5.0
          3       70.0%    ~60.0%     ▆▅▅█▆▅▅▅       31         3         9        0         2.4
          1       90.0%    ~50.0%     ▇▅█▇▇▄▇▄       38         2         2        0         1.4
          6       37.5%     ~0.0%     ▂▃▃▅▂▂·█       20         5        20        0         4.1
          2       80.0%    ~60.0%     █▆▅█▆▆▆▅       35         3         5        0         2.1
        4.5       57.5%    ~25.0%     ▆█▆█▂▄▄█       27         4        13        0         3.3
         10       10.0%     ~0.0%     ·▄····▄█       10         6        30        0         6.0
    """)
}

test "each of a cylinder's rows stops doubling by itself" with scenarios {
  lantern = "--shape cylinder --scattering 0.2 --absorption 0.3"
  arguments = "{lantern} --enough 8 --seed 1 --photons 20 4 0.2 2"
  expect_rough_table(arguments, """
    wall mm  brightness  evenness  bottom..rim  photons  escaped  (by top)  (by base)  absorbed  cut off  mean steps
          4       10.3%    ~22.2%     ▃▅▂▄▄█▃▂      320       92        51          8       228        0         1.5
        0.2       67.5%    ~22.2%     ▅▅██▅▆█▂       80       77        12         11         3        0         1.0
          2       30.0%    ~20.0%     ▃█▄▆▅▆▄▂      160       90        28         14        70        0         1.3
    """)
}

test "when several reasons are true, the first wall's first reason is given" with scenarios {
  with_tool(() => {
    (arguments, reason) = each(
      ("--absorption 1e-7 --max-steps 1000001 2 60", "60 mm: the wall leaves no hollow inside"),
      ("--height 118 --flame 111.9 2 8 60", "8 mm: {near_top}"),
      (
        "--shape cylinder --height 1 --scattering -1 0.1",
        "0.1 mm: the diameter can't be more than 100 times the height",
      ),
    )
    expect run_command(arguments) == refusal("can't try a wall of {reason}")
  })
}

test "a faint absorption is refused without naming a wall" with scenarios {
  with_tool(() => {
    expect run_command("--absorption 1e-7 --max-steps 1000001 2") == refusal(too_faint_reason)
  })
}

// Each line mends the fault that the one before it was refused for, and keeps the later faults.
test "a globe's reasons come in order" with scenarios {
  with_tool(() => {
    (size, scattering, wall, reason) = each(
      ("--diameter 0 --height 0 --flame 0", "-1", "0", "the diameter must be above 0"),
      ("--height 121 --flame 0", "-1", "0", "the height must be above 0, and no more than"),
      ("--height 119.9999 --flame 0", "-1", "0", "the height must equal the diameter"),
      ("--flame 0 --absorption 9999", "-1", "0", "can't be negative"),
      ("--flame 0", "9999", "0", "(scattering + absorption) * diameter can't be above 200,000"),
      ("--flame 0", "2", "0", "the wall must be at least 1/200,000 of the diameter\n"),
      ("--flame 100", "2", "60", "the wall leaves no hollow inside"),
      ("--flame 100", "2", "1", "the flame must be in the hollow, clear of the wall and below"),
      ("--flame 99.99 --absorption 1e-7", "2", "1", near_top),
    )
    run = run_command("{size} --scattering {scattering} --max-steps 1000001 {wall}")
    expect run.exit_code == 2 and run.stderr.contains(reason)
  })
}

test "a cylinder's reasons come in order" with scenarios {
  with_tool(() => {
    (size, scattering, wall, reason) = each(
      ("--height 1 --flame 0", "-1", "0", "100 times"),
      ("--diameter 0 --height 0 --flame 0", "-1", "0", "the diameter must be above 0"),
      ("--height 0 --flame 0", "-1", "0", "the height must be above 0\n"),
      ("--flame 0 --absorption 9999", "-1", "0", "can't be negative"),
      ("--flame 0", "9999", "0", "the mean free path must be"),
      ("--flame 0", "2", "0", "the wall must be"),
      ("--flame 0 --base 0", "2", "60", "the base must be"),
      ("--flame 100", "2", "60", "the wall leaves no hollow inside"),
      ("--flame 100", "2", "1", "the flame must be above the base and below the rim"),
      ("--flame 99.99 --absorption 1e-7", "2", "1", "below the rim by at least 1/1,000 of both"),
    )
    cup = "--shape cylinder {size} --scattering {scattering}"
    run = run_command("{cup} --max-steps 1000001 {wall}")
    expect run.exit_code == 2 and run.stderr.contains(reason)
  })
}
