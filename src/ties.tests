// The command's mark and limits that go by the figures as typed, tried on both sides of a tie. Each
// drawn length is a whole number of some power of ten, so that Ints can say what's right.
import server/scenarios { run_command }
import ./command { Exponent, expect_rough_table, one_clear_photon, with_tool }
import ./lantern { Shape }

type Units = Int where 1 <= it <= 30_000

// The length of one part of a lantern, in units.
type Scale = Int where 1 <= it <= 300

// A length of up to 15 digits, with `nudge` added to the last.
fn nudged(units: Int, exponent: Int, nudge: Int) -> Text {
  "{units * 1_000_000_000 + nudge}e{exponent - 9}"
}

test "a row is marked just when its wall closes a top that was asked to be open" (
  sixth: Units,
  other: Units,
  exponent: Exponent,
) with scenarios {
  with_tool(() => {
    (shape, diameter, cap) = (each(Shape.all), 6 * sixth, min(sixth, other))
    (height, wall, is_open) = each(
      ("", sixth, true),
      (" --height {diameter - cap}e{exponent}", cap, true),
      (" --height {diameter}e{exponent}", cap, false),
    )

    lantern = "{one_clear_photon} --shape {shape} --diameter {diameter}e{exponent}{height}"
    walls = [1, -1, 0].map(nudge => nudged(wall, exponent, nudge)).join(" ")
    lines = run_command("{lantern} {walls}").stdout.lines()
    can_seal = shape is :globe and is_open
    expect lines[1..4].map(line => line.trim().starts_with("*")) == [can_seal, false, can_seal]
    expect lines[4..].count(line => line.starts_with("* ")) == if can_seal { 1 } else { 0 }
  })
}

test "a dish that's just 100 times as wide as it's high is accepted" with scenarios {
  dish = "--shape cylinder --diameter 29 --height 0.29 --flame 0.15 --base 0.05"
  arguments = "{dish} --scattering 0 --absorption 0 --seed 1 --photons 600 1"
  expect_rough_table(arguments, """
    wall mm  brightness  evenness  bottom..rim  escaped  (by top)  (by base)  absorbed  cut off  mean steps
          1        1.0%     ~0.0%     ·▄▄█··█·      600       293        301         0        0         1.0
    """)
}

test "only a cylinder is too flat, and just when it's past the limit as typed" (
  height: Units,
  exponent: Exponent,
) with scenarios {
  with_tool(() => {
    (shape, nudge) = (each(Shape.all), each(-1, 0, 1))
    size = "--diameter {nudged(height, exponent + 2, nudge)} --height {height}e{exponent}"
    (flame, wall) = ("{5 * height}e{exponent - 1}", "{height}e{exponent - 1}")
    run = run_command("{one_clear_photon} --shape {shape} {size} --flame {flame} {wall}")
    is_too_flat = shape is :cylinder and nudge > 0
    expect run.exit_code == (if is_too_flat { 2 } else { 0 })
    expect run.stderr.contains("100 times") == is_too_flat
  })
}

test "a flame that's just 1/1,000 of the size under the rim is accepted" with scenarios {
  arguments = "--diameter 100 --height 80 --flame 79.9 --seed 3 --photons 100 2"
  expect_rough_table(arguments, """
    wall mm  brightness  evenness  bottom..rim  escaped  (by top)  absorbed  cut off  mean steps
          2       35.0%    ~11.1%     ▄▅▃▁▁▄▆█       99        64         1        0        12.3
    """)
}

test "a flame is too near the top just when it's past the limit as typed" (
  scale: Scale,
  exponent: Exponent,
) with scenarios {
  with_tool(() => {
    // Each lantern's size is 3000 parts, so a flame may come within 3 of its top.
    (shape, diameter, height, wall, top) = each<(Shape, Int, Int?, Int, Int)>(
      (:globe, 3000, 2100, 800, 2100),
      (:globe, 3000, 2900, 700, 2300),
      (:globe, 3000, 3000, 1, 2999),
      (:globe, 3000, none, 10, 2500),
      (:cylinder, 3000, 70, 10, 70),
      (:cylinder, 3000, none, 1400, 2500),
      (:cylinder, 700, 3000, 300, 3000),
    )

    nudge = each(-1, 0, 1)
    var lantern = "--shape {shape} --diameter {diameter * scale}e{exponent}"
    if height is some(parts) { lantern.add(" --height {parts * scale}e{exponent}") }
    lantern.add(" --flame {nudged((top - 3) * scale, exponent, nudge)}")
    run = run_command("{one_clear_photon} {lantern} {wall * scale}e{exponent}")
    expect run.exit_code == (if nudge > 0 { 2 } else { 0 })
    expect run.stderr.contains("1/1,000") == (nudge > 0)
  })
}

test "the default flame is exactly a third of the diameter, for the limit on it" (
  scale: Scale,
  exponent: Exponent,
) with scenarios {
  with_tool(() => {
    nudge = each(-1, 0, 1)
    size = "--diameter {3000 * scale}e{exponent} --height {nudged(1003 * scale, exponent, nudge)}"
    run = run_command("{one_clear_photon} --shape {each(Shape.all)} {size} {scale}e{exponent}")
    expect run.exit_code == (if nudge < 0 { 2 } else { 0 })
    expect run.stderr.contains("1/1,000") == (nudge < 0)
  })
}
