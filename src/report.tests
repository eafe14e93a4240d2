const lit = Tally {
  glow: [8000, 7000, 6000, 5000, 4000, 3000, 2000, 1000],
  out_the_top: 10_000,
  absorbed: 4000,
  steps: 1_025_000,
}

test "a row gives brightness, evenness and every count" {
  expect text(:globe, [Row { wall: 2.5, counts: lit }]) == """
    wall mm  brightness  evenness  bottom..rim  escaped  (by top)  absorbed  cut off  mean steps
        2.5       72.0%     12.5%     █▇▆▅▄▃▂▁    46000     10000      4000        0        20.5

    """
}

test "a cylinder's row adds the light that left by the base, which escaped but isn't glow" {
  counts = Tally { ..lit, out_the_base: 22_000 }
  expect text(:cylinder, [Row { wall: 2.5, counts }]) == """
    wall mm  brightness  evenness  bottom..rim  escaped  (by top)  (by base)  absorbed  cut off  mean steps
        2.5       50.0%     12.5%     █▇▆▅▄▃▂▁    68000     10000      22000      4000        0        14.2

    """
}

test "a dark lantern has no evenness" {
  dark = Tally { absorbed: 5, steps: 5 }
  expect (brightness(dark), evenness(dark), profile(dark)) == ("0.0%", "-", "········")
}

test "evenness from a few photons is marked as rough" {
  dim = Tally { glow: [999, 500, 1, 0, 1, 1, 1, 1] }
  expect (evenness(dim), profile(dim)) == ("~0.0%", "█▄▁·▁▁▁▁")
  expect text(:globe, [Row { wall: 1.0, counts: dim }]).ends_with("Raise --photons.\n")
  expect evenness(Tally { glow: [1000; 8] }) == "100.0%"
}

test "photons that were cut off are pointed out, and don't add to the brightness" {
  cut = Tally { ..lit, cut_off: 22_000 }
  expect brightness(cut) == "50.0%"
  expect text(:globe, [Row { wall: 1.0, counts: cut }]).ends_with("Raise --max-steps.\n")
}

test "with --enough, each row gives its own number of photons" {
  rows = [
    Row { wall: 2.5, counts: lit },
    Row { wall: 3.0, counts: Tally { ..lit, absorbed: 54_000 } },
  ]
  expect text(:globe, rows, enough: 8000) == """
    wall mm  brightness  evenness  bottom..rim  photons  escaped  (by top)  absorbed  cut off  mean steps
        2.5       72.0%     12.5%     █▇▆▅▄▃▂▁    50000    46000     10000      4000        0        20.5
          3       36.0%     12.5%     █▇▆▅▄▃▂▁   100000    46000     10000     54000        0        10.3

    """
}

test "rows that fall short of --enough get one footnote, after the others" {
  dim = Row { wall: 8.0, counts: Tally { glow: [5; 8], cut_off: 1 } }
  bright = Row { wall: 1.0, counts: lit }
  lines = text(each(Shape.all), [bright, dim, dim, bright], enough: 6).lines()
  expect lines[5..] == [
    "~ Too few photons got through to judge evenness well. Raise --photons.",
    "Some photons were cut off, so the glow may be brighter, and evenness may be wrong. Raise --max-steps.",
    "Eight doublings did not reach --enough. Raise --photons.",
  ]
}
