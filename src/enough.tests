// The tables that the command prints with --enough.
import server/scenarios { run_command }
import ./command { cells, expect_rough_table, expect_table, with_tool }

test "--enough doubles the photons until the brightest band has that many" with scenarios {
  arguments = "--seed 1 --photons 10 --enough 12 2"
  expect_rough_table(arguments, """
    wall mm  brightness  evenness  bottom..rim  photons  escaped  (by top)  absorbed  cut off  mean steps
          2       60.6%    ~35.0%     ▇█▅▃▄▄▅▃      160      151        54         9        0        16.6
    """)
}

test "a row that's one short of --enough is doubled" with scenarios {
  arguments = "--seed 11 --photons 50 --enough 10 1"
  expect_rough_table(arguments, """
    wall mm  brightness  evenness  bottom..rim  photons  escaped  (by top)  absorbed  cut off  mean steps
          1       77.0%    ~33.3%     █▃▇▅▃▆▃▆      100       97        20         3        0         7.5
    """)
}

test "a row that has exactly enough isn't doubled" with scenarios {
  arguments = "--seed 11 --photons 50 --enough 9 1"
  expect_rough_table(arguments, """
    wall mm  brightness  evenness  bottom..rim  photons  escaped  (by top)  absorbed  cut off  mean steps
          1       80.0%    ~11.1%     █▂▇▄▂▅▁▆       50       49         9         1        0         7.5
    """)
}

test "--enough works for a cylinder" with scenarios {
  arguments = "--shape cylinder --base 3 --seed 7 --photons 15 --enough 9 1 1.5"
  expect_rough_table(arguments, """
    wall mm  brightness  evenness  bottom..rim  photons  escaped  (by top)  (by base)  absorbed  cut off  mean steps
          1       53.3%    ~41.7%     █▄▅▅▇▇▃▅      120      118        47          7         2        0         9.7
        1.5       43.3%    ~44.4%     ▇▄▄▆██▄▅      120      114        54          8         6        0        13.7
    """)
}

test "each of a cylinder's rows stops doubling by itself" with scenarios {
  lantern = "--shape cylinder --scattering 0.2 --absorption 0.3"
  arguments = "{lantern} --enough 8 --seed 1 --photons 20 4 0.2 2"
  expect_rough_table(arguments, """
    wall mm  brightness  evenness  bottom..rim  photons  escaped  (by top)  (by base)  absorbed  cut off  mean steps
          4       10.3%    ~22.2%     ▃▅▂▄▄█▃▂      320       92        51          8       228        0         1.5
        0.2       67.5%    ~22.2%     ▅▅██▅▆█▂       80       77        12         11         3        0         1.0
          2       30.0%    ~20.0%     ▃█▄▆▅▆▄▂      160       90        28         14        70        0         1.3
    """)
}

test "a row that has enough after the eighth doubling gets no footnote for it" with scenarios {
  arguments = "--seed 5 --photons 1 --enough 25 1"
  expect_rough_table(arguments, """
    wall mm  brightness  evenness  bottom..rim  photons  escaped  (by top)  absorbed  cut off  mean steps
          1       73.0%    ~34.1%     █▆▄▅▃▄▄▃      256      251        64         5        0         7.6
    """)
}

test "a row that still falls short is printed, with a footnote after the others" with scenarios {
  arguments = "--max-steps 5 --seed 2 --photons 1 --enough 1000 1"
  expect_table(arguments, """
    wall mm  brightness  evenness  bottom..rim  photons  escaped  (by top)  absorbed  cut off  mean steps
          1       32.8%    ~18.2%     █▄▆▃▃▃▃▁      256      128        44         0      128         3.6
    ~ Too few photons got through to judge evenness well. Raise --photons.
    Some photons were cut off, so the glow may be brighter, and evenness may be wrong. Raise --max-steps.
    Eight doublings did not reach --enough. Raise --photons.
    """)
}

test "dark rows are printed after eight doublings, with one footnote" with scenarios {
  arguments = "--scattering 0 --absorption 10 --height 120 --seed 1 --photons 3 --enough 1 4 5"
  expect_table(arguments, """
    wall mm  brightness  evenness  bottom..rim  photons  escaped  (by top)  absorbed  cut off  mean steps
          4        0.0%         -     ········      768        0         0       768        0         1.0
          5        0.0%         -     ········      768        0         0       768        0         1.0
    Eight doublings did not reach --enough. Raise --photons.
    """)
}

test "a row for --enough can be repeated by its photons, and doesn't depend on the other walls"
    with scenarios {
  with_tool(() => {
    lantern = "--shape {each("globe", "cylinder")} --absorption 0.1 --seed 3"
    lines = run_command("{lantern} --photons 25 --enough 6 5 0.2 2.5").stdout.lines()
    var launched = Set<Text>()
    photons_column = cells(lines[0]).find("photons") else panic("--enough adds that column")
    for line in lines[1..4] {
      var figures = cells(line)
      photons = figures.remove(photons_column)
      wall = figures[0]
      repeated = run_command("{lantern} --photons {photons} {wall}")
      expect cells(repeated.stdout.lines()[1]) == figures
      expect run_command("{lantern} --photons 25 --enough 6 {wall}").stdout.lines()[1] == line
      launched.add(photons)
    }

    expect launched.size == 3
  })
}
