// The tables that the command prints, with their marks and footnotes. The command's other tests are
// in options.tests, refusals.tests, ties.tests and enough.tests.
import server/scenarios { run_command }
import ./command { column, expect_rough_table, expect_table, with_tool }
import ./lantern { Shape }

test "a wall's counts depend on the seed, and not on the other walls" with scenarios {
  with_tool(() => {
    alone = run_command("--photons 300 2").stdout.lines()[1]
    expect run_command("--photons 300 1 2").stdout.lines()[2] == alone
    expect run_command("--photons 300 --seed 2 2").stdout.lines()[1] != alone
  })
}

test "a cylinder's row doesn't depend on the other walls" with scenarios {
  with_tool(() => {
    cup = "--shape cylinder --photons 300{each("", " --base 3")}"
    expect run_command("{cup} 7 2 0.5").stdout.lines()[2]
      == run_command("{cup} 2").stdout.lines()[1]
  })
}

test "more than eight walls keep their order, and one may be listed twice" with scenarios {
  arguments = "--scattering 0.3 --absorption 0.05 --seed 1 --photons 40 3 0.5 8 3 1 6 2 4.5 10"
  expect_rough_table(arguments, """
    wall mm  brightness  evenness  bottom..rim  escaped  (by top)  absorbed  cut off  mean steps
          3       70.0%    ~60.0%     ▆▅▅█▆▅▅▅       31         3         9        0         2.4
        0.5       95.0%    ~42.9%     ▆▇█▇▃▃▆▃       40         2         0        0         1.1
          8       32.5%     ~0.0%     ▂▄·▆▄▂·█       18         5        22        0         5.0
          3       70.0%    ~60.0%     ▆▅▅█▆▅▅▅       31         3         9        0         2.4
          1       90.0%    ~50.0%     ▇▅█▇▇▄▇▄       38         2         2        0         1.4
          6       37.5%     ~0.0%     ▂▃▃▅▂▂·█       20         5        20        0         4.1
          2       80.0%    ~60.0%     █▆▅█▆▆▆▅       35         3         5        0         2.1
        4.5       57.5%    ~25.0%     ▆█▆█▂▄▄█       27         4        13        0         3.3
         10       10.0%     ~0.0%     ·▄····▄█       10         6        30        0         6.0
    """)
}

test "a globe is the default shape, and its table has no column for a base" with scenarios {
  with_tool(() => {
    expect run_command("--shape globe --photons 200 2") == run_command("--photons 200 2")
    expect not run_command("--photons 200 2").stdout.contains("base")
  })
}

test "a closed globe that absorbs nothing is fully bright, and isn't marked" with scenarios {
  arguments = "--diameter 60 --height 60 --absorption 0 --scattering 0.5 --seed 2 --photons 80 1 5"
  expect_rough_table(arguments, """
    wall mm  brightness  evenness  bottom..rim  escaped  (by top)  absorbed  cut off  mean steps
          1      100.0%    ~26.3%     █▅▄▃▄▃▄▂       80         0         0        0         2.2
          5      100.0%    ~13.3%     ▇▇█▃▁▇▄▅       80         0         0        0        13.4
    """)
}

test "no light leaves a closed globe by the top" with scenarios {
  with_tool(() => {
    closed = "--height 120 --flame 119.845 --scattering 100 --absorption 0 0.035"
    walk = each("", " --plain")
    expect column("--photons 200 --seed 13941 {closed}{walk}", "(by top)") == ["0"]
  })
}

test "a clear cylinder's light leaves by the side, the top and the base" with scenarios {
  cup = "--shape cylinder --scattering 0 --absorption 0"
  arguments = "{cup} --photons 5000 --seed 1 2"
  expect_rough_table(arguments, """
    wall mm  brightness  evenness  bottom..rim  escaped  (by top)  (by base)  absorbed  cut off  mean steps
          2       62.4%    ~46.7%     ▆▇███▆▅▄     5000       719       1162         0        0         1.0
    """)
}

test "a cylinder may be taller than it's wide, and each row's base is as thick as its wall"
    with scenarios {
  cup = "--shape cylinder --material porcelain --diameter 70 --height 80 --flame 25"
  arguments = "{cup} --photons 150 --seed 273 1 1.5 2"
  expect_rough_table(arguments, """
    wall mm  brightness  evenness  bottom..rim  escaped  (by top)  (by base)  absorbed  cut off  mean steps
          1       50.0%    ~21.1%     ▄▅█▄▃▄▃▂      143        46         22         7        0        19.5
        1.5       39.3%    ~25.0%     ▆▅▇█▅▄▂▃      138        57         22        12        0        36.5
          2       32.7%    ~11.1%     ▇▄███▆▁▂      133        62         22        17        0        54.3
    """)
}

test "--base gives every row the same base" with scenarios {
  cup = "--shape cylinder --diameter 100 --height 150 --flame 30 --base 12"
  arguments = "{cup} --photons 150 --seed 44 2 4"
  expect_rough_table(arguments, """
    wall mm  brightness  evenness  bottom..rim  escaped  (by top)  (by base)  absorbed  cut off  mean steps
          2       60.0%    ~12.0%     ▂█▆▄▄▃▁▁      137        46          1        13        0        32.3
          4       42.0%    ~11.1%     ▂█▇▄▃▂▁▁      121        57          1        29        0        65.6
    """)
}

test "a cylinder's photons can be cut off" with scenarios {
  cup = "--shape cylinder --absorption 0 --base 0.5 --max-steps 20"
  arguments = "{cup} --photons 400 --seed 1 3"
  expect_table(arguments, """
    wall mm  brightness  evenness  bottom..rim  escaped  (by top)  (by base)  absorbed  cut off  mean steps
          3        7.8%    ~25.0%     ▄▂▃█▃▆▂▃      254       133         90         0      146        11.2
    ~ Too few photons got through to judge evenness well. Raise --photons.
    Some photons were cut off, so the glow may be brighter, and evenness may be wrong. Raise --max-steps.
    """)
}

test "a wall that seals a globe's top is marked, and keeps its figures" with scenarios {
  globe = "--diameter 40 --height 33.3 --flame 14 --scattering 0.5"
  arguments = "{globe} --seed 1 --photons 60 6.6 6.7 8"
  expect_rough_table(arguments, """
    wall mm  brightness  evenness  bottom..rim  escaped  (by top)  absorbed  cut off  mean steps
        6.6       63.3%    ~28.6%     ▇▆▂▆▃█▆▆       55        17         5        0        13.7
       *6.7       63.3%    ~25.0%     ▆▅▂▅▂█▅▅       55        17         5        0        13.9
         *8       61.7%    ~10.0%     ▃▆▂▁▅█▃▂       53        16         7        0        17.6
    * This wall seals the top, so no candle could burn inside. Lower --height.
    """)
}

test "the default walls seal a small globe from 7 mm on" with scenarios {
  with_tool(() => {
    expect column("--photons 20 --diameter 40 --absorption 0.001", "wall mm")
      == ["1", "2", "3", "4", "5", "6", "*7", "*8"]
  })
}

test "a run that's cut off warns of evenness too, and the footnotes keep their order"
    with scenarios {
  arguments = "--diameter 24 --max-steps 30 --enough 100 --seed 10 --photons 1 4"
  expect_table(arguments, """
    wall mm  brightness  evenness  bottom..rim  photons  escaped  (by top)  absorbed  cut off  mean steps
         *4       14.1%    ~22.2%     █▄▄▄▂▄▄▂      256       62        26        20      174        25.5
    * This wall seals the top, so no candle could burn inside. Lower --height.
    ~ Too few photons got through to judge evenness well. Raise --photons.
    Some photons were cut off, so the glow may be brighter, and evenness may be wrong. Raise --max-steps.
    Eight doublings did not reach --enough. Raise --photons.
    """)
}

type FewSteps = Int where 1 <= it <= 99

test "a figure that the step limit has changed is named in the footnote on --max-steps" (
  max_steps: FewSteps,
  seed: u64,
) with scenarios {
  with_tool(() => {
    lantern = "--shape {each(Shape.all)} --photons 40 --seed {seed} 2"
    limited = "{lantern} --max-steps {max_steps}"
    (heading, figure) = each(("brightness", "glow"), ("evenness", "evenness"))
    if column(limited, heading) == column(lantern, heading) { return }

    lines = run_command(limited).stdout.lines()
    expect lines.any(line => line.contains("--max-steps") and line.contains(figure))
  })
}
