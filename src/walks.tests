test "a photon is a stray only if it's well outside the globe" {
  var walking = Walks<2>()
  (tick, rows) = (each(Tick(0), 1), u64(0b1010))
  expect not walking.has_stray(rows, tick)

  walking.z[half_after(tick)][3][15] = 1.000_01
  expect not walking.has_stray(rows, tick)

  walking.x[half_after(tick)][3][15] = -0.1
  expect walking.has_stray(rows, tick)
}
