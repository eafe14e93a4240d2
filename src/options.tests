// What a command line with no arguments gives.
pub const no_options = Options {
  walls: [],
  scattering: none,
  absorption: none,
  height: none,
  flame: none,
  base: none,
  enough: none,
  plain: false,
}

// Among the tiniest floats, two sixths of the diameter can round differently from a third.
test "the default rim and flame are 5/6 and 1/3 of the diameter, rounded as they always were" (
  drawn: F64,
) {
  diameter = each(drawn, 120.0, 1e-320)
  options = Options { ..no_options, diameter }
  expect options.lantern(1.0).height.bits() == (diameter / 6.0 * 5.0).bits()
  expect options.lantern(1.0).flame.bits() == (diameter / 3.0).bits()
}
