// Turns the counts into brightness and evenness, and lays them out as a table.
import unicode
import ./lantern { Shape }
import ./tally { Tally }

pub data Row { wall: F64, is_sealed: Bool = false, counts: Tally }

// With fewer photons than this in the brightest band, chance alone can cost about ten points of
// evenness.
const enough_for_evenness = 1000

const bars: List<Text> = ["▁", "▂", "▃", "▄", "▅", "▆", "▇", "█"]

// These are printed in this order.
table Column | heading: Str {
  wall       | "wall mm"
  brightness | "brightness"
  evenness   | "evenness"
  profile    | "bottom..rim"
  photons    | "photons"
  escaped    | "escaped"
  by_top     | "(by top)"
  by_base    | "(by base)"
  absorbed   | "absorbed"
  cut_off    | "cut off"
  mean_steps | "mean steps"
}

fn Column.is_shown(self, shape: Shape, enough: Int?) -> Bool {
  match self {
    :photons => enough is not none
    :by_base => shape is :cylinder
    else => true
  }
}

fn Column.cell(self, row: Row) -> Text {
  counts = row.counts
  match self {
    :wall => if row.is_sealed { "*{row.wall}" } else { "{row.wall}" }
    :brightness => brightness(counts)
    :evenness => evenness(counts)
    :profile => profile(counts)
    :photons => "{counts.photons()}"
    :escaped => "{counts.escaped()}"
    :by_top => "{counts.out_the_top}"
    :by_base => "{counts.out_the_base}"
    :absorbed => "{counts.absorbed}"
    :cut_off => "{counts.cut_off}"
    :mean_steps => (F64(counts.steps) / F64(counts.photons())).to_fixed(1)
  }
}

fn percent(part: Int, whole: Int) -> Text { "{(100.0 * F64(part) / F64(whole)).to_fixed(1)}%" }

// The share of the flame's light that comes out through the wall.
fn brightness(counts: Tally) -> Text { percent(counts.through_wall(), counts.photons()) }

fn is_evenness_rough(counts: Tally) -> Bool { 0 < counts.brightest_band() < enough_for_evenness }

// The dimmest band's light, as a share of the brightest's. A dark lantern has no evenness.
fn evenness(counts: Tally) -> Text {
  if counts.brightest_band() == 0 { return "-" }
  mark = if is_evenness_rough(counts) { "~" } else { "" }
  "{mark}{percent(counts.dimmest_band(), counts.brightest_band())}"
}

// A bar for each band, scaled to the brightest. A band with no light at all is a dot.
fn profile(counts: Tally) -> Text {
  brightest = F64(counts.brightest_band())
  var text = ""
  for glow in counts.glow {
    if glow == 0 {
      text.add("·")
      continue
    }

    eighths = (8.0 * F64(glow) / brightest).round().to_int_clamped(1, 8)
    text.add(bars[eighths - 1])
  }

  text
}

pub fn text(shape: Shape, rows: [Row], enough: Int? = none) -> Text {
  columns = Column.all.filter(column => column.is_shown(shape, enough))
  headings: List<Text> = columns.map(column => column.heading)
  lines = [headings] + rows.map(row => columns.map(column => column.cell(row)))
  var output = unicode.format_table(lines, List.filled(columns.size, unicode.Align.right))
  if rows.any(row => row.is_sealed) {
    output.add("* This wall seals the top, so no candle could burn inside. Lower --height.\n")
  }

  if rows.any(row => is_evenness_rough(row.counts)) {
    output.add("~ Too few photons got through to judge evenness well. Raise --photons.\n")
  }

  if rows.any(row => row.counts.cut_off > 0) {
    output.add("Some photons were cut off, so the glow may be brighter, and evenness may be wrong.")
    output.add(" Raise --max-steps.\n")
  }

  if enough is some(wanted) and rows.any(row => row.counts.falls_short(wanted)) {
    output.add("Eight doublings did not reach --enough. Raise --photons.\n")
  }

  output
}
