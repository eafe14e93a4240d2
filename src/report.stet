// Turns the counts into brightness and evenness, and lays them out as a table.
import unicode
import ./lantern { Shape }
import ./tally { Tally }

pub data Row { wall: F64, is_sealed: Bool = false, counts: Tally }

// With fewer photons than this in the brightest band, chance alone can cost about ten points of
// evenness.
const enough_for_evenness = 1000

const bars: List<Text> = ["▁", "▂", "▃", "▄", "▅", "▆", "▇", "█"]

const headings: List<Text> = [
  "wall mm", "brightness", "evenness", "bottom..rim", "photons", "escaped", "(by top)", "(by base)",
  "absorbed", "cut off", "mean steps",
]

// Where "photons" is. Only a table for --enough has that.
const photons_launched = 4

// Where "(by base)" is. A globe has no base, so its table leaves that out.
const by_base = 7

fn percent(part: Int, whole: Int) -> Text { "{(100.0 * F64(part) / F64(whole)).to_fixed(1)}%" }

// The share of the flame's light that comes out through the wall.
fn brightness(counts: Tally) -> Text { percent(counts.through_wall(), counts.photons()) }

fn is_evenness_rough(counts: Tally) -> Bool { 0 < counts.brightest_band() < enough_for_evenness }

// The dimmest band's light, as a share of the brightest's. A dark lantern has no evenness.
fn evenness(counts: Tally) -> Text {
  if counts.brightest_band() == 0 { return "-" }
  mark = if is_evenness_rough(counts) { "~" } else { "" }
  "{mark}{percent(counts.dimmest_band(), counts.brightest_band())}"
}

// A bar for each band, scaled to the brightest. A band with no light at all is a dot.
fn profile(counts: Tally) -> Text {
  brightest = F64(counts.brightest_band())
  var text = ""
  for glow in counts.glow {
    if glow == 0 {
      text.add("·")
      continue
    }

    eighths = (8.0 * F64(glow) / brightest).round().to_int_clamped(1, 8)
    text.add(bars[eighths - 1])
  }

  text
}

fn cells(row: Row) -> List<Text> {
  counts = row.counts
  [
    if row.is_sealed { "*{row.wall}" } else { "{row.wall}" },
    brightness(counts),
    evenness(counts),
    profile(counts),
    "{counts.photons()}",
    "{counts.escaped()}",
    "{counts.out_the_top}",
    "{counts.out_the_base}",
    "{counts.absorbed}",
    "{counts.cut_off}",
    (F64(counts.steps) / F64(counts.photons())).to_fixed(1),
  ]
}

pub fn text(shape: Shape, rows: [Row], enough: Int? = none) -> Text {
  var lines = [headings] + rows.map(row => cells(row))
  if shape is :globe {
    for edit line in lines { _ = line.remove(by_base) }
  }

  if enough is none {
    for edit line in lines { _ = line.remove(photons_launched) }
  }

  var output = unicode.format_table(lines, List.filled(lines[0].size, unicode.Align.right))
  if rows.any(row => row.is_sealed) {
    output.add("* This wall seals the top, so no candle could burn inside. Lower --height.\n")
  }

  if rows.any(row => is_evenness_rough(row.counts)) {
    output.add("~ Too few photons got through to judge evenness well. Raise --photons.\n")
  }

  if rows.any(row => row.counts.cut_off > 0) {
    output.add("Some photons were cut off, so the glow may be brighter, and evenness may be wrong.")
    output.add(" Raise --max-steps.\n")
  }

  if enough is some(wanted) and rows.any(row => row.counts.falls_short(wanted)) {
    output.add("Eight doublings did not reach --enough. Raise --photons.\n")
  }

  output
}
