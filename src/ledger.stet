// Counts the fates and the steps of the walks in each vector lane, with no branch for each walk.
// Fates are written down a row at a time, and added up when the page is full.
import masks { Lane16 }
import ./flights { lane_count }
import ./scene { Band, band_count }
import ./tally { Tally }

// These codes say what a step did to a lane's walk.
pub const no_fate: u32 = 0
pub inline fn through_wall(band: Band) -> u32 { u32(band) + 1 }
pub const out_the_top: u32 = band_count + 1
pub const absorbed: u32 = band_count + 2
pub const cut_off: u32 = band_count + 3
const code_count = band_count + 4

// A page is read in lines of one vector. It's short enough to count a column's codes in a byte.
const line_size = 4 * lane_count
const page_lines = 64
const page_rows = 4 * page_lines
type PageRow = Int where 0 <= it < page_rows

pub type Ledger {
  page: [u8; page_rows * lane_count] = [0; page_rows * lane_count],
  totals: [[Int; lane_count]; code_count] = [[0; lane_count]; code_count],
  steps: [u64; lane_count] = [0; lane_count],
  walking: [u32; lane_count] = [0; lane_count],  // Walks that have begun and not yet ended.
  next_row: PageRow = 0,
}

pub inline fn Ledger.new() -> Ledger { Ledger {} }

pub inline fn Ledger.begin_walks(edit self, begins: fn(Lane16) -> Bool) {
  for k in 0..lane_count { @walking[k] += u32(begins(k)) }
}

pub inline fn Ledger.has_walks(self) -> Bool { masks.bitmask_x16(k => @walking[k] != 0) != 0 }

// Counts a step for every walk that's under way.
pub inline fn Ledger.count_step(edit self) {
  for k in 0..lane_count { @steps[k] += @walking[k] }
}

// Ends a walk in each lane that has a fate. Only the low byte of a lane is its code.
pub inline fn Ledger.record(edit self, codes: [u32; lane_count]) {
  row = @next_row
  for k in 0..lane_count { @page[row * lane_count + k] = u8.wrap(codes[k]) }
  for k in 0..lane_count { @walking[k] -= u32(codes[k] != no_fate) }
  if row + 1 < page_rows { @next_row = row + 1 } else { @turn_page() }
}

// Adds the page to the totals, and wipes it.
pub simd fn Ledger.turn_page(edit self) {
  claim @next_row == 0

  lines = @next_row / 4 + 1
  for code in 1..code_count {
    var found = [u8(0); line_size]
    for line in 0..lines {
      for k in 0..line_size {
        if @page[line * line_size + k] == u8(code) { found[k] += 1 }
      }
    }

    for k in 0..lane_count {
      @totals[code][k] += Int(found[k]) + found[k + 16] + found[k + 32] + found[k + 48]
    }
  }

  @page[..lines * line_size].fill(u8(no_fate))
  @next_row = 0
}

pub fn Ledger.tally(self, lane: Lane16) -> Tally {
  require @next_row == 0

  var glow = [0; band_count]
  for band in 0..band_count { glow[band] = @totals[through_wall(band)][lane] }
  Tally {
    glow,
    out_the_top: @totals[out_the_top][lane],
    absorbed: @totals[absorbed][lane],
    cut_off: @totals[cut_off][lane],
    steps: Int(@steps[lane]),
  }
}
