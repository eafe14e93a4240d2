// Counts the fates and the steps of the walks in each vector lane, with no branch for each walk.
// Fates are written down a row at a time, and added up when the page is full.
part proofs/ledger

import masks { Lane16 }
import ./flights { lane_count }
import ./scene { Band, band_count }
import ./tally { Tally, column_count, steps_column }

// These codes say what a step did to a lane's walk. A fate's code is its column in a tally.
pub const no_fate: u32 = 0
pub inline fn through_wall(band: Band) -> u32 { u32(band) + 1 }
pub const out_the_top: u32 = tally.top_column
pub const out_the_base: u32 = tally.base_column
pub const absorbed: u32 = tally.absorbed_column
pub const cut_off: u32 = tally.cut_off_column

// A page is read in lines of one vector. It's short enough to count a column's codes in a byte.
const line_size = 4 * lane_count
const page_lines = 64
const page_rows = 4 * page_lines
type PageRow = Int where 0 <= it < page_rows

pub type Ledger {
  page: [u8; page_rows * lane_count] = [0; page_rows * lane_count],
  totals: [[Int; lane_count]; column_count] = [[0; lane_count]; column_count],
  steps: [u64; lane_count] = [0; lane_count],
  // Walks that have begun and not yet ended.
  pub readonly walking: [u32; lane_count] = [0; lane_count],
  pub readonly next_row: PageRow = 0,
}

// How many of the page's first lines have this code at this place.
spec fn times_written(page: [u8], lines: Int, place: Int, code: Int) -> Int {
  require 0 <= lines <= page_lines, 0 <= place < line_size, page.size == page_lines * line_size
  claim 0 <= result <= lines

  if lines == 0 { return 0 }
  times_written(page, lines - 1, place, code)
    + if page[(lines - 1) * line_size + place] == code { 1 } else { 0 }
}

spec fn on_page(page: [u8], lines: Int, lane: Int, code: Int) -> Int {
  require 0 <= lines <= page_lines, 0 <= lane < lane_count, page.size == page_lines * line_size

  times_written(page, lines, lane, code)
    + times_written(page, lines, lane + 16, code)
    + times_written(page, lines, lane + 32, code)
    + times_written(page, lines, lane + 48, code)
}

spec fn is_blank(page: [u8], from_row: Int) -> Bool {
  every at in 0..page.size {
    if at >= from_row * lane_count { page[at] == no_fate }
  }
}

// Nothing is written where the next rows will go.
pub spec fn Ledger.is_in_order(self) -> Bool {
  opaque
  is_blank(@page, @next_row)
}

// What a lane has in a column of its tally, so far.
pub spec fn Ledger.booked(self, lane: Int, column: Int) -> Int {
  opaque

  require 0 <= lane < lane_count, 0 <= column < column_count

  if column == steps_column { return @steps[lane] }
  @totals[column][lane] + on_page(@page, page_lines, lane, column)
}

pub inline fn Ledger.new() -> Ledger {
  claim result.is_in_order()
  claim every lane in 0..lane_count {
    result.walking[lane] == 0
      and every column in 0..column_count { result.booked(lane, column) == 0 }
  }

  book = Ledger {}
  proof blank_lines_add_nothing(book.page, 0)
  book
}

pub inline fn Ledger.begin_walks(edit self, begins: fn(Lane16) -> Bool) {
  claim @is_in_order() == (old self).is_in_order()
  claim every lane in 0..lane_count {
    @walking[lane] == old @walking[lane] + u32(begins(lane)) and every column in 0..column_count {
      @booked(lane, column) == (old self).booked(lane, column)
    }
  }

  for k in 0..lane_count { @walking[k] += u32(begins(k)) }
}

pub inline fn Ledger.has_walks(self) -> Bool {
  claim result == any lane in 0..lane_count { @walking[lane] != 0 }

  masks.bitmask_x16(k => @walking[k] != 0) != 0
}

// Counts a step for every walk that's under way.
pub inline fn Ledger.count_step(edit self) {
  claim @is_in_order() == (old self).is_in_order()
  claim every lane in 0..lane_count {
    every column in 0..column_count {
      @booked(lane, column)
        == (old self).booked(lane, column) + if column == steps_column { @walking[lane] } else { 0 }
    }
  }

  for k in 0..lane_count { @steps[k] += @walking[k] }
}

// Ends a walk in each lane that has a fate. Only the low byte of a lane is its code.
pub inline fn Ledger.record(edit self, codes: [u32; lane_count]) {
  proved require @is_in_order()
  claim @is_in_order()
  claim every lane in 0..lane_count {
    @walking[lane] == old @walking[lane] - u32(codes[lane] != no_fate)
      and every column in 0..column_count {
        @booked(lane, column)
          == (old self).booked(lane, column)
            + if column != steps_column and codes[lane] % 256 == column { 1 } else { 0 }
      }
  }

  row = @next_row
  for k in 0..lane_count { @page[row * lane_count + k] = u8.wrap(codes[k]) }
  proof row_is_added(old @page, @page, row)
  for k in 0..lane_count { @walking[k] -= u32(codes[k] != no_fate) }
  if row + 1 < page_rows { @next_row = row + 1 } else { @turn_page() }
}

// Adds the page to the totals, and wipes it.
pub simd fn Ledger.turn_page(edit self) {
  proved require @is_in_order() or @next_row == page_rows - 1
  claim @next_row == 0 and @is_in_order()
  claim every lane in 0..lane_count {
    every column in 0..column_count { @booked(lane, column) == (old self).booked(lane, column) }
  }

  lines = @next_row / 4 + 1
  proof blank_lines_add_nothing(@page, lines)
  for code in 1..column_count {
    invariant every column in 1..column_count {
      every lane in 0..lane_count {
        @totals[column][lane]
          == old @totals[column][lane]
            + if column < code { on_page(@page, lines, lane, column) } else { 0 }
      }
    }

    var found = [u8(0); line_size]
    for line in 0..lines {
      invariant every place in 0..line_size {
        found[place] == times_written(@page, line, place, code)
      }

      for k in 0..line_size {
        invariant every place in 0..line_size {
          found[place] == times_written(@page, if place < k { line + 1 } else { line }, place, code)
        }

        if @page[line * line_size + k] == u8(code) { found[k] += 1 }
      }
    }

    for k in 0..lane_count {
      @totals[code][k] += Int(found[k]) + found[k + 16] + found[k + 32] + found[k + 48]
    }
  }

  @page[..lines * line_size].fill(u8(no_fate))
  @next_row = 0
  proof blank_lines_add_nothing(@page, 0)
}

pub fn Ledger.tally(self, lane: Lane16) -> Tally {
  require @next_row == 0
  proved require @is_in_order()
  claim every column in 0..column_count { result.column(column) == @booked(lane, column) }

  proof blank_lines_add_nothing(@page, 0)
  var glow = [0; band_count]
  for band in 0..band_count { glow[band] = @totals[through_wall(band)][lane] }
  Tally {
    glow,
    out_the_top: @totals[out_the_top][lane],
    out_the_base: @totals[out_the_base][lane],
    absorbed: @totals[absorbed][lane],
    cut_off: @totals[cut_off][lane],
    steps: Int(@steps[lane]),
  }
}
