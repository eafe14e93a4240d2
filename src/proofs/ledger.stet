// How writing on the page, or wiping it, changes what's counted there.
part of ledger

proof fn blank_lines_add_nothing(page: [u8], lines: Int) {
  require page.size == page_lines * line_size, 0 <= lines <= page_lines, is_blank(page, 4 * lines)
  claim every lane in 0..lane_count {
    every code in 1..column_count {
      on_page(page, page_lines, lane, code) == on_page(page, lines, lane, code)
    }
  }
}

spec fn differ_in_row(before: [u8], after: [u8], row: Int) -> Bool {
  before.size == after.size == page_lines * line_size
    and 0 <= row < page_rows
    and is_blank(before, row)
    and every at in 0..before.size {
      if not (row * lane_count <= at < (row + 1) * lane_count) { after[at] == before[at] }
    }
}

proof fn row_is_added(before: [u8], after: [u8], row: Int) {
  require differ_in_row(before, after, row)
  claim every lane in 0..lane_count {
    every code in 1..column_count {
      on_page(after, page_lines, lane, code)
        == on_page(before, page_lines, lane, code)
          + if after[row * lane_count + lane] == code { 1 } else { 0 }
    }
  } by {
    place_is_added(before, after, row, page_lines, lane, code)
    place_is_added(before, after, row, page_lines, lane + 16, code)
    place_is_added(before, after, row, page_lines, lane + 32, code)
    place_is_added(before, after, row, page_lines, lane + 48, code)
  }
}

proof fn place_is_added(before: [u8], after: [u8], row: Int, lines: Int, place: Int, code: Int) {
  require differ_in_row(before, after, row),
    0 <= lines <= page_lines,
    0 <= place < line_size,
    code != no_fate

  spec is_added =
    row / 4 < lines and place / lane_count == row % 4 and after[row / 4 * line_size + place] == code
  claim times_written(after, lines, place, code)
    == times_written(before, lines, place, code) + if is_added { 1 } else { 0 }

  if lines > 0 { place_is_added(before, after, row, lines - 1, place, code) }
}
