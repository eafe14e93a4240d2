import ./tally { Fate }

fn code_of(fate: Fate) -> u32 {
  match fate {
    :through_wall(band) => through_wall(band)
    :out_the_top => out_the_top
    :out_the_base => out_the_base
    :absorbed => absorbed
    :cut_off => cut_off
  }
}

test "each lane counts as a Tally does" (walks: List<(Lane16, Fate)>) {
  var book = Ledger(), expected = [Tally {}; lane_count]
  for (lane, _) in walks { book.begin_walks(k => k == lane) }

  // One walk ends at each step.
  for step, (lane, fate) in walks {
    expect book.has_walks()
    var codes = [no_fate; lane_count]
    codes[lane] = code_of(fate)
    book.count_step()
    book.record(codes)
    expected[lane].record(fate, u32(step + 1))
  }

  expect not book.has_walks()
  book.turn_page()
  for lane in 0..lane_count { expect book.tally(lane) == expected[lane] }
}

test "pages that are full of one fate lose none of it" {
  rows = each(page_rows - 1, page_rows, page_rows + 1, 2 * page_rows + 5)
  var book = Ledger()
  for _ in 0..rows {
    book.begin_walks(_ => true)
    book.record([absorbed; lane_count])
  }

  book.turn_page()
  for lane in 0..lane_count { expect book.tally(lane) == Tally { absorbed: rows } }
}
