// The swarm's invariant: for each wall, its lanes' accounts add up to the model's tally of the
// photons that have been launched.
part of swarm

spec fn are_tallies(counts: Tallies, group: [Scene], batch: Batch) -> Bool {
  group.size <= group_size
    and every wall, scene in group { model.is_tally(counts[wall], scene, batch) }
}

spec fn Swarm.has_walls<n>(self, group: [Scene], lanes: Int) -> Bool {
  every k in 0..lane_count {
    if k < min(lanes, group.size * n) {
      @walking.has_wall(k, group[k / n])
    } else {
      @walking.flame[k].is_nan()
    }
  }
}

spec fn first_flight(lantern: Scene, batch: Batch, photon: Int) -> model.Flight {
  require 0 <= photon < batch.count

  flights.short_draw(Sequence.of_photon(batch.seed, batch.first + photon), lantern.mean_free_path)
}

// The photons that wait in `fresh` have their first flights.
spec fn is_waiting(fresh: Flights, lantern: Scene, batch: Batch, launched: Int) -> Bool {
  launched % slot_count == 0 or every slot in 0..slot_count {
    if 0 <= launched - launched % slot_count + slot < batch.count {
      identical(
        fresh.flight(slot),
        first_flight(lantern, batch, launched - launched % slot_count + slot),
      )
    }
  }
}

// One column of the accounts of one wall's lanes.
spec fn Swarm.accounts<n>(
  self,
  lantern: Scene,
  rows: Int,
  tick: Tick,
  wall: Int,
  column: Int,
) -> [Int] {
  opaque

  require 0 <= wall < lane_count / n, 0 <= column < column_count
  claim result.size == n
  claim every place in 0..n {
    result[place] == @walking.account(@flying, @book, lantern, rows, tick, wall * n + place, column)
  }

  range_list(0, n)
    .map(place => @walking.account(@flying, @book, lantern, rows, tick, wall * n + place, column))
}

spec fn Swarm.is_balanced<n>(
  self,
  group: [Scene],
  batch: Batch,
  launched: Int,
  rows: Int,
  tick: Tick,
) -> Bool {
  1 <= group.size <= lane_count / n
    and 0 <= launched <= batch.count
    and every wall, scene in group {
      every column in 0..column_count {
        @accounts(group[0], rows, tick, wall, column).sum()
          == model.total(scene, batch, launched, column)
      }
    }
}

spec fn Swarm.is_in_order<n>(
  self,
  group: [Scene],
  batch: Batch,
  launched: Int,
  rows: Int,
  tick: Tick,
) -> Bool {
  @is_balanced(group, batch, launched, rows, tick)
    and @has_walls(group, lane_count)
    and @walking.is_sound(@flying, group[0], rows, tick)
    and @walking.is_booked(@flying, @book, group[0], rows, tick)
    and is_waiting(@fresh, group[0], batch, launched)
}

// A row's newcomers are listed by their places, with this for a place that has none.
const nobody = -1

spec fn worth(scene: Scene, batch: Batch, photon: Int, column: Int) -> Int {
  opaque
  if not (0 <= photon < batch.count) { return 0 }
  model.ending_of_photon(scene, batch.seed, batch.first + photon, batch.max_steps).worth(column)
}

// The newcomers are the photons numbered `first..end`, as far as any tally can tell.
spec fn are_next(newcomers: [Int], group: [Scene], batch: Batch, first: Int, end: Int) -> Bool {
  0 <= first <= end <= batch.count and every scene in group {
    every column in 0..column_count {
      model.total(scene, batch, first, column)
          + newcomers.sum(photon => worth(scene, batch, photon, column))
        == model.total(scene, batch, end, column)
    }
  }
}

proof fn one_more_newcomer(
  newcomers: [Int],
  group: [Scene],
  batch: Batch,
  first: Int,
  end: Int,
  place: Int,
) {
  require are_next(newcomers, group, batch, first, end), end < batch.count
  require 0 <= place < newcomers.size, newcomers[place] == nobody
  claim are_next(newcomers.with_item_at(place, end), group, batch, first, end + 1)
}

// Each newcomer has its slot.
spec fn Swarm.has_seated<n>(
  self,
  newcomers: [Int],
  filled: u32,
  row: Size,
  lantern: Scene,
  batch: Batch,
  tick: Tick,
) -> Bool {
  require row < slot_count / n

  newcomers.size == n and every place in 0..n {
    if has_bit(filled, place) {
      0 <= newcomers[place] < batch.count
        and identical(
          @flying.flight(row * n + place),
          first_flight(lantern, batch, newcomers[place]),
        )
        and @walking.last_tick[row * n + place] == tick +% batch.max_steps
    } else {
      newcomers[place] == nobody
    }
  }
}

proof fn sums_add(
  before: [Int],
  after: [Int],
  newcomers: [Int],
  scene: Scene,
  batch: Batch,
  column: Int,
) {
  require before.size == after.size == newcomers.size
  require every place, photon in newcomers {
    after[place] == before[place] + worth(scene, batch, photon, column)
  }

  claim after.sum() == before.sum() + newcomers.sum(photon => worth(scene, batch, photon, column))
}

proof fn refill_keeps_order<n>(
  swarm: Swarm<n>,
  before: Swarm<n>,
  newcomers: [Int],
  filled: u32,
  group: [Scene],
  batch: Batch,
  first: Int,
  end: Int,
  rows: Int,
  row: Size,
  tick: Tick,
) {
  require before.is_in_order(group, batch, first, rows, tick), is_group(group), row < rows
  require are_next(newcomers, group, batch, first, end),
    is_waiting(swarm.fresh, group[0], batch, end)
  require swarm.has_seated(newcomers, filled, row, group[0], batch, tick)
  require swarm.walking.has_walls_of(before.walking)
  require swarm.walking.has_admitted(swarm.flying, before.walking, before.flying, row, filled, tick)
  require swarm.walking.has_placed(before.walking, row, filled, tick, lane_count)
  require swarm.walking.has_begun(swarm.book, before.book, filled)
  claim swarm.is_in_order(group, batch, end, rows, tick)

  lantern = group[0]
  walks.launch_adds_outlooks(
    swarm.walking, swarm.flying, swarm.book, before.walking, before.flying, before.book, lantern,
    rows, row, filled, tick,
  )
  prove every k in 0..group.size * n {
    every column in 0..column_count {
      swarm.walking.new_outlook(swarm.flying, lantern, row, filled, tick, k).worth(column)
        == worth(group[k / n], batch, newcomers[k % n], column)
    }
  } by {
    if has_bit(filled, k % n) {
      walks.new_outlook_is_ending(
        swarm.walking,
        swarm.flying,
        lantern,
        group[k / n],
        row,
        filled,
        tick,
        k,
        batch.seed,
        batch.first + newcomers[k % n],
        batch.max_steps,
      )
    }
  }

  prove every wall in 0..group.size {
    every column in 0..column_count {
      swarm.accounts(lantern, rows, tick, wall, column).sum()
        == model.total(group[wall], batch, end, column)
    }
  } by {
    sums_add(
      before.accounts(lantern, rows, tick, wall, column),
      swarm.accounts(lantern, rows, tick, wall, column),
      newcomers,
      group[wall],
      batch,
      column,
    )
  }
}

// The row sets are up to date, and the swarm can't run dry while photons are waiting.
spec fn Swarm.is_marked<n>(
  self,
  lantern: Scene,
  batch: Batch,
  launched: Int,
  rows: Int,
  tick: Tick,
  vacant: u64,
  exposed: u64,
) -> Bool {
  @walking.is_listed(rows, tick, vacant)
    and @walking.is_exposed(lantern, rows, tick, exposed)
    and (launched == batch.count
      or (rows > 0 and (has_bit(vacant, 0) or @walking.is_busy(tick, 0))))
}

proof fn empty_swarm_is_in_order<n>(swarm: Swarm<n>, group: [Scene], batch: Batch, rows: Int) {
  require 1 <= group.size <= lane_count / n, 0 <= rows <= slot_count / n
  require swarm.walking.is_set_up(),
    swarm.walking.is_empty(),
    swarm.has_walls(group, lane_count),
    swarm.book.is_in_order()
  require every k in 0..lane_count {
    swarm.book.walking[k] == 0
      and every column in 0..column_count { swarm.book.booked(k, column) == 0 }
  }

  claim swarm.is_in_order(group, batch, 0, rows, 0)

  walks.idle_lanes_owe_nothing(swarm.walking, swarm.flying, swarm.book, group[0], rows, 0)
}

proof fn tick_keeps_balance<n>(
  swarm: Swarm<n>,
  before: Swarm<n>,
  group: [Scene],
  batch: Batch,
  launched: Int,
  rows: Int,
  tick: Tick,
  last_tick: Tick,
) {
  require before.is_balanced(group, batch, launched, rows, last_tick)
  require every k in 0..lane_count {
    every column in 0..column_count {
      swarm.walking.account(swarm.flying, swarm.book, group[0], rows, tick, k, column)
        == before.walking.account(before.flying, before.book, group[0], rows, last_tick, k, column)
    }
  }

  claim swarm.is_balanced(group, batch, launched, rows, tick)

  prove every wall in 0..group.size {
    every column in 0..column_count {
      swarm.accounts(group[0], rows, tick, wall, column)
        == before.accounts(group[0], rows, last_tick, wall, column)
    }
  }
}

// What's booked in a column, in `count` neighboring lanes.
spec fn booked_in(book: Ledger, first: Int, count: Int, column: Int) -> Int {
  require 0 <= first, first + count <= lane_count, 0 <= column < column_count

  if count <= 0 {
    0
  } else {
    booked_in(book, first, count - 1, column) + book.booked(first + count - 1, column)
  }
}

proof fn booked_is_sum(book: Ledger, first: Int, accounts: [Int], column: Int) {
  require 0 <= first, first + accounts.size <= lane_count, 0 <= column < column_count
  require every place, account in accounts { account == book.booked(first + place, column) }
  claim booked_in(book, first, accounts.size, column) == accounts.sum()

  if accounts.size > 0 {
    booked_is_sum(book, first, accounts[..accounts.size - 1], column)
  }
}

proof fn idle_swarm_has_booked_all<n>(
  swarm: Swarm<n>,
  group: [Scene],
  batch: Batch,
  launched: Int,
  rows: Int,
  tick: Tick,
  exposed: u64,
) {
  require swarm.is_in_order(group, batch, launched, rows, tick),
    swarm.is_marked(group[0], batch, launched, rows, tick, 0, exposed)
  require every k in 0..lane_count { swarm.book.walking[k] == 0 }
  claim every wall in 0..group.size {
    every column in 0..column_count {
      booked_in(swarm.book, wall * n, n, column)
        == model.total(group[wall], batch, batch.count, column)
    }
  } by {
    walks.idle_lanes_owe_nothing(swarm.walking, swarm.flying, swarm.book, group[0], rows, tick)
    booked_is_sum(swarm.book, wall * n, swarm.accounts(group[0], rows, tick, wall, column), column)
  }
}

// The rest is why the swarm finishes. Every tick books a step, and the model has only so many.

spec fn has_same_steps(book: Ledger, other: Ledger) -> Bool {
  every k in 0..lane_count { book.booked(k, 0) == other.booked(k, 0) }
}

// The steps that have yet to be booked, in the first `walls`.
spec fn steps_to_go<n>(book: Ledger, group: [Scene], batch: Batch, walls: Int) -> Int {
  require walls <= group.size <= lane_count / n

  if walls <= 0 { return 0 }
  steps_to_go<n>(book, group, batch, walls - 1)
    + model.total(group[walls - 1], batch, batch.count, 0)
    - booked_in(book, (walls - 1) * n, n, 0)
}

proof fn booked_is_at_most(book: Ledger, first: Int, accounts: [Int]) {
  require 0 <= first, first + accounts.size <= lane_count
  require every place, account in accounts { book.booked(first + place, 0) <= account }
  claim booked_in(book, first, accounts.size, 0) <= accounts.sum()

  if accounts.size > 0 {
    booked_is_at_most(book, first, accounts[..accounts.size - 1])
  }
}

proof fn steps_are_bounded<n>(
  swarm: Swarm<n>,
  group: [Scene],
  batch: Batch,
  launched: Int,
  rows: Int,
  tick: Tick,
  walls: Int,
) {
  require swarm.is_in_order(group, batch, launched, rows, tick), walls <= group.size
  claim steps_to_go<n>(swarm.book, group, batch, walls) >= 0

  if walls > 0 {
    steps_are_bounded(swarm, group, batch, launched, rows, tick, walls - 1)
    prove every k in 0..lane_count {
      swarm.book.booked(k, 0)
        <= swarm.walking.account(swarm.flying, swarm.book, group[0], rows, tick, k, 0)
    } by {
      walks.lane_is_in_credit(swarm.walking, swarm.flying, swarm.book, group[0], rows, tick, k)
    }

    booked_is_at_most(
      swarm.book,
      (walls - 1) * n,
      swarm.accounts(group[0], rows, tick, walls - 1, 0),
    )
    model.totals_only_grow(group[walls - 1], batch, launched, batch.count, 0)
  }
}

spec fn has_more_steps(book: Ledger, earlier: Ledger, lane: Int) -> Bool {
  0 <= lane < lane_count
    and book.booked(lane, 0) > earlier.booked(lane, 0)
    and every k in 0..lane_count { book.booked(k, 0) >= earlier.booked(k, 0) }
}

proof fn fewer_steps_to_go<n>(
  book: Ledger,
  earlier: Ledger,
  lane: Int,
  group: [Scene],
  batch: Batch,
  walls: Int,
) {
  require has_more_steps(book, earlier, lane), walls <= group.size <= lane_count / n
  claim steps_to_go<n>(book, group, batch, walls) + (if lane < walls * n { 1 } else { 0 })
    <= steps_to_go<n>(earlier, group, batch, walls)

  if walls > 0 {
    fewer_steps_to_go<n>(book, earlier, lane, group, batch, walls - 1)
  }
}

proof fn tick_takes_a_step<n>(
  book: Ledger,
  earlier: Ledger,
  before: Swarm<n>,
  group: [Scene],
  batch: Batch,
  launched: Int,
  rows: Int,
  tick: Tick,
) {
  require before.is_in_order(group, batch, launched, rows, tick)
  require any k in 0..lane_count { before.book.walking[k] != 0 }
  require every k in 0..lane_count {
    book.booked(k, 0) == earlier.booked(k, 0) + before.book.walking[k]
  }

  claim steps_to_go<n>(book, group, batch, group.size)
    < steps_to_go<n>(earlier, group, batch, group.size)

  lane = before.book.walking.find_where(count => count != 0) else 0
  walks.lane_is_in_credit(before.walking, before.flying, before.book, group[0], rows, tick, lane)
  fewer_steps_to_go<n>(book, earlier, lane, group, batch, group.size)
}
