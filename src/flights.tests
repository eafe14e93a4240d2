const mean_free_path: F32 = 0.03

fn Flights.check_next(self, slot: Slot, edit sequence: Sequence) {
  heading = chance.Direction { x: @heading_x[slot], y: @heading_y[slot], z: @heading_z[slot] }
  expect heading == chance.direction(sequence.next())
  expect @free_path[slot] == chance.free_paths(sequence.next()) * mean_free_path
  expect @absorption_bits[slot] == sequence.next()
}

test "each slot starts with its own photon's first flight" (
  seed: u64,
  first: u32,
  count: SlotCount,
) {
  var fresh = Flights()
  fresh.start(seed, first, count, mean_free_path)
  for slot in 0..count {
    var sequence = Sequence.of_photon(seed, first + slot)
    fresh.check_next(slot, edit sequence)
  }
}

test "a photon keeps its sequence in another slot" (slot: Slot, photon: Slot) {
  var fresh = Flights(), flying = Flights(), sequence = Sequence.of_photon(7, photon)
  fresh.start(7, 0, slot_count, mean_free_path)
  flying.adopt(slot, fresh, photon)

  vectors = slot / lane_count + 1
  for _ in 0..3 {
    flying.check_next(slot, edit sequence)
    flying.draw_bits(vectors)
    flying.draw_lengths(vectors, mean_free_path)
    flying.draw_headings(vectors)
  }
}
