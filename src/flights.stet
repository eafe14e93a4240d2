// The next flights of many photons, drawn a vector at a time.
//
// Drawing takes three passes, because one long chain of arithmetic would leave the processor
// waiting on it. `draw_bits` comes first, and the other two may follow in either order.
import ./chance { Count, Direction, Sequence }
import ./geometry { longest_path, shortened }
import ./model { Bits, Flight, next_bits }

// A vector holds this many 32-bit numbers.
pub const lane_count = 16

// A slot has room for one photon.
pub const slot_count = 128
pub type Slot = Int where 0 <= it < slot_count
pub type SlotCount = Int where 0 <= it <= slot_count

// How many vectors' worth of slots are in use.
pub type Vectors = Int where 0 <= it <= slot_count / lane_count

pub type Flights {
  // The words of each photon's Sequence.
  a: [u32; slot_count] = [0; slot_count],
  b: [u32; slot_count] = [0; slot_count],
  c: [u32; slot_count] = [0; slot_count],
  d: [u32; slot_count] = [0; slot_count],

  heading_bits: [u32; slot_count] = [0; slot_count],
  length_bits: [u32; slot_count] = [0; slot_count],
  pub readonly absorption_bits: [u32; slot_count] = [0; slot_count],

  pub readonly heading_x: [F32; slot_count] = [0.0; slot_count],
  pub readonly heading_y: [F32; slot_count] = [0.0; slot_count],
  pub readonly heading_z: [F32; slot_count] = [0.0; slot_count],
  pub readonly free_path: [F32; slot_count] = [0.0; slot_count],
}

pub spec fn Flights.flight(self, slot: Slot) -> Flight {
  Flight {
    heading: @heading(slot),
    free_path: @free_path[slot],
    absorption_bits: @absorption_bits[slot],
    later: @sequence(slot),
  }
}

pub spec fn Flights.bits(self, slot: Slot) -> Bits {
  Bits {
    heading: @heading_bits[slot],
    length: @length_bits[slot],
    absorption: @absorption_bits[slot],
    later: @sequence(slot),
  }
}

pub spec fn is_sound(flight: Flight) -> Bool {
  flight.heading.is_unit() and 0.0 <= flight.free_path <= longest_path
}

// The flight that a slot gets from a sequence.
pub spec fn short_draw(sequence: Sequence, mean_free_path: F32) -> Flight {
  opaque

  claim if mean_free_path > 0.0 { is_sound(result) }

  flight = model.draw(sequence, mean_free_path)
  Flight { ..flight, free_path: shortened(flight.free_path) }
}

pub inline fn Flights.new() -> Flights { Flights {} }

// Puts the photons numbered `first..first + count` in the first slots, with their first flights.
pub inline fn Flights.start(
  edit self,
  seed: u64,
  first: Count,
  count: SlotCount,
  mean_free_path: F32,
) {
  require count <= Int.max_value() - first
  claim every slot in 0..count {
    identical(@flight(slot), short_draw(Sequence.of_photon(seed, first + slot), mean_free_path))
  }

  for slot in 0..count { @set_sequence(slot, Sequence.of_photon(seed, first + slot)) }

  vectors = count.ceil_div(lane_count)
  @draw_bits(vectors)
  @draw_lengths(vectors, mean_free_path)
  @draw_headings(vectors)
}

pub inline fn Flights.heading(self, slot: Slot) -> Direction {
  Direction { x: @heading_x[slot], y: @heading_y[slot], z: @heading_z[slot] }
}

inline fn Flights.sequence(self, slot: Slot) -> Sequence {
  Sequence { a: @a[slot], b: @b[slot], c: @c[slot], d: @d[slot] }
}

inline fn Flights.set_sequence(edit self, slot: Slot, sequence: Sequence) {
  (@a[slot], @b[slot], @c[slot], @d[slot]) = (sequence.a, sequence.b, sequence.c, sequence.d)
}

// The first slots have moved on by one flight's numbers.
pub spec fn Flights.has_drawn(self, before: Flights, slots: Int) -> Bool {
  every slot in 0..slot_count {
    if slot < slots {
      @bits(slot) == next_bits(before.sequence(slot))
    } else {
      @sequence(slot) == before.sequence(slot)
    }
  }
}

pub inline fn Flights.draw_bits(edit self, vectors: Vectors) {
  claim @has_drawn(old self, vectors * lane_count)

  for vector in 0..vectors {
    for k in 0..lane_count {
      invariant @has_drawn(old self, vector * lane_count + k)

      slot = vector * lane_count + k
      var sequence = @sequence(slot)
      @heading_bits[slot] = sequence.next()
      @length_bits[slot] = sequence.next()
      @absorption_bits[slot] = sequence.next()
      @set_sequence(slot, sequence)
    }
  }
}

pub inline fn Flights.draw_lengths(edit self, vectors: Vectors, mean_free_path: F32) {
  claim every slot in 0..vectors * lane_count {
    identical(@free_path[slot], shortened(chance.free_paths(@bits(slot).length) * mean_free_path))
  }

  for vector in 0..vectors {
    for k in 0..lane_count {
      slot = vector * lane_count + k
      @free_path[slot] = shortened(chance.free_paths(@length_bits[slot]) * mean_free_path)
    }
  }
}

pub inline fn Flights.draw_headings(edit self, vectors: Vectors) {
  claim every slot in 0..vectors * lane_count {
    identical(@heading(slot), chance.direction(@bits(slot).heading))
  }

  for vector in 0..vectors {
    for k in 0..lane_count {
      slot = vector * lane_count + k
      heading = chance.direction(@heading_bits[slot])
      (@heading_x[slot], @heading_y[slot], @heading_z[slot]) = (heading.x, heading.y, heading.z)
    }
  }
}

// Gives a slot to one of `other`'s photons, with the flight that it has drawn.
pub inline fn Flights.adopt(edit self, slot: Slot, other: Flights, from: Slot) {
  claim every each in 0..slot_count {
    identical(
      @flight(each),
      if each == slot { other.flight(from) } else { (old self).flight(each) },
    )
  }

  @set_sequence(slot, other.sequence(from))
  @heading_x[slot] = other.heading_x[from]
  @heading_y[slot] = other.heading_y[from]
  @heading_z[slot] = other.heading_z[from]
  @free_path[slot] = other.free_path[from]
  @absorption_bits[slot] = other.absorption_bits[from]
}
