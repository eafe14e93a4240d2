// One row's lantern, as it was asked for: a hollow globe with its top sliced off, or an open cup,
// with a flame on its axis.

pub type Shape = globe | cylinder

// How often light is scattered and absorbed, per millimeter that it travels.
pub data Material { scattering: F64, absorption: F64 }

// Lengths are in millimeters. `diameter` is the outside's, and heights are measured from the table.
pub data Lantern {
  shape: Shape,
  diameter: F64,
  height: F64,
  flame: F64,
  wall: F64,
  base: F64 = 0.0,  // A globe doesn't use this.
  material: Material,
}

// The length that the limits on detail go by. A globe is never higher than it's wide.
pub fn Lantern.size(self) -> F64 {
  match @shape {
    :globe => @diameter
    :cylinder => max(@diameter, @height)
  }
}

// The size, in mean free paths.
pub fn Lantern.paths_across(self) -> F64 { (@material.scattering + @material.absorption) * @size() }

pub fn Lantern.is_closed(self) -> Bool { @shape is :globe and @height == @diameter }

// Odds are good to 2^-32 a collision, which matters if they're tiny and the walks are very long.
// The limit is just under a millionth, to let in an absorption that's a millionth of the
// scattering.
pub fn Material.is_too_faint(self, max_steps: u32) -> Bool {
  max_steps > 1_000_000
    and @absorption != 0.0
    and @absorption / (@scattering + @absorption) < 0.999_998e-6
}

// The rest is for claims, and shares no code or constant with the checks that it's about.

// The flame has room, the material doesn't make light, and nothing is too fine to simulate.
pub spec fn Lantern.is_allowed(self) -> Bool {
  @material.scattering >= 0.0
    and @material.absorption >= 0.0
    and not (@is_too_dense() or @is_too_thin(@wall))
    and match @shape {
      :globe => @has_room_in_globe() and not @is_cap_too_thin()
      :cylinder => @has_room_in_cylinder() and not @is_too_thin(@base)
    }
}

spec fn Lantern.has_room_in_globe(self) -> Bool {
  0.0 < @wall < @flame < @height <= @diameter and @flame < @diameter - @wall
}

spec fn Lantern.has_room_in_cylinder(self) -> Bool {
  0.0 < @wall < @diameter - @wall and 0.0 < @base < @flame < @height
}

pub spec fn Lantern.longest_side(self) -> F64 {
  if @shape is :globe { @diameter } else { max(@diameter, @height) }
}

pub spec fn Lantern.is_too_thin(self, length: F64) -> Bool {
  not (length / @longest_side() * 200_000.000_000_001 >= 1.0)
}

pub spec fn Lantern.is_too_dense(self) -> Bool {
  not ((@material.scattering + @material.absorption) * @longest_side() <= 200_000.000_000_001)
}

pub spec fn Lantern.is_cap_too_thin(self) -> Bool {
  @height != @diameter and not (@height / @diameter <= 0.999_995_000_000_001)
}
