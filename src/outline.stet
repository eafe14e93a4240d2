// A lantern's measurements exactly as they were typed, for the rules that have to settle a tie.
// Floats can't do that: in them, 40 - 33.3 is more than 6.7.
import big
import ./lantern { Shape }

type DivisorOfSix = Int where 1 <= it <= 6 and 6 % it == 0

// A length that hasn't been rounded: a figure that was typed, or a fraction of one.
pub type Length = typed(F64) | fraction(numerator: Int, denominator: DivisorOfSix, whole: F64)

pub fn Length.rounded(self) -> F64 {
  match self {
    :typed(mm) => mm
    :fraction(numerator, denominator, whole) => whole / F64(denominator) * F64(numerator)
  }
}

fn Length.exact(self) -> big.Integer {
  match self {
    :typed(mm) => exact(mm)
    :fraction(numerator, denominator, whole) => sixths_of(whole, 6 / denominator * numerator)
  }
}

// These are in sixths of 1e-400 mm, since any Length is a whole number of those.
pub data Outline { shape: Shape, diameter: big.Integer, height: big.Integer, flame: big.Integer }

// This goes by the digits that the float prints as. Up to 15 of them, those are what was typed.
pub spec fn as_typed(mm: F64) -> Int {
  (digits, exponent) = mm.decimal_digits() else return 0
  6 * digits * big.power(10, exponent + 400)
}

fn sixths_of(mm: F64, sixths: Int) -> big.Integer {
  claim 6 * result.value() == sixths * as_typed(mm)

  (digits, exponent) = mm.decimal_digits() else panic("an option's number is finite")
  big.Integer.from_int(10).pow(exponent + 400).mul_int(sixths * digits)
}

fn exact(mm: F64) -> big.Integer { sixths_of(mm, 6) }

pub fn Outline.new(shape: Shape, diameter: F64, height: Length, flame: Length) -> Outline {
  Outline { shape, diameter: exact(diameter), height: height.exact(), flame: flame.exact() }
}

// Whether this wall closes a top that was meant to be open.
pub fn Outline.is_sealed_by(self, wall: F64) -> Bool {
  cap = @diameter.sub(@height)
  @shape is :globe and not cap.is_zero() and exact(wall).compare(cap) >= 0
}

// In a flatter dish, too few of the headings lead to each band to judge evenness. A height of 0 or
// less has a refusal of its own.
pub fn Outline.is_too_flat(self) -> Bool {
  @shape is :cylinder and @height.sign() > 0 and @diameter.compare(@height.mul_int(100)) > 0
}

// From any nearer the top, so much light grazes the wall there that rounding would skew the counts.
pub fn Outline.is_flame_too_high(self, wall: F64) -> Bool {
  top = match @shape {
    :globe => lesser(@height, @diameter.sub(exact(wall)))
    :cylinder => @height
  }

  top.sub(@flame).mul_int(1000).compare(greater(@diameter, @height)) < 0
}

fn lesser(a: big.Integer, b: big.Integer) -> big.Integer {
  if a.compare(b) < 0 { a } else { b }
}

fn greater(a: big.Integer, b: big.Integer) -> big.Integer {
  if a.compare(b) > 0 { a } else { b }
}
