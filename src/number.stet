// A number within a word, and the ways that 36-bit machines wrote them.
import ./packing { word_bits }

pub type Width = Int where 1 <= it <= word_bits

// `signed` is two's complement, `ones` is ones' complement and `magnitude` has a separate sign bit.
pub type Notation = unsigned | octal | signed | ones | magnitude

// The sign is kept apart, since two of the notations have a minus zero.
pub data Value { is_negative: Bool, magnitude: Int }

pub fn Value.to_int(self) -> Int {
  if @is_negative { -@magnitude } else { @magnitude }
}

// How a record shows a number that has this many bits.
pub spec fn Value.spelled(self, notation: Notation, width: Width) -> [u8] {
  opaque

  if notation is :octal { return in_octal(u64.wrap(@magnitude), (width + 2) / 3) }
  if @is_negative { ['-'] + signed_decimal(@magnitude) } else { signed_decimal(@magnitude) }
}

// A number's last octal digits, with leading zeros.
pub spec fn in_octal(number: u64, count: Int) -> [u8] {
  opaque

  require 0 <= count <= 12

  claim result.size == count
  claim every k in 0..count { result[k] == octal_digit(number, count - 1 - k) }

  range_list(0, count).map(k => octal_digit(number, count - 1 - k))
}

pub spec fn octal_digit(number: u64, power: Int) -> u8 {
  '0' + (u8.wrap(number >> (3 * power.clamp(0, 12))) & 7)
}

pub inline fn Notation.decode(self, raw: u64, width: Width) -> Value {
  require raw < u64(1) << width

  claim 0 <= result.magnitude < 1 << width
  claim @encode(result, width) == raw

  // A debt is never read as a credit, or a credit as a debt.
  claim result.is_negative == (self is :signed | :ones | :magnitude and (raw >> (width - 1)) == 1)

  half = 1 << (width - 1)
  bits = Int(raw)
  if self is :unsigned | :octal or bits < half {
    return Value { is_negative: false, magnitude: bits }
  }

  magnitude = match self {
    :signed => 2 * half - bits
    :ones => 2 * half - 1 - bits
    :magnitude | :unsigned | :octal => bits - half
  }

  Value { is_negative: true, magnitude }
}

spec fn Notation.encode(self, value: Value, width: Width) -> Int {
  if not value.is_negative { return value.magnitude }
  match self {
    :signed => (1 << width) - value.magnitude
    :ones => (1 << width) - 1 - value.magnitude
    :magnitude => (1 << (width - 1)) + value.magnitude
    :unsigned | :octal => -1
  }
}

test "each notation reads the extremes of six bits" {
  values = Notation.all.map(notation => [0, 31, 32, 63].map(raw => {
    notation.decode(u64(raw), 6).to_int()
  }))

  expect values
    == [[0, 31, 32, 63], [0, 31, 32, 63], [0, 31, -32, -1], [0, 31, -31, 0], [0, 31, 0, -31]]
  expect Notation.ones.decode(63, 6).is_negative
}
