// A slow model of the packings for other tests to compare with. It goes one bit at a time, follows
// the descriptions in README.md, and calls none of the program's code.
import ./packing { Packing }

// Says whether a bit of the file holds data. Bit 0 of a byte is its most significant.
pub fn is_data(packing: Packing, byte: Int, bit: Int) -> Bool {
  match packing {
    :nine => true
    :five => byte % 5 < 4 or bit >= 4
    :five_left => byte % 5 < 4 or bit < 4
    :five_right => byte % 5 > 0 or bit >= 4
    :six => bit >= 2
  }
}

pub fn is_set(byte: u8, bit: Int) -> Bool { ((byte >> (7 - bit)) & 1) == 1 }

pub fn data_bits(packing: Packing, bytes: [u8]) -> List<Bool> {
  var bits = List<Bool>()
  for at, byte in bytes {
    for bit in 0..8 {
      if is_data(packing, at, bit) { bits.push(is_set(byte, bit)) }
    }
  }

  bits
}

pub fn packed(packing: Packing, bits: [Bool]) -> List<u8> {
  var bytes = List<u8>(), next = 0
  while next < bits.size {
    var byte: u8 = 0
    for bit in 0..8 {
      if not is_data(packing, bytes.size, bit) { continue }
      if bits.get(next) == true { byte |= u8(128) >> bit }
      next += 1
    }

    bytes.push(byte)
  }

  bytes
}

pub fn without_unused_bits(packing: Packing, bytes: [u8]) -> List<u8> {
  packed(packing, data_bits(packing, bytes))
}

pub fn number(bits: [Bool]) -> Int {
  var value = 0
  for bit in bits { value = value * 2 + Int(bit) }
  value
}

// Returns the low `width` bits of a number, in two's complement.
pub fn bits_of(value: Int, width: Size) -> List<Bool> {
  List.filled_by(width, bit => ((value >> (width - 1 - bit)) & 1) == 1)
}

// Cuts a file just before each of the restarts.
pub fn cut(bytes: [u8], restarts: [Size]) -> List<List<u8>> {
  var parts: List<List<u8>> = [[]]
  for at, byte in bytes {
    if restarts.has(at) { parts.push([]) }
    parts[parts.size - 1].push(byte)
  }

  parts
}
