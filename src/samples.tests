// Files like the ones that an office would have, written a bit at a time by the model.
import random { Rng }
import ./charset { CodeBits }
import ./format { Format }
import ./layout
import ./model
import ./packing { Packing }

pub const sixbit_table: Str = embed "../examples/sixbit.table"
pub const ascii_table: Str = embed "../examples/ascii.table"
pub const letters_table = "bits 6\n0 space\n41 ABCDEFGHIJKLMNOPQRSTUVWXYZ"
pub const staff_layout: Str = embed "../examples/staff.layout"

pub fn format_of(table_text: Str, layout_text: Str) -> Format {
  parsed = charset.parse(table_text)
  Format { layout: layout.parse(layout_text, parsed.bits), charset: parsed }
}

pub fn sixbit(text: Str, length: Int) -> List<Bool> {
  text.pad_end(length).bytes.flat_map(byte => model.bits_of(Int(byte) - 32, 6))
}

// Five characters to a word. The length has to be a multiple of five.
pub fn ascii(text: Str, length: Int) -> List<Bool> {
  text.pad_end(length).bytes
    .chunks(5)
    .list()
    .flat_map(five => { five.flat_map(byte => model.bits_of(Int(byte), 7)) + [false] })
}

pub fn staff_record(name: Str, office: Str, born: Int, grade: Int, balance: Int) -> List<Bool> {
  sixbit(name, 18)
    + sixbit(office, 12)
    + model.bits_of(born, 18)
    + model.bits_of(grade << 12, 18)
    + model.bits_of(balance, 36)
    + model.bits_of(0o644 << 27, 36)
}

// Two staff records.
pub fn staff_file(packing: Packing) -> List<u8> {
  model.packed(
    packing,
    staff_record("ADAMS JOHN", "TREASURY", 1921, 7, -250)
      + staff_record("O'NEIL MARY", "PATENTS", 1934, 12, 10_000),
  )
}

// What `read` makes of them in `six`.
pub const staff_rows = "record\tbyte\tdoubts\tname\toffice\tborn\tgrade\tbalance\tflags\n"
  + "0\t0\t0\tADAMS JOHN\tTREASURY\t1921\t7\t-250\t644\n"
  + "1\t48\t0\tO'NEIL MARY\tPATENTS\t1934\t12\t10000\t644\n"

const names: List<Text> = ["ADAMS, JOHN Q.", "O'NEIL MARY", "LI", "WASHINGTON GEORGE", "DOE JANE"]

pub table Sample | table_text: Str | layout_text: Str {
  staff          | sixbit_table    | staff_layout
  only_text      | sixbit_table    | "line text 30"
  only_numbers   | sixbit_table    | "count unsigned 36"
  seven_bit      | ascii_table     | "line text 20"
}

pub fn Sample.format(self) -> Format { format_of(@table_text, @layout_text) }

fn Sample.record(self, edit rng: Rng) -> List<Bool> {
  name = names[rng.below(names.size)]
  match self {
    :staff => {
      office = "ROOM {rng.below(999)}"
      staff_record(name, office, 1900 + rng.below(60), rng.below(16), rng.below(99_999) - 9999)
    }
    :only_text => sixbit("{name} {rng.below(100_000_000)}", 30)
    :only_numbers => model.bits_of(rng.below(1 << rng.below(24)), 36)
    :seven_bit => ascii(name.lower_ascii(), 20)
  }
}

// Leaves all but about one in `spacing` of the records blank.
pub fn Sample.bits(self, records: Int, seed: Int = 1, spacing: Int = 1) -> List<Bool> {
  var rng = random.new(seed), bits = List<Bool>()
  for _ in 0..records {
    record = @record(edit rng)
    is_blank = spacing > 1 and rng.below(spacing) != 0
    bits.extend(if is_blank { List.filled(record.size, false) } else { record })
  }

  bits
}

pub fn Sample.file(
  self,
  packing: Packing,
  records: Int,
  seed: Int = 1,
  spacing: Int = 1,
) -> List<u8> {
  model.packed(packing, @bits(records, seed, spacing))
}

// Gives each byte odd parity, with the bit above its six.
pub fn with_parity(bytes: [u8]) -> List<u8> {
  bytes.map(byte => if byte.count_ones() % 2 == 0 { byte | 0x40 } else { byte })
}

// Two codes whose space isn't zero. Out of step, a run of their spaces still reads as valid text.
pub table OldCode | chars: Str {
  fieldata        | `@[]#Δ ABCDEFGHIJKLMNOPQRSTUVWXYZ)-+<=>&$*(%:?!,\0123456789';/.¤≠`
  ge_bcd          | `0123456789[#@:>? ABCDEFGHI&.](<\^JKLMNOPQR-$*);'+/STUVWXYZ_,%="!`
}

pub fn OldCode.format(self) -> Format {
  var text = "bits 6\n"
  for code, char in @chars.char_list() { text.add("{code.to_radix(8)} U+{Int(char).hex(4)}\n") }
  format_of(text, "card text 84")
}

// A hundred card images, with a name on each.
pub fn OldCode.cards(self, packing: Packing) -> List<u8> {
  chars = @chars.char_list()
  text = names.map(name => name.pad_end(84)).join("").repeat(20)
  codes =
    text.char_list().map(char => chars.find(char) else panic("both codes can spell the names"))
  model.packed(packing, codes.flat_map(code => model.bits_of(code, 6)))
}

pub type Kind = text | unused | unsigned | signed | ones | magnitude | octal
pub type Length = Int where 1 <= it <= 36

// Describes a slightly damaged file with a random table and layout.
pub data Recipe {
  packing: Packing,
  bits: CodeBits,
  fields: List<(Kind, Length)>,
  seed: u32,
  piece_bytes: Size where 100 <= it <= 3000,
}

// Spaces are common, and a few codes are unknown or can't take the quick path.
fn random_table(bits: CodeBits, edit rng: Rng) -> Text {
  var text = "bits {bits}\n"
  for code in 0..1 << bits {
    char = match rng.below(100) {
      0 => continue
      1 => ["Δ", "\{", "U+0009", "U+007F", "€", "U+E0001"][rng.below(6)]
      2..=35 => "space"
      else => "{Char(u8(33 + rng.below(90)))}"
    }

    text.add("{code.to_radix(8)} {char}\n")
  }

  text
}

const ranges: List<Text> = [
  "-9..99999",
  "0..9999999",
  "-99999999..100000000",
  "-9223372036854775808..9223372036854775807",
]

fn Recipe.layout_text(self, edit rng: Rng) -> Text {
  var text = "first text {1 + rng.below(if rng.below(4) == 0 { 90 } else { 14 })}\n"
  for index, (kind, size) in @fields.first_items(6) {
    has_range = kind is not :text | :unused and rng.below(3) == 0
    range = if has_range { ranges[rng.below(ranges.size)] } else { "" }
    text.add("f{index} {kind.name} {size} {range}\n")
  }

  text
}

// Words often begin with a run of zeros or ones, so that numbers have every length.
fn random_word(edit rng: Rng) -> Int {
  match rng.below(4) {
    0 => rng.below(1 << rng.below(36))
    1 => ~rng.below(1 << rng.below(36))
    else => rng.below(1 << 36)
  }
}

pub fn Recipe.make(self) -> (Format, List<u8>) {
  var rng = random.new(@seed), data_bits = List<Bool>()
  layout_text = @layout_text(edit rng)
  format = format_of(random_table(@bits, edit rng), layout_text)
  for _ in 0..20 + rng.below(20) {
    for unused in format.layout.unused {
      data_bits.extend(model.bits_of(random_word(edit rng) & ~Int(unused), 36))
    }
  }

  var bytes = model.packed(@packing, data_bits)
  for _ in 0..3 { bytes[rng.below(bytes.size)] = u8(rng.below(256)) }
  bytes.truncate(bytes.size - rng.below(9))
  (format, bytes)
}

// Some parts are a byte or two long, and some have a whole number of records.
pub fn Recipe.restarts(self, format: Format, file_size: Size) -> List<Size> {
  var rng = random.new(Int(@seed) + 1), restarts = List<Size>(), at: Size = 0
  loop {
    at += match rng.below(4) {
      0 => 1 + rng.below(6)
      1 => @packing.size_of((1 + rng.below(9)) * format.layout.record_words())
      else => 1 + rng.below(file_size)
    }

    if at >= file_size { return restarts }
    restarts.push(at)
  }
}
