// Writes the cells of ordinary records a word at a time. Any record that's doubtful, or has a
// character that isn't plain ASCII, is left to `Record.read`.
import ./block { Block, Format }
import ./characters { Lookup }
import ./charset { Charset, is_symbol }
import ./record { needs_escape, write_value }
import ./words { stray_flag }

// Stands for a character that can't be written as one ASCII byte.
const special: u8 = 0x80

const each_byte: u64 = 0x0101_0101_0101_0101

// The characters that one text field has in one word. `mask` covers a byte for each.
data Run { length: Int, mask: u64 }

// What's worked out once for a file.
pub type Plan { glyphs: Lookup, weights: Lookup, runs: List<Run> }

pub fn Plan.new(format: Format) -> Plan {
  runs = format.layout.runs.map(span => {
    length = span.width / format.charset.bits
    Run { length, mask: (u64(1) << (8 * length)) - 1 }
  })

  Plan { glyphs: glyphs_of(format.charset), weights: weights_of(format.charset), runs }
}

fn glyphs_of(charset: Charset) -> Lookup {
  var glyphs = [special; 512]
  for code, entry in charset.chars {
    if entry is some(char) and char.utf8_size() == 1 and not needs_escape(char) {
      glyphs[code] = u8(Int(char))
    }
  }

  glyphs
}

// A text's weights add up to more than its length just if symbols are over a third of what isn't
// spaces.
fn weights_of(charset: Charset) -> Lookup {
  var weights = [u8(0); 512]
  for code, entry in charset.chars {
    char = entry else continue
    weights[code] = if is_symbol(char) { 3 } else if char.is_space() { 1 } else { 0 }
  }

  weights
}

// A block whose characters have all been looked up.
pub type Writer {
  plan: read Plan,
  format: read Format,
  block: read Block,
  text: List<u64>,
  weights: List<u64>,
}

pub fn Writer.new(plan: Plan, format: Format, block: Block) -> Writer {
  Writer {
    plan,
    format,
    block,
    text: block.translate(format, plan.glyphs),
    weights: block.translate(format, plan.weights),
  }
}

inline fn Writer.has_many_symbols(self, offset: Int) -> Bool {
  weights = @weights[offset * @plan.runs.size..]
  var excess = 0
  for at, run in @plan.runs {
    // The product's top byte is the sum of all eight.
    excess += Int(((weights[at] & run.mask) *% each_byte) >> 56) - run.length
  }

  excess > 0
}

// Appends a whole record's cells. If it returns false, the caller has to drop what was appended.
pub inline fn Writer.write_cells(self, offset: Int, edit out: List<u8>) -> Bool {
  unused = @format.layout.unused
  words = @block.record(offset)
  var stray: u64 = 0
  for at, mask in unused { stray |= words[at] & (mask | stray_flag) }
  if stray != 0 or @has_many_symbols(offset) { return false }

  text = @text[offset * @plan.runs.size..]
  for field in @format.layout.fields {
    out.push('\t')
    match field.content {
      :text(first, end) => {
        if not write_text(@plan.runs[first..end], text[first..end], edit out) { return false }
      }
      :number(number) => {
        value = number.value_in(words)
        if not number.allows(value) { return false }
        write_value(edit out, number, value)
      }
    }
  }

  true
}

inline fn write_text(runs: [Run], text: [u64], edit out: List<u8>) -> Bool {
  var seen: u64 = 0, trimmed_size = out.size
  for at, run in runs {
    start = out.size
    out.put_le64(text[at])
    out.truncate(start + run.length)

    seen |= text[at] & run.mask
    not_spaces = (text[at] ^ (each_byte * ' ')) & run.mask
    trimmed_size = if not_spaces == 0 {
      trimmed_size
    } else {
      start + (not_spaces.bit_width() + 7) / 8
    }
  }

  out.truncate(trimmed_size)
  (seen & (each_byte * special)) == 0
}
