// Files like the ones that an office would have, written a bit at a time by the model.
import random { Rng }
import ./block { Format }
import ./charset
import ./layout
import ./model

pub const sixbit_table: Str = embed "../examples/sixbit.table"
pub const ascii_table: Str = embed "../examples/ascii.table"
pub const staff_layout: Str = embed "../examples/staff.layout"

pub fn format_of(table_text: Str, layout_text: Str) -> Format {
  parsed = charset.parse(table_text)
  Format { layout: layout.parse(layout_text, parsed.bits), charset: parsed }
}

pub fn sixbit(text: Str, length: Int) -> List<Bool> {
  text.pad_end(length).bytes.flat_map(byte => model.bits_of(Int(byte) - 32, 6))
}

pub fn staff_record(name: Str, office: Str, born: Int, grade: Int, balance: Int) -> List<Bool> {
  sixbit(name, 18)
    + sixbit(office, 12)
    + model.bits_of(born, 18)
    + model.bits_of(grade << 12, 18)
    + model.bits_of(balance, 36)
    + model.bits_of(0o644 << 27, 36)
}

const names: List<Text> = ["ADAMS, JOHN Q.", "O'NEIL MARY", "LI", "WASHINGTON GEORGE", "DOE JANE"]

pub table Sample | table_text: Str | layout_text: Str {
  staff          | sixbit_table    | staff_layout
  only_text      | sixbit_table    | "line text 30"
  only_numbers   | sixbit_table    | "count unsigned 36"
  seven_bit      | ascii_table     | "line text 20"
}

pub fn Sample.format(self) -> Format { format_of(@table_text, @layout_text) }

pub fn Sample.record(self, edit rng: Rng) -> List<Bool> {
  name = names[rng.below(names.size)]
  match self {
    :staff => {
      office = "ROOM {rng.below(999)}"
      staff_record(name, office, 1900 + rng.below(60), rng.below(16), rng.below(99_999) - 9999)
    }
    :only_text => sixbit("{name} {rng.below(100_000_000)}", 30)
    :only_numbers => model.bits_of(rng.below(1 << rng.below(24)), 36)
    :seven_bit => name.lower_ascii()
      .pad_end(20).bytes
      .chunks(5)
      .list()
      .flat_map(five => { five.flat_map(byte => model.bits_of(Int(byte), 7)) + [false] })
  }
}
