// A file of short records with known values, for tests that spell out rows and reports.
import ./model
import ./packing { Packing }
import ./samples

pub const layout_text = "name text 12\nborn unsigned 18 1850..1990\ngrade unsigned 6\n"

pub const heading = "record\tbyte\tdoubts\tname\tborn\tgrade\n"

pub const names: List<Text> = [
  "ADAMS, JOHN", "LI, WEI", "BROWN, LINDA", "NGUYEN, PAUL", "O'NEIL, MARY", "MILLER, ANA",
  "KOWALSKI, AL", "SMITH, GRACE", "JONES, RUTH", "DAVIS, CARL", "CLARK, EDNA", "LOPEZ, JOSE",
  "YOUNG, IDA", "HALL, FRANK", "KING, HELEN", "SCOTT, ROY", "GREEN, VERA", "BAKER, OTTO",
  "EVANS, MAE", "PARK, SUN", "COLE, NAT", "REED, DONNA", "WARD, LEO", "GRAY, ASA",
]

pub fn year_of(person: Int) -> Int { 1901 + 7 * person % 50 }

// The first people's records, in this layout.
pub fn file(packing: Packing, count: Int) -> List<u8> {
  var bits = List<Bool>()
  for at, name in names[..count] {
    bits.extend(samples.sixbit(name, 12) + model.bits_of(year_of(at), 18))
    bits.extend(model.bits_of((1 + at % 9) << 12, 18))
  }

  model.packed(packing, bits)
}

// The rows of some of that file's records, the first of which has this number and byte.
pub fn rows(packing: Packing, people: [Int], number: Int, byte: Int, is_restart: Bool) -> Text {
  var text = ""
  for at, person in people {
    text.add("{number + at}\t{byte + packing.start_of(3 * at)}\t{Int(is_restart and at == 0)}\t")
    text.add("{names[person]}\t{year_of(person)}\t{1 + person % 9}\n")
  }

  text
}
