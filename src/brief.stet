// Decides which of a stretch's doubts --brief lists.
import ./record { is_always_listed }
import ./stop { bad_input }

const max_limit = 1_000_000

// How many of each stretch's first doubts are listed.
pub type Limit = Int where 0 <= it <= max_limit

// Reads the number that follows --brief.
pub fn parse(digits: Str) -> Limit {
  if digits.parse_digits(10) is some(number) and number <= max_limit { return number }
  fail bad_input("--brief needs a decimal number from 0 to {max_limit}")
}

// `findings` has a line for each doubt. Adds the first `room` of them to `out`, and any others that
// are always listed. Returns how many it left out.
pub fn shorten(findings: [u8], room: Int, edit out: List<u8>) -> Int {
  require findings.last() == '\n'

  var seen = 0, unlisted = 0
  for line in findings[..findings.size - 1].split('\n') {
    if seen < room or is_always_listed(line) {
      out.extend(line)
      out.push('\n')
    } else {
      unlisted += 1
    }

    seen += 1
  }

  unlisted
}
