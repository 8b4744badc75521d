// Decides which of a stretch's doubts --brief lists.
import ./record { has_to_be_shown, is_always_listed }
import ./stop { bad_input }

const max_limit = 1_000_000

// How many of each stretch's first doubts are listed.
pub type Limit = Int where 0 <= it <= max_limit

// Reads the number that follows --brief.
pub fn parse(digits: Str) -> Limit {
  if digits.parse_digits(10) is some(number) and number <= max_limit { return number }
  fail bad_input("--brief needs a decimal number from 0 to {max_limit}")
}

// The lines that are listed, of the first `count`.
spec fn listed(lines: [List<u8>], room: Int, count: Int) -> [List<u8>] {
  require 0 <= count <= lines.size
  decreases count

  // However little room there is, no line that has to be shown is lost.
  claim every at in 0..count {
    if has_to_be_shown(lines[at]) { result.has(lines[at]) }
  }

  // It starts as the full report does, and goes on with nothing but such lines.
  spec first = max(min(room, count), 0)
  claim first <= result.size <= count and result[..first] == lines[..first]
  claim every at in first..result.size { has_to_be_shown(result[at]) }

  if count == 0 { return [] }
  (earlier, line) = (listed(lines, room, count - 1), lines[count - 1])
  if count <= room or has_to_be_shown(line) { earlier + [line] } else { earlier }
}

// `findings` has a line for each doubt. Adds the first `room` of them to `out`, and any others that
// are always listed. Returns how many it left out.
pub fn shorten(findings: [u8], room: Int, edit out: List<u8>) -> Int {
  require findings.last() == '\n'

  // Each doubt is either listed, word for word, or counted.
  spec lines = findings[..findings.size - 1].parts('\n')
  spec kept = listed(lines, room, lines.size)
  claim out == old out + kept.flat_map(line => line + ['\n'])
  claim kept.size + result == lines.size

  var seen = 0, unlisted = 0
  for line in findings[..findings.size - 1].split('\n') {
    spec done = listed(lines, room, seen)

    invariant 0 <= seen <= lines.size and _rest.remaining() == lines[seen..]
    invariant out == old out + done.flat_map(each => each + ['\n'])
    invariant done.size + unlisted == seen

    if seen < room or is_always_listed(line) {
      out.extend(line)
      out.push('\n')
    } else {
      unlisted += 1
    }

    seen += 1
  }

  unlisted
}
