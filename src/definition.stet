// What a character table's file and a record layout's file have in common.

// A mistake in either file. `line` is none if it's about the file as a whole.
pub data Mistake { line: Int?, message: Text }

// A line that has at least one word.
pub data Line { number: Int, words: List<Str> }

pub fn Line.mistake(self, message: Str) -> Mistake { Mistake { line: @number, message } }

// A word that starts with # begins a comment, unless it's the second on its line. That's where a
// table has its characters.
pub fn lines(text: Str) -> List<Line> {
  var found = List<Line>()
  for index, line in text.trim_prefix("\u{feff}").lines() {
    var words = List<Str>()
    for word in line.words() {
      if word.starts_with("#") and words.size != 1 { break }
      words.push(word)
    }

    if not words.is_empty() { found.push(Line { number: index + 1, words }) }
  }

  found
}

test "comments, blank lines and a byte-order mark are left out" {
  expect lines("\u{feff}# top\r\n\r\n03 # # a hash\r\n") == [Line { number: 3, words: ["03", "#"] }]
}
