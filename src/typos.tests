// Mistypes lines, for the tests of both readers.

// Returns each way to slip one letter in beside a digit, or to type one in its place.
pub fn with_a_letter_in_a_number(line: Str) -> List<Text> {
  var mistyped = List<Text>()
  for at, byte in line.bytes {
    if not byte.is_digit() { continue }
    for letter in "abcdefghijklmnopqrstuvwxyzABCDEFGHIJKLMNOPQRSTUVWXYZ".chars {
      for (start, end) in [(at, at), (at, at + 1), (at + 1, at + 1)] {
        mistyped.push("{line[..start]}{letter}{line[end..]}")
      }
    }
  }

  mistyped
}

// Returns each way to leave out one word, or to put a stray number before one.
pub fn with_a_word_missing_or_added(line: Str) -> List<Text> {
  words = line.words().list()
  var mistyped = List<Text>()
  for position in 0..words.size {
    var fewer = copy words, more = copy words
    _ = fewer.remove(position)
    more.insert(position, "7")
    mistyped += [fewer.join(" "), more.join(" ")]
  }

  mistyped
}
