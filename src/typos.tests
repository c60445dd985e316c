// Mistypes lines, for the tests of both readers.

// Returns each way to slip one letter in beside a digit, or to type one in its place.
pub fn with_a_letter_in_a_number(line: Str) -> List<Text> {
  var mistyped = List<Text>()
  for at, byte in line.bytes {
    if not byte.is_digit() { continue }
    for letter in "abcdefghijklmnopqrstuvwxyzABCDEFGHIJKLMNOPQRSTUVWXYZ".chars {
      for (start, end) in [(at, at), (at, at + 1), (at + 1, at + 1)] {
        mistyped.push("{line[..start]}{letter}{line[end..]}")
      }
    }
  }

  mistyped
}
