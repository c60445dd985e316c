// Reads printed tables, for tests that care what's in the cells and not how they line up.

// Returns each line with single spaces between its words.
pub fn unpadded_lines(text: Str) -> List<Text> {
  text.lines().map(line => line.words().list().join(" "))
}
