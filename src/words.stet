// Reads files that have one statement on each line, a word at a time. A # starts a comment.
import unicode
import ./geometry { Length, Metres, Place }

pub data Mistake { line_number: Int, message: Text }

// The words of one line, and how many of them have been read.
pub type Line { pub readonly number: Int, words: List<Text>, position: Size = 0 }

pub fn decode(contents: [u8]) -> Str {
  if contents.utf8() is some(text) { return text }
  at = contents.find_invalid_utf8() else panic("the bytes aren't UTF-8")
  line_number = contents[..at].split('\n').count()
  fail Mistake { line_number, message: "the line isn't UTF-8 text" }
}

// Returns the lines that have any words.
pub fn read_lines(text: Str) -> List<Line> {
  var lines = List<Line>()
  for index, whole in text.lines() {
    (statement, _) = whole.cut('#')
    line = Line { number: index + 1, words: unicode.words(statement).map(word => Text(word)) }

    // Words get printed, and a stray carriage return could hide a statement in a comment.
    if whole.chars.any(c => c != '\t' and c.is_unsafe_to_print()) {
      fail line.mistake("the line has a control character in it")
    }

    if not line.words.is_empty() { lines.push(line) }
  }

  lines
}

pub fn Line.text(self) -> Text { @words.join(" ") }

pub fn Line.mistake(self, take message: Text) -> Mistake {
  Mistake { line_number: @number, message }
}

// Returns the mistake of having something other than `wanted` as the next word.
pub fn Line.expected(self, wanted: Str) -> Mistake {
  found = if @words.get(@position) is some(word) { "\"{word}\"" } else { "the end of the line" }
  @mistake("expected {wanted}, but found {found}")
}

// Reads the next word by `parse`, which returns none if the word isn't what's `wanted`.
pub fn Line.read<T: Owned>(edit self, wanted: Str, parse: fn(Str) -> T?) -> T {
  word = @words.get(@position) else fail @expected(wanted)
  value = parse(word) else fail @expected(wanted)
  @position += 1
  value
}

// Moves past the next word if it's `keyword`, and returns true if it was.
pub fn Line.accept(edit self, keyword: Str) -> Bool {
  is_next = @words.get(@position) is some(word) and word == keyword
  if is_next { @position += 1 }
  is_next
}

pub fn Line.keyword(edit self, keyword: Str) {
  if not @accept(keyword) { fail @expected("\"{keyword}\"") }
}

// Reads a length or an angle. Decimal.read alone would take a stray e, as in 1e2, for an exponent.
pub fn parse_number<D: Decimal>(word: Str) -> D? {
  if word.bytes.any(byte => byte.is_letter()) { none } else { D.read(word) }
}

pub fn Line.length(edit self, wanted: Str) -> Length {
  metres =
    @read("{wanted} in metres, with at most two decimals", word => parse_number<Metres>(word))
  Length.of(metres) else fail @mistake("{metres} m is out of range, as the limit is 100,000 km")
}

pub fn Line.place(edit self) -> Place {
  Place { x: @length("an easting"), y: @length("a northing"), z: @length("an elevation") }
}

pub fn Line.is_finished(self) -> Bool { @position >= @words.size }

pub fn Line.finish(self) {
  if not @is_finished() { fail @expected("the end of the line") }
}
