// A line of a scene file, and the values that its words stand for.
import vectors { vec2 }
import ./geometry { Point }

// Numbers are read to six decimal places, which for a length is the grid of nanometers.
const places = 6
const max_number = 1_000_000.0

// `line` is none for a mistake in the file as a whole.
pub data Mistake { line: Int?, message: Text }

pub data Line { number: Int, keyword: Text, values: List<Text> }

// Leaves out blank lines and comments. A # in the middle of a line has to stand alone to begin a
// comment, so that a shape can be called "Egg #2".
pub fn read_lines(text: Str) -> List<Line> {
  var lines = List<Line>()
  for index, raw in text.trim_prefix("\u{feff}").lines() {
    words: List<Text> = raw.words().map(word => "{word}")
    [keyword, ..] = words else continue
    if keyword.starts_with("#") { continue }
    end = words.find("#") else words.size
    lines.push(Line { number: index + 1, keyword, values: words[1..end] })
  }

  lines
}

pub fn Line.mistake(self, take message: Text) -> Mistake { Mistake { line: @number, message } }

// `form` shows what should follow the keyword.
pub fn Line.expected(self, form: Str) -> Mistake { @mistake("expected `{@keyword} {form}`") }

pub fn Line.only_value(self, form: Str) -> Text {
  [value] = @values else fail @expected(form)
  value
}

pub fn Line.some_values(self, form: Str) -> List<Text> {
  if @values.is_empty() { fail @expected(form) }
  @values
}

pub fn Line.to_number(self, word: Str) -> F64 {
  number = word.to_float() else fail @mistake("`{word}` isn't a number")
  if number.abs() > max_number { fail @mistake("`{word}` is outside -1000000 to 1000000") }
  number.round_to(places)
}

pub fn Line.to_positive(self, word: Str) -> F64 {
  number = @to_number(word)
  if number <= 0.0 { fail @mistake("`{word}` has to be at least 0.000001") }
  number
}

pub fn Line.to_nonnegative(self, word: Str) -> F64 {
  number = @to_number(word)
  if number < 0.0 { fail @mistake("`{word}` can't be negative") }
  number
}

pub fn Line.to_point(self, word: Str) -> Point {
  (x, rest) = word.cut(',')
  y = rest else ""
  if x.is_empty() or y.is_empty() { fail @mistake("`{word}` isn't a point, such as 10,-2.5") }
  Point.nearest(vec2(@to_number(x), @to_number(y)))
}

pub fn Line.to_points(self) -> List<Point> { @some_values("X,Y ...").map(word => @to_point(word)) }

// Refuses a keyword that has been used already, apart from those that add to a list.
pub fn refuse_repeats(lines: [Line], repeatable: [Str]) {
  var seen = Set<Text>()
  for line in lines {
    if seen.has(line.keyword) { fail line.mistake("`{line.keyword}` is given twice") }
    if not repeatable.has(line.keyword) { _ = seen.add(line.keyword) }
  }
}
