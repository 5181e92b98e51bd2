// What the input files have in common: lines of words, with comments that start at a #.
import ./fraction { Fraction }

pub data BadLine { number: Int, message: Text }

pub data Line { number: Int, words: List<Text> }

// Returns the lines that have any words.
pub fn split(text: Str) -> List<Line> {
  var lines = List<Line>()
  for index, line in cut_at_line_ends(text.trim_prefix("\u{feff}")) {
    words: List<Text> = without_comment(line).words().map(word => copy word)
    if not words.is_empty() { lines.push(Line { number: index + 1, words }) }
  }

  lines
}

// A line ends at an LF, along with any CRs just before it, or else at a CR.
fn cut_at_line_ends(text: Str) -> List<Str> {
  text.lines().flat_map(line => line.trim_end_chars("\r").split('\r').list())
}

// The # in a word such as 1.#INF starts no comment, or that would be read as the number 1.
fn without_comment(line: Str) -> Str {
  for at, byte in line.bytes {
    if byte != '#' { continue }
    before = line[..at]
    is_in_number = before.ends_with("1.") and line.get(at + 1) is some('A'..='Z')
    if not is_in_number { return before }
  }

  line
}

pub fn Line.problem(self, message: Str) -> BadLine { BadLine { number: @number, message } }

pub fn Line.fraction(self, word: Str) -> Fraction {
  fraction.parse(word) else fail @problem("'{word}' isn't a number such as 7, -7/2, 3.5 or 35e-1")
}
