import ./lines { BadLine }
import ./written { number }

// Compares a log of one line with the position (1/3, -2).
fn verdict(line: Str, tolerance: Str = "0") -> Text {
  parse(line, number(tolerance)).disagreement(0, Offset(number("1/3"), number("-2"))) else "agrees"
}

test "with no tolerance, only the exact position agrees" {
  expect verdict(each("1/3 -2", "2/6 -2.0 # landed")) == "agrees"
  expect verdict("1/3 -1.5") == "its line 1 has (1/3, -1.5), which is off by about (0, 0.5)"
  expect verdict("0.333333333333333333333333 -2") != "agrees"
}

test "the tolerance applies to each axis, both ways, and includes its limit" {
  expect verdict(each("5/6 -1.5", "-1/6 -2.5"), "0.5") == "agrees"
  expect verdict(each("0.8334 -2", "-0.1667 -2", "1/3 -1.4999", "1/3 -2.5001"), "0.5") != "agrees"
}

test "a position that isn't finite disagrees" {
  word = each("nan", "-nan", "NaN", "inf", "+Inf", "-Infinity")
  expect verdict("1/3 {word}", "1e999") == "its line 1 has (1/3, {word})"
}

test "so does one that a Windows game printed" {
  word = each("-nan(ind)", "1.#INF00", "-1.#IND", "∞")
  log = parse("1 {word} # x y", number("0"))
  expect log.disagreement(0, Offset(number("1"), number("1"))) == "its line 1 has (1, {word})"
}

type Sign = unsigned | plus | minus

table sign_text(sign: Sign) -> Str {
  :unsigned => ""
  :plus     => "+"
  :minus    => "-"
}

// C lets any letters, digits and underscores follow a NaN in brackets. Visual C++ before 2015
// padded or rounded its words to the precision, as if they were digits.
fn spellings(payload: u64, padding: u8) -> List<Text> {
  standard: List<Text> = ["inf", "infinity", "nan", "nan()", "nan(snan)", "nan(0x{payload.hex(1)})"]
  older = ["INF", "IND", "QNAN", "SNAN"].map(name => "1.#{name}{"0".repeat(padding)}")
  others: List<Text> = ["1.#J", "1.#IO", "1.#R", "1.#QO", "NaN", "Infinity", "∞"]
  standard + standard.map(word => word.upper_ascii()) + older + others
}

test "however it's spelled, only the position that isn't finite disagrees" (
  sign: Sign,
  payload: u64,
  padding: u8,
  is_x: Bool,
) {
  one = "{sign_text(sign)}1."
  position = Offset(number(one), number(one))
  for spelling in spellings(payload, padding) {
    word = "{sign_text(sign)}{spelling}"
    (x, y) = if is_x { (word, one) } else { (one, word) }
    for comment in ["", " # INF", "# INF", "#landed"] {
      log = parse("{one} {one}{comment}\n{x} {y}{comment}\n", number("1e9"))
      expect log.disagreement(0, position) is none
      expect log.disagreement(1, position) == "its line 2 has ({x}, {y})"
    }
  }
}

test "an error that no float can hold is given in full" {
  expect approximately(number("1e400")) == "1{"0".repeat(400)}"
  expect approximately(number("1e-400")) == "1/1{"0".repeat(400)}"
}

test "a line that isn't a position is refused" {
  expect verdict(each("\n1", "\n1 2 3", "\nnan x")) fails BadLine { number: 2, .. }
  expect verdict(
    each("1 nan(", "1 nano", "1 --inf", "1 2.5∞", "1 21.#INF", "1 1.#Landed")
  ) fails BadLine { number: 1, .. }
}
