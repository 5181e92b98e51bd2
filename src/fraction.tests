import ./written

fn reprinted(text: Str) -> Text {
  if parse(text) is some(number) { "{number}" } else { "refused" }
}

test "every way to write a number is read exactly" {
  expect reprinted(each("7/2", "+14/4", "3.5", "3.50", "35e-1", ".35E+1")) == "7/2"
  expect reprinted(each("-1/10", "-0.1", "-.1", "-1e-1")) == "-1/10"
  expect reprinted(each("0", "-0", "-0.0", "0/9", "0.")) == "0"
  expect reprinted("1e30") == "1{"0".repeat(30)}"
  expect reprinted("5e-324") == "1/2{"0".repeat(323)}"
  expect reprinted("9".repeat(6000)) == "9".repeat(6000)
}

test "anything else is refused" {
  expect reprinted(each("", "-", ".", "x", "1/0", "1/-2", "1/", "1/2/3", "1.5/2")) == "refused"
  expect reprinted(each("--1", "-+1", "1.-2", "1.2.3", "1e", "e1", "1e1000", "1,5")) == "refused"
}

type Bottom = Int where it > 0

test "a printed fraction reads back the same" (top: Int, bottom: Bottom) {
  number = Fraction { top: Integer.from_int(top), bottom: Integer.from_int(bottom) }
  expect parse("{number}") == number.reduced()
  expect number.reduced().compare(number) == 0
}

type Places = Int where 0 <= it <= 25

test "a decimal is read as exactly the fraction that it stands for" (
  digits: Int,
  places: Places,
  exponent: Exponent,
) {
  padded = Integer.from_int(digits).abs().decimal().pad_start(places, '0')
  point = padded.size - places
  sign = if digits < 0 { "-" } else { "" }
  as_fraction = "{digits}{"0".repeat(max(exponent, 0))}/1{"0".repeat(places + max(-exponent, 0))}"
  expect reprinted(as_fraction) != "refused"
  expect reprinted("{sign}{padded[..point]}.{padded[point..]}e{exponent}") == reprinted(as_fraction)
}

test "arithmetic" {
  third = written.number("1/3")
  expect "{whole(1).minus(third)}" == "2/3"
  expect "{whole(-6).times(third)}" == "-2"
  expect [third.compare(whole(0)), third.compare(third), third.compare(whole(1))] == [1, 0, -1]
}

fn fixed(text: Str, places: Size) -> Text { written.number(text).to_fixed(places) }

test "rounding for display" {
  expect [fixed("2/3", 3), fixed("-1/40", 3), fixed("-1/40", 1)] == ["0.667", "-0.025", "0.0"]
  expect [fixed("5/2", 0), fixed("-7/2", 0), fixed("99.96", 1)] == ["2", "-4", "100.0"]
}

test "what's displayed is within half of its last place" (
  top: Int,
  bottom: Bottom,
  places: Places,
) {
  number = Fraction { top: Integer.from_int(top), bottom: Integer.from_int(bottom) }
  shown = written.number(number.to_fixed(places))
  half = written.number("5e-{places + 1}")
  expect shown.minus(number).is_within(half)
}
