type Ending = lf | cr | cr_lf | cr_cr_lf | many_crs_lf

table ending_text(ending: Ending) -> Str {
  :lf          => "\n"
  :cr          => "\r"
  :cr_lf       => "\r\n"
  :cr_cr_lf    => "\r\r\n"
  :many_crs_lf => "\r\r\r\r\r\n"
}

data Written { has_words: Bool, has_comment: Bool, ending: Ending }

test "however lines end, each keeps its own words and its number" (
  written: List<Written>,
  has_last_line: Bool,
) {
  var text = "", expected = List<Line>()
  for index, line in written {
    if line.has_words {
      text.add("line {index}")
      expected.push(Line { number: index + 1, words: ["line", "{index}"] })
    }

    if line.has_comment { text.add("# a comment") }

    // An empty line here would make the CR before it a part of its own ending.
    if text.ends_with("\r") and line.ending is not :cr { text.add(" ") }
    text.add(ending_text(line.ending))
  }

  if has_last_line {
    text.add("last")
    expected.push(Line { number: written.size + 1, words: ["last"] })
  }

  expect split(text) == expected
}
