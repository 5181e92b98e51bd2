import ./worlds { moves_of }

fn problem_in(text: Str) -> Text {
  _ = parse(text) catch BadLine(bad) { return "{bad.number}: {bad.message}" }
  "none"
}

test "comments, blank lines, tabs, CR LF and a byte-order mark are skipped" {
  scene = parse("\u{feff}# A test\r\n\r\n box\t1 2.5 3 4 # the hero\r\nmove 1/3 -2")
  expect "{scene.body.position()} {moves_of(scene)}" == "(1, 5/2) [(1/3, -2)]"
}

test "a mistake is reported with its line" {
  expect problem_in("\njump 1 2") == "2: expected wall, platform, box, move or resize"
  expect problem_in("box 0 0 1") == "1: expected box X Y WIDTH HEIGHT"
  expect problem_in("box 0 0 1 1\nbox 0 0 1 1") == "2: there's already a box"
  expect problem_in(each("box 0 0 0 1", "box 0 0 1 -1/2"))
    == "1: the box's width and height have to be above 0"
  expect problem_in(each("move 1", "move 1 2 3")) == "1: expected move DX DY"
  expect problem_in("move 1 up") == "1: 'up' isn't a number such as 7, -7/2, 3.5 or 35e-1"
  expect problem_in("move 1 -1.#IND") == "1: '-1.#IND' isn't a number such as 7, -7/2, 3.5 or 35e-1"
  expect parse(each("", "move 1 1")) fails NoBox {}
}

test "a resize has two numbers, which are read as a box's are" {
  expect problem_in("box 0 0 1 1\nresize 3/2 25e-1") == "none"
  expect problem_in(each("resize", "resize 2", "resize 2 2 2")) == "1: expected resize WIDTH HEIGHT"
  expect problem_in(each("resize 0 1", "resize 1 0", "resize -1 -1/2"))
    == "1: the box's width and height have to be above 0"
  expect problem_in("resize 1 nan") == "1: 'nan' isn't a number such as 7, -7/2, 3.5 or 35e-1"
}

test "a segment joins two different whole points" {
  expect problem_in("wall 0 0 1") == "1: expected wall X1 Y1 X2 Y2"
  expect problem_in("platform 0 0 1") == "1: expected platform X1 Y1 X2 Y2"
  expect problem_in("wall 3 4 3 4") == "1: a segment's two ends have to differ"
  word = each("0.5", "9223372036854775808")
  expect problem_in("wall 0 0 1 {word}") == "1: '{word}' isn't a whole number that fits in 64 bits"
}

test "the box may start against a wall, but not across one" {
  wall = each("wall -1 1 9 1", "wall 1 1 2 2", "wall 0 0 4 4", "wall 3 5 5 2")
  expect problem_in("box 0 0 4 4\n{wall}") == "2: the box starts with this wall inside it"
  expect problem_in("box 0 0 4 4\nwall -1 0 9 0\nwall 3 5 5 3\nwall 4 2 9 3") == "none"
}
