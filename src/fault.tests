import ./scene
import ./worlds { moves_of }
import ./written

// The box goes from (0, 1) to (3, 0), where it lands, and on to (6, 0), where a wall stops it.
const corner = "platform -9 0 20 0\nwall 8 -9 8 9\nbox 0 1 2 2\nmove 9 -3"

// Compares a logged position with the path of the scene's move.
fn fault(logged: Str, tolerance: Str = "0", scene_text: Str = corner) -> Text {
  given = scene.parse(scene_text)
  outcome = slide.move(given.level, given.body, moves_of(given)[0])
  "{against_path(given.body, outcome, written.offset(logged), written.number(tolerance))}"
}

test "a box that's anywhere on the path, including its start, stopped short" {
  expect fault(each("0 1", "1 2/3", "3 0", "5 0")) == "stopped short"
  expect fault(each("-0.3 1.3", "1.8 0.8", "4 -0.3"), "0.3") == "stopped short"
  expect fault(each("-0.31 1", "1.8 0.81"), "0.3") == "off course"
}

test "a box is past a segment only if all of the tolerance is strictly behind the contact" {
  expect fault("4 -0.31", "0.3") == "past platform 1"
  expect fault("-5 -0.3", "0.3") == "off course"
  expect fault("6.31 4", "0.3") == "past wall 2"
  expect fault("6.3 4", "0.3") == "off course"
}

test "on a slope, the tolerance's corner is what has to be behind" {
  slope = "wall 0 0 20 10\nbox 2 2 2 2\nmove 5 0"
  expect fault("-8 -4.5", "1", slope) == "off course"
  expect fault("-8 -4.51", "1", slope) == "past wall 1"
}

test "of the segments that one contact lists, the one that the box is behind is named" {
  expect fault("20 5", "0", "platform -9 0 20 0\nwall 8 -9 8 9\nbox 6 0 2 2\nmove 9 -3")
    == "past wall 2"
}

test "the earliest contact is named, and then the lowest segment" {
  expect fault("20 -20", "0", "wall 8 -9 8 9\nplatform -9 0 20 0\nbox 0 1 2 2\nmove 9 -3")
    == "past platform 2"
  expect fault("20 -20", "0", "wall 8 -9 8 9\nplatform -9 0 20 0\nbox 6 0 2 2\nmove 9 -3")
    == "past wall 1"
}
