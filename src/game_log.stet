// A game's own record of where the box was after each move, and how it compares with ours.
import ./fraction { Fraction }
import ./geometry { Offset }
import ./lines { Line }

// `position` is none if the game printed NaN or an infinity. That's the game's mistake and not the
// file's, so it mustn't stop the moves before it from being checked.
data Entry { line: Int, as_written: Text, position: Offset? }

// How far off a logged position may be, on each axis.
pub type Tolerance = Fraction where it.top.sign() >= 0

pub type GameLog { entries: List<Entry>, pub readonly tolerance: Tolerance }

pub fn parse(text: Str, tolerance: Tolerance) -> GameLog {
  GameLog { entries: lines.split(text).map(line => parse_entry(line)), tolerance }
}

fn parse_entry(line: Line) -> Entry {
  [x_word, y_word] = line.words else fail line.problem("expected X Y")
  position: Offset? = match (parse_coordinate(line, x_word), parse_coordinate(line, y_word)) {
    (some(x), some(y)) => Offset(x, y)
    else => none
  }

  Entry { line: line.number, as_written: "({x_word}, {y_word})", position }
}

fn parse_coordinate(line: Line, word: Str) -> Fraction? {
  if is_nan_or_infinity(word) { none } else { line.fraction(word) }
}

fn is_nan_or_infinity(word: Str) -> Bool {
  unsigned = word.strip_prefix("-") else word.trim_prefix("+")

  // Older Visual C++ prints 1.#INF or 1.#QNAN, and rounds those letters too, as in 1.#J.
  if unsigned.strip_prefix("1.#") is some(name) { return name == name.upper_ascii() }

  lower = unsigned.lower_ascii()
  lower is "nan" | "inf" | "infinity" | "∞" or (lower.starts_with("nan(") and lower.ends_with(")"))
}

pub spec fn GameLog.size(self) -> Int { @entries.size }

// Returns the position after the move at `index`, unless it's missing or isn't finite.
pub fn GameLog.position(self, index: Size) -> Offset? { @entries.get(index)?.position }

// Says that the log has a position at `index`, which is within the tolerance on both axes.
pub spec fn GameLog.agrees(self, index: Int, position: Offset) -> Bool {
  opaque
  @entries.get(index) is some(entry)
    and entry.position is some(logged)
    and logged.x_ratio().minus(position.x_ratio()).is_within(@tolerance.ratio())
    and logged.y_ratio().minus(position.y_ratio()).is_within(@tolerance.ratio())
}

// Says that the log has just that position at `index`.
pub spec fn GameLog.is_exact(self, index: Int, position: Offset) -> Bool {
  @entries.get(index) is some(entry)
    and entry.position is some(logged)
    and logged.motion().is_same(position.motion())
}

pub fn GameLog.has_exactly(self, index: Size, position: Offset) -> Bool {
  claim result == @is_exact(index, position)

  @position(index) is some(logged) and logged.minus(position).is_zero()
}

// Says how the log differs from the true `position` after the move at `index`, if it does.
pub fn GameLog.disagreement(self, index: Size, position: Offset) -> Text? {
  claim (result is none) == @agrees(index, position)
  claim if @is_exact(index, position) { result is none }
  claim if @tolerance.top.is_zero() and result is none { @is_exact(index, position) }

  entry = @entries.get(index) else return "it has no position for this move"
  found = "its line {entry.line} has {entry.as_written}"
  logged = entry.position else return found
  x_error = logged.x().minus(position.x())
  y_error = logged.y().minus(position.y())
  if x_error.is_within(@tolerance) and y_error.is_within(@tolerance) { return none }

  "{found}, which is off by about ({approximately(x_error)}, {approximately(y_error)})"
}

// Returns the line of the first position that has no move, if there is one.
pub fn GameLog.extra_line(self, move_count: Size) -> Int? {
  claim (result is none) == (@size() <= move_count)

  @entries.get(move_count)?.line
}

// An exact error can be thousands of digits long. One that no float can hold is given in full.
fn approximately(error: Fraction) -> Text {
  if error.top.divide_to_float(error.bottom) is some(float)
      and (float != 0.0 or error.top.is_zero()) {
    "{float}"
  } else {
    "{error}"
  }
}
