// slide [SCENE] [--log FILE] [--audit] [--tolerance DISTANCE] [--decimals N]
//
// Reads the files and chooses the exit code. No other module uses a port.
import cli
import io
import system
import tasks
import ./fraction
import ./game_log { GameLog, Tolerance }
import ./lines { BadLine }
import ./report { Notation }
import ./scene { NoBox, Scene }

// Moves a box through a level, and prints each contact exactly.
data Options {
  scene: cli.File?,  // the level, the box and its moves (standard input if it's left out)
  log: cli.File?,    // a game's positions to check, with a line X Y for each move
  audit: Bool,       // replay each move from where the game was, and list only the bad ones
  tolerance: Text?,  // how far off the log may be on each axis (0 if it's left out)
  decimals: u8?,     // print numbers rounded to N places, in place of fractions
}
  where tolerance is none or log is not none, "--tolerance needs --log",
    not audit or log is not none, "--audit needs --log"

Options is cli.Cli {
  scene as "SCENE",
  log as "--log FILE",
  audit as "--audit",
  tolerance as "--tolerance DISTANCE",
  decimals as "--decimals N"
}

type Failure = bad_input(Text) | output_lost(Text)

// Bytes that aren't UTF-8 do no harm in a comment, and anywhere else their line is refused.
fn read_text(file: cli.File?) -> Text {
  bytes = io.reader_or_stdin(file?.path()).read_all() catch e { fail Failure.bad_input("{e}") }
  bytes.utf8_lossy()
}

fn bad_line(file_name: Str, bad: BadLine) -> Failure {
  :bad_input("{file_name}: line {bad.number}: {bad.message}")
}

fn parse_scene(file: cli.File?, text: Str) -> Scene {
  name = if file is some(named) { named.text() } else { "standard input" }
  scene.parse(text) catch e {
    fail match e {
      BadLine(bad) => bad_line(name, bad)
      NoBox(_) => Failure.bad_input("{name}: there's no line box X Y WIDTH HEIGHT")
    }
  }
}

fn parse_tolerance(written: Str) -> Tolerance {
  number = fraction.parse(written) else fail Failure.bad_input("--tolerance isn't a number")
  Tolerance.of(number) else fail Failure.bad_input("--tolerance is below 0")
}

fn read_log(file: cli.File, tolerance: Tolerance) -> GameLog {
  text = read_text(file)
  game_log.parse(text, tolerance) catch bad { fail bad_line(file.text(), bad) }
}

// Returns the scene's text, and the log as it is once all of that has arrived. Until then, a game
// that's piped in may still be writing it.
fn read_inputs(options: Options) -> (Text, GameLog?) {
  file = options.log else return (read_text(options.scene), none)
  tolerance = parse_tolerance(options.tolerance else "0")

  // A named pipe holds no earlier run's log, and the game may be waiting for it to be read. If
  // the log can't be looked at, reading it says why.
  is_pipe = (io.stat(file.path())?.kind is some(:pipe)) catch _ { false }
  if is_pipe {
    (text, log) = tasks.all(() => read_text(options.scene), () => read_log(file, tolerance))
    return (text, log)
  }

  text = read_text(options.scene) catch failure {
    _ = read_log(file, tolerance)  // If both files are at fault, the log is named.
    fail failure
  }

  (text, read_log(file, tolerance))
}

// Returns true if the log is at fault.
fn run(options: Options) -> Bool {
  (text, log) = read_inputs(options)
  given = parse_scene(options.scene, text)
  notation: Notation = if options.decimals is some(places) { :decimals(places) } else { :exact }
  var is_flagged = false
  io.with_stdout(print => {
    is_flagged = if options.audit and log is some(audited) {
      tally = report.print_audit(given, audited, notation, print)
      tally.bad > 0 or tally.extra_line is not none
    } else {
      report.play(given, log, notation, print) is :disagrees_at(_) | :goes_on(_)
    }
  }) catch e {
    fail Failure.output_lost("the output is incomplete: {e.text()}")
  }

  is_flagged
}

fn report_error(exit_code: u8, message: Str) -> u8 {
  io.report(exit_code, "slide: {system.unquoted_line(message)}")
}

fn main() -> u8 {
  options = cli.read<Options>("slide") catch e { return cli.report(e) }
  is_flagged = run(options) catch failure {
    return match failure {
      :bad_input(message) => report_error(2, message)
      :output_lost(message) => report_error(3, message)
    }
  }

  if is_flagged { 1 } else { 0 }
}
