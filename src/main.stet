// slide [SCENE] [--log FILE] [--tolerance DISTANCE] [--decimals N]
//
// Reads the files and chooses the exit code. No other module uses a port.
import cli
import io
import system
import ./fraction
import ./game_log { GameLog }
import ./lines { BadLine }
import ./report { Notation, Verdict }
import ./scene { NoBox, Scene }

// Moves a box through a level, and prints each contact exactly.
data Options {
  scene: cli.File?,  // the level, the box and its moves (standard input if it's left out)
  log: cli.File?,    // a game's positions to check, with a line X Y for each move
  tolerance: Text?,  // how far off the log may be on each axis (0 if it's left out)
  decimals: u8?,     // print numbers rounded to N places, in place of fractions
} where tolerance is none or log is not none, "--tolerance needs --log"

Options is cli.Cli {
  scene as "SCENE",
  log as "--log FILE",
  tolerance as "--tolerance DISTANCE",
  decimals as "--decimals N"
}

type Failure = bad_input(Text) | output_lost(Text)

// Bytes that aren't UTF-8 do no harm in a comment, and anywhere else their line is refused.
fn read_text(file: cli.File?) -> Text {
  bytes = io.reader_or_stdin(file?.path()).read_all() catch e { fail Failure.bad_input("{e}") }
  bytes.utf8_lossy()
}

fn bad_line(file_name: Str, bad: BadLine) -> Failure {
  :bad_input("{file_name}: line {bad.number}: {bad.message}")
}

fn read_scene(file: cli.File?) -> Scene {
  name = if file is some(named) { named.text() } else { "standard input" }
  text = read_text(file)
  scene.parse(text) catch e {
    fail match e {
      BadLine(bad) => bad_line(name, bad)
      NoBox(_) => Failure.bad_input("{name}: there's no line box X Y WIDTH HEIGHT")
    }
  }
}

fn read_log(options: Options) -> GameLog? {
  file = try options.log
  written = options.tolerance else "0"
  tolerance = fraction.parse(written) else fail Failure.bad_input("--tolerance isn't a number")
  if tolerance.top.sign() < 0 { fail Failure.bad_input("--tolerance is below 0") }

  text = read_text(file)
  game_log.parse(text, tolerance) catch bad { fail bad_line(file.text(), bad) }
}

fn run(options: Options) -> Verdict {
  log = read_log(options)
  given = read_scene(options.scene)
  notation: Notation = if options.decimals is some(places) { :decimals(places) } else { :exact }
  var verdict: Verdict = :no_log
  io.with_stdout(print => { verdict = report.play(given, log, notation, print) }) catch e {
    fail Failure.output_lost("the output is incomplete: {e.text()}")
  }

  verdict
}

fn report_error(exit_code: u8, message: Str) -> u8 {
  io.report(exit_code, "slide: {system.unquoted_line(message)}")
}

fn main() -> u8 {
  options = cli.read<Options>("slide") catch e { return cli.report(e) }
  verdict = run(options) catch failure {
    return match failure {
      :bad_input(message) => report_error(2, message)
      :output_lost(message) => report_error(3, message)
    }
  }

  match verdict {
    :no_log | :agrees => 0
    :disagrees_at(_) | :goes_on(_) => 1
  }
}
