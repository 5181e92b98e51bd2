// slide [SCENE]
//
// Reads the files and chooses the exit code. No other module uses a port.
import cli
import io
import system
import ./lines { BadLine }
import ./report
import ./scene { NoBox }

// Moves a box through a level, and prints each contact exactly.
data Options {
  scene: cli.File?,  // the level, the box and its moves (standard input if it's left out)
}

Options is cli.Cli { scene as "SCENE" }

type Failure = bad_input(Text) | output_lost(Text)

// Bytes that aren't UTF-8 do no harm in a comment, and anywhere else their line is refused.
fn read_text(file: cli.File?) -> Text {
  bytes = io.reader_or_stdin(file?.path()).read_all() catch e { fail Failure.bad_input("{e}") }
  bytes.utf8_lossy()
}

fn read_scene(file: cli.File?) -> scene.Scene {
  name = if file is some(named) { named.text() } else { "standard input" }
  text = read_text(file)
  scene.parse(text) catch e {
    fail Failure.bad_input(match e {
      BadLine(bad) => "{name}: line {bad.number}: {bad.message}"
      NoBox(_) => "{name}: there's no line box X Y WIDTH HEIGHT"
    })
  }
}

fn run(options: Options) {
  given = read_scene(options.scene)
  io.with_stdout(print => report.play(given, print)) catch e {
    fail Failure.output_lost("the output is incomplete: {e.text()}")
  }
}

fn report_error(exit_code: u8, message: Str) -> u8 {
  io.report(exit_code, "slide: {system.unquoted_line(message)}")
}

fn main() -> u8 {
  options = cli.read<Options>("slide") catch e { return cli.report(e) }
  run(options) catch failure {
    return match failure {
      :bad_input(message) => report_error(2, message)
      :output_lost(message) => report_error(3, message)
    }
  }

  0
}
