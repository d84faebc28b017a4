// roll SCENE
//
// Rolls the shapes that a scene file describes, and prints what happened.
import cli
import io
import system
import ./exhibit { Exhibit }
import ./report
import ./scene
import ./words { Mistake }

// Rolls convex shapes along a slope, and prints their resting places and outcomes.
data Options {
  scene: cli.File,  // the ledge and the shapes, as README.md describes
}

Options is cli.Cli { scene as "SCENE" }

table Trouble | exit_code: u8 {
  bad_scene   | 1
  bad_file    | 2
  lost_output | 3
}

data Failure { trouble: Trouble, message: Text }

fn load(file: cli.File) -> Exhibit {
  text = io.read_text(file.path()) catch e { fail Failure { trouble: :bad_file, message: "{e}" } }
  Exhibit(scene.read(text)) catch Mistake(mistake) {
    place = if mistake.line is some(line) { "{file.text()}:{line}" } else { "{file.text()}" }
    fail Failure { trouble: :bad_scene, message: "{place}: {mistake.message}" }
  }
}

fn run(options: Options) {
  exhibit = load(options.scene)
  io.with_stdout(add => add(report.write(exhibit))) catch e {
    fail Failure { trouble: :lost_output, message: "the report is incomplete: {e}" }
  }
}

fn main() -> u8 {
  options = cli.read<Options>("roll") catch e { return cli.report(e) }
  run(options) catch failure {
    return io.report(failure.trouble.exit_code, "roll: {system.unquoted_line(failure.message)}")
  }

  0
}
