// roll SCENE PICTURE
//
// Rolls the shapes that a scene file describes, saves an animated SVG and prints what happened.
import cli
import io
import system
import ./exhibit { Exhibit }
import ./picture
import ./report
import ./scene
import ./words { Mistake }

// Rolls convex shapes along a slope, prints their resting places and outcomes, and draws it all.
data Options {
  scene: cli.File,    // the ledge and the shapes, as README.md describes
  picture: cli.File,  // where to save the animated SVG
}

Options is cli.Cli { scene as "SCENE", picture as "PICTURE" }

table Trouble | exit_code: u8 {
  bad_scene   | 1
  bad_file    | 2
  lost_output | 3
}

data Failure { trouble: Trouble, message: Text }

// These are printed to and never replaced, even if the shell has sent them to a file.
const standard_streams: List<Text> = [
  "/dev/stdout", "/dev/fd/1", "/proc/self/fd/1",
  "/dev/stderr", "/dev/fd/2", "/proc/self/fd/2",
]

// A run never destroys a file that isn't a picture.
claim never uses files except [files.read, io.save_or_print]

claim before io.save_or_print(out, _) {
  if out is some(path) {
    standard_streams.has(path.display()) or has_nothing_to_lose(path) or is_a_picture(path)
  }
}

spec fn has_nothing_to_lose(path: Path) -> Bool {
  any io.stat(asked) returned found {
    asked == path and if found is some(stat) { stat.kind != :file or stat.size == 0 }
  }
}

spec fn is_a_picture(path: Path) -> Bool {
  any io.File.read_exact(file, at, _) returned some(bytes) {
    file.name == path.display() and at == 0 and bytes.starts_with("<svg")
  }
}

fn load(options: Options) -> Exhibit {
  name = options.scene.text()
  text = io.read_text(options.scene.path()) catch e {
    fail Failure { trouble: :bad_file, message: "{e}" }
  }

  Exhibit(scene.read(text)) catch Mistake(mistake) {
    place = if mistake.line is some(line) { "{name}:{line}" } else { "{name}" }
    fail Failure { trouble: :bad_scene, message: "{place}: {mistake.message}" }
  }
}

fn save(exhibit: Exhibit, options: Options) {
  (name, path) = (options.picture.text(), options.picture.path())
  {
    if io.is_same_file(options.scene.path(), path) {
      fail Failure { trouble: :bad_file, message: "{name}: the picture would overwrite the scene" }
    }

    // Drawing can be slow, so it comes first, and the file has little time to change after this.
    svg = picture.draw(exhibit)
    if objection_to_replacing(path) is some(objection) {
      fail Failure { trouble: :bad_file, message: "{name}: won't overwrite {objection}" }
    }

    io.save_or_print(path, add => add(svg))
  } catch io.Error(e) {
    fail Failure { trouble: :lost_output, message: "{e}" }
  }
}

// Only an ordinary file is read, since reading a pipe or a terminal would wait for input.
fn objection_to_replacing(path: Path) -> Str? {
  if standard_streams.has(path.display()) { return none }
  found = try io.stat(path)
  if found.kind != :file or found.size == 0 { return none }
  opening = io.open(path).read_exact(0, "<svg".size) catch _ { return "a file that can't be read" }
  if opening is some(bytes) and bytes.starts_with("<svg") { return none }
  "a file that isn't a picture"
}

fn run(options: Options) {
  exhibit = load(options)
  save(exhibit, options)
  io.with_stdout(add => add(report.write(exhibit))) catch e {
    fail Failure { trouble: :lost_output, message: "the report is incomplete: {e}" }
  }
}

fn main() -> u8 {
  options = cli.read<Options>("roll") catch e { return cli.report(e) }
  run(options) catch failure {
    return io.report(failure.trouble.exit_code, "roll: {system.unquoted_line(failure.message)}")
  }

  0
}
