// These tests run the real main on a simulated machine.
import file_details
import server/scenarios {
  CommandResult, check_all_or_nothing, read_file, read_file_bytes, run_command, write_file,
}
import ./scenes { square }

const dented = "shape Flag\noutline 0,0 4,0 4,4 2,1 0,4\n"
const too_bouncy = "stop right 1.5\n\nshape Wheel\n  wheel 70\n"

const not_a_picture = "won't overwrite a file that isn't a picture"

const too_close =
  "ledge 200\nstart 25\nstop left\n\nshape Domino\n  outline 0,0 20,0 20,100 0,100\n  tilt -20\n"

const overlapping =
  "shape Plate\n  outline 0,0 80,0 80,50 0,50\n  hole 20 at 20,15\n  hole 30.01 at 40,30\n"

// Uses every keyword, so that a thorough run has them all to damage.
const everything = """
  # A comment.
  title All sorts
  slope 4
  ledge 600
  start 140
  stop left
  stop right 0.3
  drag 0.8
  time .1
  slow 2
  shape Wedge
    outline 0,0 80,0 80,10
    outline 0,40
    mass 40
    weight 120 at 20,10
    hole 12 at 20,10
    hole 6 at 40,8
    tilt 10 -60
    trace 0,40
  shape Wheel
    wheel 70 8
  shape Egg
    egg 60 80 9
  shape Toy
    toy 60 96 7
  """

fn with_tool(steps: fn()) {
  files = [
    ("square", square),
    ("dented", dented),
    ("empty", ""),
    ("all", everything),
    ("bouncy", too_bouncy),
    ("close", too_close),
    ("overlapping", overlapping),
    ("astray", "shape Wheel\n  wheel 70\n  hole 10 at 60,0\n"),
    ("undrilled", "shape Wheel\n  wheel 70\n  hole 0 at 10,0\n"),
  ]
  scenarios.run(main, autostart: false, files: files.map(x => (x.0, x.1.bytes)), steps)
}

fn refusal(exit_code: Int, message: Str) -> CommandResult {
  CommandResult { exit_code, stderr: "roll: {message}\n" }
}

test "prints the report, and saves the picture" with scenarios {
  with_tool(() => {
    result = run_command("square out.svg")
    expect result.exit_code == 0 and result.stderr == ""
    expect result.stdout.ends_with("From a tilt of 0°: stays at rest on edge 1.\n")
    expect read_file("out.svg") is some(svg)
      and svg.starts_with("<svg ")
      and svg.ends_with("</svg>\n")
  })
}

test "takes a scene that uses every keyword" with scenarios {
  with_tool(() => {
    result = run_command("all out.svg")
    expect result.exit_code == 0 and result.stderr == ""
    expect result.stdout.starts_with("All sorts\n") and result.stdout.count("From a tilt") == 5
  })
}

test "each kind of trouble has its exit code" with scenarios {
  with_tool(() => {
    expect run_command("dented out.svg")
      == refusal(1, "dented:2: the outline has a dent or crosses itself at 2,1")
    expect run_command("empty out.svg") == refusal(1, "empty: there's no `shape` to roll")
    expect run_command("x out.svg") == refusal(2, "\"x\": no such file or folder")
    expect run_command("").exit_code == 2
    expect read_file("out.svg") is none
    expect run_command("square nowhere/out.svg").exit_code == 3
  })
}

test "a mistake about a stop is a mistake in the scene" with scenarios {
  with_tool(() => {
    expect run_command("bouncy out.svg")
      == refusal(1, "bouncy:1: a bounce has to be a number from 0 to 1")
    expect run_command("close out.svg")
      == refusal(1, "close:5: at a tilt of -20°, Domino would start inside the left stop")
  })
}

test "a mistake about a hole is a mistake in the scene" with scenarios {
  with_tool(() => {
    expect run_command("overlapping out.svg")
      == refusal(1, "overlapping:4: the hole overlaps the one at 20,15")
    expect run_command("astray out.svg") == refusal(1, "astray:3: 60,0 is outside the outline")
    expect run_command("undrilled out.svg")
      == refusal(1, "undrilled:3: `0` has to be at least 0.000001")
  })
}

test "a speck is a mistake in the scene" with scenarios {
  with_tool(() => {
    corners = "0,0 0.000004,0 0.000006,0.000003 0.000004,0.000006 0,0.000006 -0.000002,0.000003"
    write_file("speck", "slope 40\nledge 1000\n\nshape Speck\n  outline {corners}\n  tilt 10\n")
    expect run_command("speck out.svg")
      == refusal(1, "speck:5: the outline is too small: it has to be at least 1 mm wide or high")
    expect read_file("out.svg") is none
  })
}

test "a mistake in the scene is named with its file and line" with scenarios {
  (text, message) = each(
    (
      "shape Flag\n  outline 0,0 40,0 40,40\n  outline 20,15 0,40\n",
      "3: the outline has a dent or crosses itself at 20,15",
    ),
    (
      "shape Wheel\n  wheel 70\n  hole 20 at 0,30\n",
      "3: the hole cuts through the outline, which would leave a dent",
    ),
    (
      "shape Bead\n  weight 5 at 9,9\n  egg 0.5 0.9\n",
      "3: the egg is too small: it has to be at least 1 mm wide or high",
    ),
    (
      "ledge 200\nstart 19\n\nshape Square\n  outline 0,0 40,0 40,40 0,40\n",
      "4: at a tilt of 0°, Square would start off the end of the ledge",
    ),
  )

  with_tool(() => {
    write_file("scene.txt", text)
    expect run_command("scene.txt out.svg") == refusal(1, "scene.txt:{message}")
  })
}

test "a picture that can't be saved is named, and there's no report" with scenarios {
  with_tool(() => {
    result = run_command("square nowhere/out.svg")
    expect result.exit_code == 3 and result.stdout == "" and result.stderr.contains("nowhere")
  })
}

test "the picture never replaces the scene" with scenarios {
  with_tool(() => {
    expect run_command("square ./square")
      == refusal(2, "./square: the picture would overwrite the scene")
    expect read_file("square") == square
  })
}

test "the picture doesn't replace another scene, as `roll *.txt` would have it do" with scenarios {
  with_tool(() => {
    expect run_command("square all") == refusal(2, "all: {not_a_picture}")
    expect read_file("all") == everything
  })
}

// How a file may begin. Most of these are near misses for a picture.
table Opening | text: Str {
  nothing     | ""
  picture     | "<svg"
  cut_short   | "<sv"
  capitals    | "<SVG"
  indented    | " <svg"
  marked      | "\u{feff}<svg"
  declared    | "<?xml version='1.0'?><svg"
  blank       | "\n"
}

test "a file is replaced just if it's empty or a picture" (rest: List<u8>) with scenarios {
  before = concat([each(Opening.all).text, rest])
  with_tool(() => {
    write_file("old.svg", before)
    result = run_command("square old.svg")
    if before.is_empty() or before.starts_with("<svg") {
      expect result.exit_code == 0
      expect read_file("old.svg") is some(svg) and svg.contains(">Square<")
    } else {
      expect result == refusal(2, "old.svg: {not_a_picture}")
      expect read_file_bytes("old.svg") == before
    }
  })
}

test "a mistake in the scene is said before a file that isn't a picture" with scenarios {
  with_tool(() => {
    expect run_command("empty all") == refusal(1, "empty: there's no `shape` to roll")
    expect read_file("all") == everything
  })
}

test "a file that can't be read isn't taken for a picture" with scenarios {
  with_tool(() => {
    scenarios.main_host().edit_disk(disk => {
      with Fs, Disk, FileInfo, FileControl = edit disk { file_details.chmod("all", 0o200) }
    })

    expect run_command("square all") == refusal(2, "all: won't overwrite a file that can't be read")
  })
}

test "whatever fails, the picture is whole or not there" with scenarios {
  with_tool(() => check_all_or_nothing("square out.svg"))
}
