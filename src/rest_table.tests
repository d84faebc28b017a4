// Reads the table of resting places back as a user would, and holds the program to what it says.
import ./exhibit { Exhibit }
import ./generated { Incline, Millimeters, Sample }
import ./report
import ./scene

// An edge, numbered from 0, and the tilt that's printed for it.
data Entry { edge: Int, tilt: F64 }

// `first` and `last` are the same in a row of one edge.
data Row { first: Entry, last: Entry }

fn rows_of(exhibit: Exhibit) -> List<Row> {
  text = report.write(exhibit)
  text.lines().filter(line => line.starts_with("    ") and line.contains("°")).map(line => {
    words = line.words().list()
    edges = words[0].split('-').map(word => (word.to_int() else panic("an edge is a number")) - 1)
    tilts = words.filter_map(word => (try word.strip_suffix("°")).to_float())
    Row {
      first: Entry { edge: edges[0], tilt: tilts[0] },
      last: Entry { edge: edges[edges.size - 1], tilt: tilts[tilts.size - 1] },
    }
  })
}

// The lines of a shape follow this.
fn ledge_of(slope: Int) -> Text { "slope {slope}\ntime 0.01\nshape Thing\n" }

fn scene_of(sample: Sample) -> Text {
  body = sample.track().body
  corners = body.outline.corners.map(corner => "{corner}")
  weights = body.weights.map(weight => "weight {weight.grams} at {weight.at}")
  "{ledge_of(sample.slope)}outline {corners.join(" ")}\n{weights.join("\n")}"
}

// A shape that moves at all may be lost from a delicate place, so it has to lie quite still.
fn check_table(text: Str) {
  entries = rows_of(Exhibit(scene.read(text))).flat_map(row => [row.first, row.last])
  if entries.is_empty() { return }
  tilts = entries.map(entry => "{entry.tilt}")
  runs = Exhibit(scene.read("{text}\ntilt {tilts.join(" ")}")).studies[0].runs
  for index, entry in entries {
    expect runs[index].roll.outcome == :rests(entry.edge) and runs[index].roll.last().time == 0.0
  }
}

test "a generated shape's table is right" (sample: Sample) {
  // Most shapes have nowhere to rest on most slopes, so gentler ones are tried too.
  check_table(scene_of(Sample { ..sample, slope: sample.slope / each(1, 10, 100) }))
}

type Corners = Int where 3 <= it <= 100

test "a ready-made shape's table is right" (size: Millimeters, corners: Corners, slope: Incline) {
  form = each("wheel {size}", "egg {size} {size + 20}", "toy {size} {size + 20}")
  check_table("{ledge_of(slope / each(10, 100))}{form} {corners}")
}

// The square is drawn at a tilt that no decimal gives, and all of its places are on the brink.
test "so is that of a shape that the least push would topple" {
  check_table("{ledge_of(each(45, -45))}outline 0,0 40,30 10,70 -30,40")
}
