// Reads the table of resting places back as a user would, and holds the program to what it says.
import ./exhibit { Exhibit, Study }
import ./generated { Incline, Millimeters, Sample }
import ./report
import ./scenes { exhibit_of, lines_of, study_of }

// An edge, numbered from 0, and the tilt that's printed for it.
data Entry { edge: Int, tilt: F64 }

// `first` and `last` are the same in a row of one edge. `figures` is the class, height and lift.
data Row { first: Entry, last: Entry, figures: Text }

// Counts on from the first edge, past the last of the shape's `edges` if need be.
fn Row.has(self, edge: Int, edges: Int) -> Bool {
  (edge - @first.edge).floor_mod(edges) <= (@last.edge - @first.edge).floor_mod(edges)
}

fn rows_of(exhibit: Exhibit) -> List<Row> {
  text = report.write(exhibit)
  text.lines().filter(line => line.starts_with("    ") and line.contains("°")).map(line => {
    words = line.words().list()
    edges = words[0].split('-').map(word => (word.to_int() else panic("an edge is a number")) - 1)
    tilts = words.filter_map(word => (try word.strip_suffix("°")).to_float())
    figures_at =
      1 + (words.find_last_where(word => word.ends_with("°")) else panic("it has a tilt"))
    Row {
      first: Entry { edge: edges[0], tilt: tilts[0] },
      last: Entry { edge: edges[edges.size - 1], tilt: tilts[tilts.size - 1] },
      figures: words[figures_at..].join(" "),
    }
  })
}

// The lines of a shape follow this.
fn ledge_of(slope: Int) -> Text { "slope {slope}\ntime 0.01\nshape Thing\n" }

fn scene_of(sample: Sample) -> Text { ledge_of(sample.slope) + lines_of(sample.track().body) }

fn check_table(text: Str) {
  exhibit = exhibit_of(text)
  rows = rows_of(exhibit)
  check_rows(rows, exhibit.studies[0])
  check_starts(rows, text)
}

// The rows give each resting place once and no other edge, and alike neighbors aren't kept apart.
fn check_rows(rows: [Row], study: Study) {
  edges = study.track.edges.size
  for edge in 0..edges {
    expect rows.count(row => row.has(edge, edges)) == study.rests.count(rest => rest.edge == edge)
  }

  for row in rows {
    expect -180.0 < row.first.tilt <= 180.0
    for rest in study.rests.filter(rest => row.has(rest.edge, edges)) {
      lowest = row.first.tilt - 0.006
      expect lowest + (rest.tilt.to_degrees() - lowest).floor_mod(360.0) < row.last.tilt + 0.006
      expect row.figures.starts_with("{rest.class.label} {rest.height.to_fixed(2)} mm")
      expect rest.lift < 0.01 or row.figures.ends_with(" {rest.lift.to_fixed(2)} mm")
    }

    if rows.first_where(other => other.first.edge == (row.last.edge + 1) % edges) is some(after) {
      expect after == row or after.figures != row.figures
    }
  }
}

// A shape that moves at all may be lost from a delicate place, so it has to lie quite still.
fn check_starts(rows: [Row], text: Str) {
  entries = rows.flat_map(row => [row.first, row.last])
  if entries.is_empty() { return }
  tilts = entries.map(entry => "{entry.tilt}")
  runs = study_of("{text}\ntilt {tilts.join(" ")}").runs
  for index, entry in entries {
    expect runs[index].roll.outcome == :rests(entry.edge) and runs[index].roll.last().time == 0.0
  }
}

test "a generated shape's table is right" (sample: Sample) {
  // Most shapes have nowhere to rest on most slopes, so gentler ones are tried too.
  check_table(scene_of(Sample { ..sample, slope: sample.slope / each(1, 10, 100) }))
}

type Corners = Int where 3 <= it <= 100

test "a ready-made shape's table is right" (size: Millimeters, corners: Corners, slope: Incline) {
  form = each("wheel {size}", "egg {size} {size + 20}", "toy {size} {size + 20}")
  check_table("{ledge_of(slope / each(10, 100))}{form} {corners}")
}

// The square is drawn at a tilt that no decimal gives, and all of its places are on the brink.
test "so is that of a shape that the least push would topple" {
  check_table("{ledge_of(each(45, -45))}outline 0,0 40,30 10,70 -30,40")
}
