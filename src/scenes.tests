// Helpers for tests that start from the text of a scene.
import ./body { Body }
import ./exhibit { Exhibit, Study }
import ./geometry { Point, to_mm }
import ./report
import ./scene

pub const square = "shape Square\noutline 0,0 10,0 10,10 0,10\n"

pub fn exhibit_of(text: Str) -> Exhibit { Exhibit(scene.read(text)) }

// That of the scene's first shape.
pub fn study_of(text: Str) -> Study { exhibit_of(text).studies[0] }

pub fn report_on(text: Str) -> Text { report.write(exhibit_of(text)) }

// A body's outline, weights and holes, as a shape's lines. A sign of -1 gives its mirror image.
pub fn lines_of(body: Body, sign: Int = 1) -> Text {
  corners = body.outline.corners.map(corner => "{flipped(corner, sign)}")
  weights = body.weights.map(weight => "weight {weight.grams} at {flipped(weight.at, sign)}")
  holes = body.holes.map(hole => "hole {to_mm(hole.diameter)} at {flipped(hole.center, sign)}")
  "outline {corners.join(" ")}\n{(weights + holes).join("\n")}"
}

fn flipped(point: Point, sign: Int) -> Point { Point { x: sign * point.x, y: point.y } }
