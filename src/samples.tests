// Shapes that several modules' tests use.
import vectors { vec2 }
import ./body { Body, Weight }
import ./forms
import ./geometry { Point, to_nanometers }
import ./hole { Hole }
import ./outline { Outline }
import ./slope { Degrees, Slope }
import ./track { Track }

pub fn at(x: F64, y: F64) -> Point { Point.nearest(vec2(x, y)) }

pub fn points(pairs: [(F64, F64)]) -> List<Point> { pairs.map(((x, y)) => at(x, y)) }

pub fn drilled(diameter: F64, x: F64, y: F64) -> Hole {
  Hole { diameter: to_nanometers(diameter), center: at(x, y) }
}

// A rectangle whose first edge is its bottom, and whose first corner is at 0,0.
pub fn block(width: F64, height: F64) -> Outline {
  Outline(points([(0.0, 0.0), (width, 0.0), (width, height), (0.0, height)]))
}

pub fn plain(take outline: Outline, slope: Degrees) -> Track {
  Track(Body(outline, 100.0, []), Slope(slope))
}

pub fn weighted_toy(slope: Degrees) -> Track {
  weight = Weight { grams: 300.0, at: at(0.0, -20.0) }
  Track(Body(Outline(forms.toy(60.0, 96.0, 73)), 100.0, [weight]), Slope(slope))
}
