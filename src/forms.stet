// Ready-made outlines. Each is centered on 0,0, stands upright, and has its first edge at the
// bottom.
import math { pi, tau }
import vectors { vec2 }
import ./geometry { Point, Vector }

pub type CornerCount = Int where it >= 3

pub fn wheel(diameter: F64, corners: CornerCount) -> List<Point> {
  around(corners, angle => vec2(angle.sin(), -angle.cos()) * (diameter / 2.0))
}

// An ellipse that narrows toward the top.
pub fn egg(width: F64, height: F64, corners: CornerCount) -> List<Point> {
  taper = 0.18
  widest = 1.0156  // What the taper adds to the width.
  around(corners, angle => {
    across = angle.sin() * (1.0 + taper * angle.cos()) / widest
    vec2(across * width / 2.0, -angle.cos() * height / 2.0)
  })
}

// A roly-poly: a ball around 0,0, with a cone on top. An even count of corners is raised by one, so
// that there's an edge to stand on opposite the tip.
pub fn toy(width: F64, height: F64, corners: CornerCount) -> List<Point> {
  require height > width

  radius = width / 2.0
  peak = height - radius
  shoulder = pi - (radius / peak).acos()  // Where the cone touches the ball, from the bottom.
  arc_edges = if corners % 2 == 0 { corners - 1 } else { corners - 2 }
  var points = List.filled_by(arc_edges + 1, index => {
    angle = shoulder * F64(2 * index - arc_edges) / F64(arc_edges)
    Point.nearest(vec2(angle.sin(), -angle.cos()) * radius)
  })

  points.push(Point.nearest(vec2(0.0, peak)))
  bottom = arc_edges / 2
  points[bottom..] + points[..bottom]
}

// Samples a curve at even angles, which are measured counterclockwise from the bottom.
fn around(corners: CornerCount, curve: fn(F64) -> Vector) -> List<Point> {
  List.filled_by(corners, index => Point.nearest(curve(tau * (F64(index) - 0.5) / F64(corners))))
}
