// A shape as a rigid body: a plate of even thickness, with holes drilled and weights hidden in it.
import math { pi }
import vectors { vec2 }
import ./geometry { Point, Vector, leftward, to_mm, to_nanometers }
import ./hole { Hole, is_within }
import ./outline { Outline }
import ./overlaps { are_all_apart }

pub type Grams = F64 where it > 0.0
pub data Weight { grams: Grams, at: Point }

pub type Body {
  pub readonly outline: Outline,
  pub readonly weights: List<Weight>,
  pub readonly holes: List<Hole>,
  pub readonly balance_point: Point,
  // The moment of inertia about the balance point, divided by the mass, in square millimeters.
  pub readonly spread: F64,
}

// A part of the body. Its center is measured from the outline's first corner, and its spread is
// about its own center. A hole is a part whose mass is negative.
data Part { grams: F64, center: Vector, spread: F64 }

// `plate_grams` is the plate's mass before it's drilled.
pub fn Body.new(
  take outline: Outline,
  plate_grams: Grams,
  take weights: List<Weight>,
  take holes: List<Hole> = [],
) -> Body {
  require weights.all(weight => outline.contains(weight.at))

  // Taking a whole disk away for each hole is only right if all of it was there.
  proved require every hole in holes { is_within(hole, outline.corners) }
  proved require are_all_apart(holes, holes.size)

  origin = outline.corners[0]
  var parts = plate(outline, holes, plate_grams)
  for weight in weights {
    parts.push(Part { grams: weight.grams, center: origin.toward(weight.at), spread: 0.0 })
  }

  whole = combine(parts)
  balance_point = Point {
    x: origin.x + to_nanometers(whole.center.x),
    y: origin.y + to_nanometers(whole.center.y),
  }

  Body { outline, weights, holes, balance_point, spread: whole.spread }
}

// Cuts the plate into a fan of triangles around its first corner, less a disk for each hole.
fn plate(outline: Outline, holes: [Hole], plate_grams: Grams) -> List<Part> {
  origin = outline.corners[0]
  var parts = List<Part>()
  for edge in 1..outline.size() - 1 {
    (from, to) = outline.edge(edge)
    (a, b) = (origin.toward(from), origin.toward(to))
    parts.push(Part {
      grams: F64(leftward(origin, from, to)),  // Twice its area in square nanometers, for now.
      center: (a + b) / 3.0,
      spread: (a.length_squared() + b.length_squared() + (b - a).length_squared()) / 36.0,
    })
  }

  density = plate_grams / parts.sum(part => part.grams)
  for hole in holes {
    parts.push(Part {
      grams: -pi / 2.0 * F64(hole.diameter).powi(2),
      center: origin.toward(hole.center),
      spread: to_mm(hole.diameter).powi(2) / 8.0,
    })
  }

  for edit part in parts { part.grams *= density }
  parts
}

fn combine(parts: [Part]) -> Part {
  grams = parts.sum(part => part.grams)
  center = vec2(
    parts.sum(part => part.grams * part.center.x),
    parts.sum(part => part.grams * part.center.y),
  ) / grams

  inertia = parts.sum(part => part.grams * (part.spread + (part.center - center).length_squared()))
  Part { grams, center, spread: inertia / grams }
}
