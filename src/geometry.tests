// The distance is a hair under half a nanometer more than a kilometer, and floats round it up.
expect Point { x: 0, y: 0 }.distance(Point { x: max_coordinate, y: 1_000_000 }) == max_coordinate
expect Point { x: 0, y: 0 }.distance(Point { x: -3, y: 4 }) == 5
