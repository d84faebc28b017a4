// A scene and its mirror image have to get mirrored answers, which catches a slip that's made on
// only one side: at one end of the ledge, or while rolling one way.
import ./ending { Outcome }
import ./exhibit { Exhibit, Study }
import ./generated { Drag, Pen, Percent, Sample, Tilt, on_ledge }
import ./samples { block, plain }
import ./scene
import ./scenes { lines_of }
import ./side { Side }
import ./stops { Stops }
import ./track { Track }

// `start` is in percent of the ledge.
data Setup {
  track: Track,
  tilt: Int,
  drag: F64,
  ledge: Int,
  start: Percent,
  stops: Stops = Stops {},
}

fn opposite(side: Side) -> Side {
  if side == :left { :right } else { :left }
}

// A sign of -1 gives the mirror image. It's none if the scene is refused.
fn Setup.study(self, sign: Int) -> Study? {
  walls = Side.all.filter_map(side => {
    "stop {(if sign < 0 { opposite(side) } else { side }).name} {try @stops.bounce(side)}"
  })

  text = """
    slope {F64(sign) * @track.slope.degrees}
    ledge {@ledge}
    start {F64(@ledge * (50 + sign * (@start - 50))) / 100.0}
    drag {@drag}
    time 1
    {walls.join("\n")}
    shape Sample
    {lines_of(@track.body, sign)}
    tilt {sign * @tilt}
    """

  // Only a start may be refused, so a mistake in reading the scene isn't caught.
  read = scene.read(text)
  exhibit = Exhibit(read) catch _ { return none }
  exhibit.studies[0]
}

// The first corner keeps its number, so the edges are numbered from the other end.
fn mirrored(outcome: Outcome, edges: Int) -> Outcome {
  match outcome {
    :rests(edge) => :rests(edges - 1 - edge)
    :leans(:left) => :leans(:right)
    :leans(:right) => :leans(:left)
    :reaches_end(:left) => :reaches_end(:right)
    :reaches_end(:right) => :reaches_end(:left)
    :balances | :still_moving => outcome
  }
}

fn check_mirror(setup: Setup) {
  (original, mirror) = (setup.study(1), setup.study(-1))
  expect (original is none) == (mirror is none)
  (some(study), some(image)) = (original, mirror) else return
  edges = study.track.edges.size
  expect image.rests.size == study.rests.size
  for index, rest in study.rests {
    other = image.rests[image.rests.size - 1 - index]
    expect other.edge == edges - 1 - rest.edge and other.class == rest.class
    expect other.height.is_near(rest.height, 1e-5) and other.lift.is_near(rest.lift, 1e-5)
  }

  (roll, other) = (study.runs[0].roll, image.runs[0].roll)
  expect other.outcome == mirrored(roll.outcome, edges)
  expect other.last().time.is_near(roll.last().time, 1e-4)
  expect (other.first_hit is none) == (roll.first_hit is none)
  if (roll.first_hit, other.first_hit) is (some(hit), some(image_hit)) {
    expect image_hit.side == opposite(hit.side) and image_hit.time.is_near(hit.time, 1e-4)
    expect image_hit.speed.is_near(hit.speed, 0.1) and image_hit.height.is_near(hit.height, 0.01)
  }

  here = on_ledge(study.track, roll.last(), study.track.body.balance_point)
  there = on_ledge(image.track, other.last(), image.track.body.balance_point)
  expect there.x.is_near(F64(setup.ledge) - here.x, 0.01) and there.y.is_near(here.y, 0.01)
}

test "a generated scene and its mirror image get mirrored answers" (
  sample: Sample,
  tilt: Tilt,
  drag: Drag,
  start: Percent,
) {
  ledge = 3 * max(sample.width, sample.height)
  check_mirror(Setup { track: sample.track(), tilt, drag: drag.rate, ledge, start })
}

test "so does a block that starts flat, on or over either end of the ledge" {
  track = plain(block(20.0, 40.0), each(0.0, 30.0))
  (tilt, start) = (each(0, 90, 180, 270), each(0, 9, 10, 19, 20, 21))
  check_mirror(Setup { track, tilt, drag: 0.5, ledge: 100, start })
}

test "so does a generated scene with stops" (sample: Sample, tilt: Tilt, drag: Drag, pen: Pen) {
  ledge = 3 * max(sample.width, sample.height) + pen.right.gap
  start = 40 + pen.left.gap / 5
  check_mirror(Setup {
    track: sample.track(),
    tilt,
    drag: drag.rate,
    ledge,
    start,
    stops: pen.stops(),
  })
}

test "so does a block that starts or lands flat against a stop" {
  track = plain(block(20.0, 20.0), each(0.0, 45.0, 55.0, -55.0))
  (tilt, start) = (each(0, 90, 30), each(9, 10, 11, 30, 50))
  check_mirror(Setup { track, tilt, drag: 0.5, ledge: 100, start, stops: Stops { left: 0.7 } })
}
