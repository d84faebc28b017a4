import math { pi }
import ./body { Body, Weight }
import ./forms
import ./geometry { to_mm }
import ./outline { Outline }
import ./samples { at, block, drilled, plain, points, weighted_toy }
import ./slope { Slope }
import ./stops { Stops }

const usual = Conditions { ledge: 1000.0, start: 300.0, drag: 0.5, seconds: 30.0 }
const no_drag = Conditions { ..usual, drag: 0.0 }

test "a block laid on a stable edge or on the brink doesn't move" {
  rolled = roll(plain(block(40.0, 40.0), each(0.0, 30.0, 45.0, -45.0)), usual, 0.0)
  expect rolled.outcome == :rests(0) and rolled.last().time == 0.0
}

test "a square on its corner balances, and falls to the side that it's nudged to" {
  square = plain(block(40.0, 40.0), 0.0)
  expect roll(square, usual, pi / 4.0).outcome == :balances
  expect roll(square, usual, pi / 4.0 - 1e-7).outcome == :rests(0)
  expect roll(square, usual, pi / 4.0 + 1e-7).outcome == :rests(1)
}

test "a weighted toy rights itself" {
  expect roll(weighted_toy(0.0), usual, each(-2.5, -1.0, 0.5, 3.0)).outcome == :rests(0)
}

test "a roll ends when the time is up" {
  rolled = roll(weighted_toy(0.0), Conditions { ..usual, seconds: 0.75 }, 1.0)
  expect rolled.outcome == :still_moving and rolled.last().time.is_near(0.75, 1e-12)
}

test "a shape can't start off the ledge" {
  expect roll(
    plain(block(40.0, 40.0), 0.0),
    Conditions { ..usual, start: 0.0 },
    -0.1,
  ) fails OffTheLedge {}
}

test "a shape that starts flat needs both ends of that edge on the ledge" {
  (track, tilt) = (plain(block(40.0, 40.0), 0.0), F64(each(0..4)) * pi / 2.0)
  expect roll(track, Conditions { ..usual, start: each(20.0, 980.0) }, tilt).outcome is :rests(_)
  expect roll(
    track,
    Conditions { ..usual, start: each(19.999999, 980.000001) },
    tilt,
  ) fails OffTheLedge {}
}

test "a smooth wheel speeds up at two thirds of g sin(slope), down to the lower end" {
  (slope, end) = each((5.0, Side.right), (-5.0, Side.left))
  rolled = roll(plain(Outline(forms.wheel(400.0, 2000)), slope), no_drag, 0.0)
  expect rolled.outcome == :reaches_end(end)
  distance = to_mm(rolled.last().place - rolled.first().place).abs()
  expected = (2.0 * distance / (2.0 / 3.0 * 9810.0 * 5.0.to_radians().sin())).sqrt()
  expect (rolled.last().time / expected).is_near(1.0, 0.005)
}

test "a ring is slower downhill than a solid wheel, by as much as the textbook says" {
  (wheel, bore) = (Outline(forms.wheel(400.0, 2000)), each(100.0, 300.0, 399.0))
  ring = Track(Body(wheel, 100.0, [], [drilled(bore, 0.0, 0.0)]), Slope(5.0))
  seconds = [ring, plain(wheel, 5.0)].map(track => roll(track, no_drag, 0.0).last().time)
  expect seconds[0] > seconds[1]

  // About the bottom, a ring's inertia is (3R² + r²) / 2, and the time goes as its square root.
  expect (seconds[0] / seconds[1]).is_near((1.0 + (bore / 400.0).powi(2) / 3.0).sqrt(), 0.001)
}

test "drag holds a wheel to the speed at which it matches the pull" {
  conditions = Conditions { ..usual, drag: 20.0, seconds: 5.0 }
  rolled = roll(plain(Outline(forms.wheel(400.0, 2000)), 5.0), conditions, 0.0)
  speed = 2.0 / 3.0 * 9810.0 * 5.0.to_radians().sin() / 20.0
  distance = to_mm(rolled.last().place - rolled.first().place)
  expect (distance / (speed * (5.0 - 1.0 / 20.0))).is_near(1.0, 0.005)
}

// Housner (1963): a slender block that's let go at a tilt lands after acosh(1 / (1 - tilt / a)) /
// p.
test "a tall block falls back in the time that Housner found" {
  rolled = roll(plain(block(10.0, 200.0), 0.0), no_drag, 0.03)
  landing = rolled.poses.first_where(each => each.lean == 0.0) else panic("it lands")
  p = (3.0 * 9810.0 / (4.0 * 5.0.hypot(100.0))).sqrt()
  expect (landing.time * p).is_near((1.0 / (1.0 - 0.03 / 0.05.atan())).acosh(), 0.002)
}

test "a weighted wheel rocks with the textbook period" {
  weight = Weight { grams: 100.0, at: at(0.0, -20.0) }
  track = Track(Body(Outline(forms.wheel(80.0, 2000)), 100.0, [weight]), Slope(0.0))
  rolled = roll(track, Conditions { ..no_drag, seconds: 2.0 }, 0.1)
  far_side = rolled.poses.min_by(each => each.tilt(track)) else panic("there are poses")

  // The balance point is 10 mm below the center, and the inertia about the bottom is that of a disk
  // (3/2 r²) and a point 20 mm up, in equal parts.
  period = 2.0 * pi * ((1.5 * 1600.0 + 400.0) / 2.0 / (9810.0 * 10.0)).sqrt()
  expect (far_side.time / (period / 2.0)).is_near(1.0, 0.005)
  expect far_side.tilt(track).is_near(-0.1, 0.001)
}

test "a roll ends even if rounding has put the balance point outside the outline" {
  outline = Outline(points([(0.000002, -50.0), (0.0, 0.000001), (0.0, 24.904)]))
  body = Body(outline, 0.000001, [Weight { grams: 50.0, at: at(0.000002, -50.0) }])
  expect not outline.contains(body.balance_point)
  rolled = roll(Track(body, Slope(89.999999)), Conditions { ..no_drag, seconds: 0.3 }, 0.0)
  expect rolled.last().time > 0.1
}

// Nothing but the drag slows a body that spins on its own balance point.
test "a spin dies away, even once it's too slow to change the lean" {
  body = Body(block(40.0, 40.0), 0.000001, [Weight { grams: 1000.0, at: at(40.0, 0.0) }])
  expect body.balance_point == at(40.0, 0.0)
  conditions = Conditions { ..usual, drag: each(30.0, 1000.0) }
  expect roll(Track(body, Slope(0.0)), conditions, -0.01).outcome == :balances
}

// The domino's corner is at 350 mm, and its top meets the wall at a tilt of asin 0.6.
fn domino_by_stop(bounce: F64) -> Roll {
  conditions = Conditions {
    ledge: 410.0,
    start: 350.0 + 50.0 * 0.3.sin() - 10.0 * 0.3.cos(),
    drag: 0.0,
    seconds: 5.0,
    stops: Stops { right: bounce },
  }

  roll(plain(block(20.0, 100.0), 0.0), conditions, 0.3)
}

test "a domino falls against a stop, and leans there" {
  rolled = domino_by_stop(each(0.0, 0.5, 0.9))
  expect rolled.outcome == :leans(:right) and rolled.last().lean.is_near(0.6.asin(), 1e-7)
}

test "with a full bounce and no drag, it keeps coming back to where it began" {
  rolled = domino_by_stop(1.0)
  expect rolled.outcome == :still_moving
  late = rolled.poses.filter(each => each.time > 4.0).map(each => each.lean)
  expect late.min() is some(least) and least.is_near(0.3, 1e-9)
}

test "a block that lands just as it hits turns back on its old corner" {
  conditions = Conditions { ..no_drag, ledge: 100.0, start: 40.0, stops: Stops { right: 0.25 } }
  rolled = roll(plain(block(40.0, 40.0), 55.0), conditions, 0.0)
  expect rolled.outcome == :leans(:right)
    and rolled.last().flat_edge(plain(block(40.0, 40.0), 55.0)) == 1
  expect rolled.poses.all(each => each.place <= 60_000_000)
}

test "a block that's flat against a stop rests if it could without the stop, and otherwise leans" {
  (side, start) = each((Side.left, 20.0), (Side.right, 980.0))
  conditions = Conditions { ..usual, start, stops: Stops { left: 1.0, right: 1.0 } }
  (slope, outcome) = each(
    (30.0, Outcome.rests(0)),
    (45.0, Outcome.rests(0)),
    (45.00000001, Outcome.leans(side)),
    (55.0, Outcome.leans(side)),
  )
  rolled = roll(plain(block(40.0, 40.0), side.sign * slope), conditions, 0.0)
  expect rolled.outcome == outcome and rolled.last().time == 0.0
}

test "a block that falls flat against a stop, on the brink, rests there" {
  conditions = Conditions {
    ..no_drag,
    ledge: 100.0,
    start: 60.0 + 20.0 * (1.0.sin() - 1.0.cos()),
    stops: Stops { right: 0.5 },
  }

  expect roll(plain(block(40.0, 40.0), 45.0), conditions, 1.0).outcome == :rests(1)
}

test "a shape that's wedged between two stops stays put" {
  conditions = Conditions {
    ..no_drag,
    ledge: 40.0,
    start: 20.0,
    stops: Stops { left: 1.0, right: 1.0 },
  }

  (slope, outcome) =
    each((0.0, Outcome.rests(0)), (60.0, Outcome.leans(:right)), (-60.0, Outcome.leans(:left)))
  rolled = roll(plain(block(40.0, 40.0), slope), conditions, 0.0)
  expect rolled.outcome == outcome and rolled.last().time == 0.0
}
