// However a roll ends, its line has to tell of any motion that could be seen.
import ./generated { Drag, Incline, Tilt, on_ledge }
import ./movement { reversals }
import ./report
import ./scenes { study_of }

// The number just before `unit`, where that first comes.
fn number_before(line: Str, unit: Str) -> F64? {
  (before, some(_)) = line.cut_text(unit) else return none
  (try before.words().last()).to_float()
}

fn check_line(text: Str) {
  study = study_of(text)
  (track, roll) = (study.track, study.runs[0].roll)
  line = report.outcome(study.runs[0], track)
  expect line.ends_with(", until anything touches it.") == (roll.outcome == :balances)
  is_over = roll.outcome is :rests(_) | :leans(_) | :balances
  if roll.poses.all(pose => (pose.tilt(track) - roll.first().tilt(track)).abs() < 0.001) {
    expect line.contains(" after ") == not is_over
    return
  }

  expect number_before(line, " s, ") is some(time) and time.is_near(roll.last().time, 0.0051)
  along = [roll.first(), roll.last()].map(pose => on_ledge(track, pose, track.body.balance_point).x)
  distance =
    number_before(line, " mm to the right") else -(number_before(line, " mm to the left") else 0.0)
  expect distance.is_near(along[1] - along[0], 0.051)
  expect line.contains("having rocked") == (reversals(roll, track, 1.0.to_radians()) > 0)
  if is_over {
    turn = roll.last().tilt(track).to_degrees()
    expect number_before(line, "° after") is some(tilt)
      and (tilt - turn + 180.0).floor_mod(360.0).is_near(180.0, 0.0051)
  }
}

type Corners = Int where 3 <= it <= 8

// On the first of these slopes, every edge is on the brink but for rounding, so a fall often ends
// in a balance.
test "a polygon's line tells how it moved" (
  corners: Corners,
  slope: Incline,
  tilt: Tilt,
  drag: Drag,
) {
  check_line("""
    slope {each(180.0 / F64(corners), F64(slope))}
    drag {drag.rate}
    time 2
    ledge 3000
    start 1500
    {each("", "stop right")}
    shape Polygon
    wheel 500 {corners}
    tilt {tilt}
    """)
}

// It rolls onto that corner, and spins there until the drag stops it.
test "so does that of a shape whose balance point is on a corner" (tilt: Tilt) {
  shape = "shape Top\noutline 0,0 40,0 20,30\nmass 0.000001\nweight 1000000 at 20,30"
  check_line("drag {each(5, 50)}\ntime 2\n{shape}\ntilt {tilt}")
}

test "a fall before a balance is told from a thousandth of a radian" {
  check_line("slope 60\nshape Triangle\nwheel 500 3\ntilt {each(100.0, 119.942, 119.943, 120.0)}")
}
