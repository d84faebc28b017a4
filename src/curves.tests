// A wheel, an egg or a toy is rolled as a polygon. These tests ask how well that stands for its
// curve.
import ./exhibit { Study }
import ./generated { Millimeters }
import ./scene
import ./scenes { study_of }

type Hundredths = Int where 51 <= it <= 8900
type Corners = Int where 3 <= it <= 1000

fn study_on(slope: F64, form: Str) -> Study {
  study_of("slope {slope}\ntime 0.2\nshape Thing\n{form}")
}

test "a wheel rolls down any slope of over half a degree" (size: Millimeters, slope: Hundredths) {
  downhill = each(1.0, -1.0)
  study = study_on(downhill * F64(slope) / 100.0, "wheel {size}")
  roll = study.runs[0].roll
  expect study.rests.is_empty() and roll.outcome is :still_moving | :reaches_end(_)
  expect downhill * (roll.last().tilt(study.track) - roll.first().tilt(study.track)) > 0.0
}

// A polygon cuts its curve's corners, so the coarser it is, the shorter the way round.
test "a ready-made shape is nearly as long as its curve" (size: Millimeters, extra: Millimeters) {
  (width, height) = (100 + size, 100 + size + extra)
  form = each("wheel {width}", "egg {width} {height}", "toy {width} {height}")
  shapes = scene.read("shape Default\n{form}\nshape Fine\n{form} 3600").shapes
  expect shapes[0].body.outline.perimeter() / shapes[1].body.outline.perimeter() > 0.99998
}

test "a wheel of N corners can rest on slopes up to 180/N degrees" (corners: Corners) {
  (form, limit) = ("wheel 1000 {corners}", 180.0 / F64(corners))
  expect study_on(0.99 * limit, form).rests.size == corners
  expect study_on(1.01 * limit, form).rests.is_empty()
}
