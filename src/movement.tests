import ./conditions { Conditions }
import ./samples { block, plain }

// A landing leaves 0.72 of the energy, so the swings are 16.4°, 10.7°, 7.3°, 5.1° and so on.
test "only swings that are wide enough count as rocking" {
  track = plain(block(20.0, 60.0), 0.0)
  no_drag = Conditions { ledge: 1000.0, start: 300.0, drag: 0.0, seconds: 30.0 }
  rolled = rolling.roll(track, no_drag, 10.0.to_radians())
  expect reversals(rolled, track, 12.0.to_radians()) == 0
  expect reversals(rolled, track, 7.0.to_radians()) == 2
  expect reversals(rolled, track, 5.0.to_radians()) == 3
}
