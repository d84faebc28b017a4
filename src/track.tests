import math { pi, tau }
import ./samples { block, plain, weighted_toy }

test "the corners' sweeps make one whole turn" {
  expect weighted_toy(3.0).pivots.sum(pivot => pivot.sweep).is_near(tau, 1e-12)
}

test "a block's edges are a quarter turn apart" {
  track = plain(block(60.0, 20.0), 10.0)
  expect (track.tilt_on(1) - track.tilt_on(0)).is_near(pi / 2.0, 1e-12)
  expect track.height_on(0).is_near(10.0, 1e-9) and track.height_on(1).is_near(30.0, 1e-9)
  expect track.edges.map(edge => edge.length) == [60_000_000, 20_000_000, 60_000_000, 20_000_000]
}

// Housner (1963): a rocking block keeps (1 - 3/2 sin² a)² of its energy, where a is the angle
// between its diagonal and its upright side.
test "a landing costs what Housner found, and a squat block stops dead" {
  track = plain(block(20.0, 60.0), 0.0)
  expect track.edges[0].kept.is_near((1.0 - 1.5 * 0.1).powi(2), 1e-12)
  expect track.edges[1].kept == 0.0
}
