import ./forms
import ./outline { Outline }
import ./samples { block, plain, weighted_toy }

test "a brick's lift is what takes its balance point over a corner" {
  rests = find(plain(block(80.0, 60.0), 0.0))
  expect rests.map(rest => rest.class) == [:firm, :firm, :firm, :firm]
  expect rests[0].lift.is_near(50.0 - 30.0, 1e-9) and rests[1].lift.is_near(50.0 - 40.0, 1e-9)
}

test "a slope leaves less to lift, whichever way it falls" {
  rests = find(plain(block(80.0, 60.0), each(30.0, -30.0)))
  expect rests[0].lift.is_near(50.0 - (30.0 * 0.75.sqrt() + 40.0 * 0.5), 1e-9)
}

test "a square on a slope of 45° is on the brink" {
  rests = find(plain(block(40.0, 40.0), 45.0))
  expect rests.size == 4 and rests.all(rest => rest.class == :brink and rest.lift.abs() < 1e-9)
}

test "a wheel rests delicately anywhere on the level, and nowhere on a slope" {
  wheel = Outline(forms.wheel(80.0, 72))
  expect find(plain(wheel, 0.0)).count(rest => rest.class == :delicate) == 72
  expect find(plain(wheel, 2.6)).is_empty()
}

test "a weighted toy is firm upright, and nowhere else" {
  firm = find(weighted_toy(0.0)).filter(rest => rest.class == :firm)
  expect firm.map(rest => rest.edge) == [0]
}

test "an egg is firm on both of its sides, and not on its ends" {
  rests = find(plain(Outline(forms.egg(60.0, 84.0, 72)), 0.0))
  firm = rests.filter(rest => rest.class == :firm)
  expect firm.size == 2 and firm[0].edge + firm[1].edge == 72
  expect rests[0].edge == 0 and rests[0].class == :delicate
}
