import ./scenes { study_of }

fn charts_of(tilt: Int) -> Text {
  study = study_of("shape Brick\noutline 0,0 60,0 60,20 0,20\ntilt {tilt}")
  draw(study.track, study.runs[0].roll, Timeline { seconds: 1.0 }).into_text()
}

// At 30°, the balance point is 30 sin 30° + 10 cos 30° = 23.66 mm up, and it ends at 10 mm.
test "a brick that falls flat loses the drop of its balance point" {
  expect charts_of(30).contains("Tilt, over 30°")
  expect charts_of(30).contains("Energy as height, down 13.66 mm")
}

expect charts_of(0) == ""
