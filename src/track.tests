fn sample_track() -> Track {
  Track(
    [
      Grade { stretch: Stretch { low: 2, high: 3 }, percent: -0.5 },
      Grade { stretch: Stretch { low: 1, high: 2 }, percent: 1 },
    ],
    [Curve { stretch: Stretch { low: 1, high: 1.1 }, degrees: 4 }],
  )
}

test "a rise counts only the part that's on a grade, and is reversed going the other way" {
  track = sample_track()
  expect track.rise(5_280, 5_340) == 100 * 600
  expect track.rise(5_250, 5_310) == 100 * 300
  expect track.rise(10_530, 10_590) == 100 * 300 - 50 * 300
  expect track.rise(5_340, 5_280) == -100 * 600
}

test "a turn is the same in both directions" {
  track = sample_track()
  expect track.turn(5_280, 5_340) == 400 * 600
  expect track.turn(5_340, 5_280) == 400 * 600
  expect track.turn(0, 9_000) == 400 * 5_280
}

test "the track is level and straight off the chart" {
  for track in [sample_track(), Track([], [])] {
    expect track.rise(-500, 500) == 0 and track.turn(-500, 500) == 0
    expect track.rise(15_840, 99_000) == 0 and track.turn(15_840, 99_000) == 0
  }
}

expect Run { from: 1, to: 1.02 }.positions() == [1, 1.01, 1.02]
expect Run { from: 0.02, to: 0 }.positions() == [0.02, 0.01, 0]
expect Run { from: 5, to: 5 }.positions() == [5]

test "a run is backed up by whole hundredths of a mile, as far as there are mileposts" {
  (run, feet, from) = each(
    (Run { from: 1, to: 2 }, Feet(0), Milepost(1)),
    (Run { from: 1, to: 2 }, Feet(52.8), Milepost(0.99)),
    (Run { from: 1, to: 2 }, Feet(52.9), Milepost(0.98)),
    (Run { from: 2, to: 1 }, Feet(0.1), Milepost(2.01)),
    (Run { from: 0.01, to: 2 }, Feet(500), Milepost(0)),
    (Run { from: 9_999.99, to: 2 }, Feet(500), Milepost(10_000)),
  )

  expect run.backed_up(feet) == Run { from, to: run.to }
}

test nearest_milepost {
  5_280   => 1
  5_306.3 => 1
  5_306.4 => 1.01
  -60     => -0.01
}
