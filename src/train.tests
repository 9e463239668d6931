import ./samples { loads, locomotive }

test "pull is limited by the rating at low speed, and by power at high speed" {
  engine = locomotive().engine
  expect engine.pull_at(0) == 90_000 and engine.pull_at(10) == 90_000
  expect engine.pull_at(20) == 46_200
}

expect rolling_drag(1, 100, 0) == 60 + 80
expect rolling_drag(1, 100, 10) == 60 + 80 + 10 + 7
expect rolling_drag(2, 100, 40) == 60 + 160 + 40 + 224

test "a ton takes 20 lb on a 1% grade, and 0.8 lb on a curve of one degree" {
  car = loads("C", 1)[0]
  expect car.track_drag(100 * 600, 0) == 2_000
  expect car.track_drag(-100 * 600, 0) == -2_000
  expect car.track_drag(0, 100 * 600) == 80
}

test "the steady speed is where the pull meets the drag" {
  train = Train([locomotive()], loads("C", 20))
  expect train.steady_speed(0, 25) == 25

  // At 19.2 mph the pull is 48,125 lb, and the drag is 44,000 + 3,964. At 19.3 the pull is 47,875.
  expect train.steady_speed(44_000, 25) == 19.2

  // At 0.1 mph the rolling drag is 3,002 lb.
  expect train.steady_speed(90_000 - 3_002, 25) == 0.1
  expect train.steady_speed(90_000 - 3_001, 25) == 0
}

test "no faster speed could be held" (engine: Engine, cars: u8, drag: u16, top_speed: TopSpeed) {
  train = Train([Locomotive { ..locomotive(), engine }], loads("C", cars))
  fastest = train.steady_speed(drag, top_speed)
  for tenths in 1..=top_speed.units {
    expect train.can_hold(drag, Mph.units(tenths)) == (tenths <= fastest.units)
  }
}
