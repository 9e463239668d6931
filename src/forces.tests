import ./samples { line, loads, locomotive }

test "a car is behind the head, whichever way the train runs" {
  // The middles of the locomotive and the last car are 35 ft and 1,240 ft back.
  train = Train([locomotive()], loads("C", 20))
  up = line(2, [], [])
  down = Line { ..up, run: track.Run { from: 2, to: 0 } }
  expect milepost_of(up, train, 1, 0) == 0.99 and milepost_of(up, train, 1, 20) == 0.77
  expect milepost_of(down, train, 1, 0) == 1.01 and milepost_of(down, train, 1, 20) == 1.23
  expect milepost_of(up, train, 0, 20) == -0.23
}

test pull_or_push {
  12_000  => "12,000 lb pull"
  -12_000 => "12,000 lb push"
  0       => "0 lb"
}
