import math { pi }
import ./samples { curve, grade, line, loads, locomotive }
import ./track { CurveDegrees, GradePercent, Miles }
import ./train { Engine, Length, Locomotive, Vehicle }

// At 10 mph, a load's rolling drag is 157 lb, an empty's is 104.5 and a locomotive's is 227.

test "on a grade, each coupler pulls the cars behind it" {
  balance = line(2, [grade(0, 2, 1)], []).balance(Train([locomotive()], loads("C", 3)), 1)
  expect balance.speed == 10 and balance.effort == 3 * 2_157 + 4_227
  expect balance.forces == [0, 3 * 2_157, 2 * 2_157, 2_157, 0]
}

test "two locomotives share the work" {
  train = Train([locomotive("L1"), locomotive("L2")], loads("C", 2))
  expect line(2, [grade(0, 2, 1)], []).balance(train, 1).forces == [0, 2_157, 4_314, 2_157, 0]
}

test "downhill, the cars push against the dynamic brake" {
  balance = line(2, [grade(0, 2, -1)], []).balance(Train([locomotive()], loads("C", 2)), 1)
  expect balance.speed == 10 and balance.forces == [0, -2 * 1_843, -1_843, 0]
}

test "the air brakes take what the dynamic brake can't" {
  balance = line(2, [grade(0, 2, -2)], []).balance(Train([locomotive()], loads("C", 38)), 1)

  // The cars are 95% of the weight, so they push with about that much of the 40,000 lb.
  expect balance.effort == -40_000 and balance.forces[1] == -37_918
}

test "over a crest, the greatest pull is at the top, and not at the locomotive" {
  crest = line(2, [grade(0, 1, 1), grade(1, 2, -1)], [])

  // The locomotive and most of the eighth car are over the top.
  forces = crest.balance(Train([locomotive()], loads("C", 20)), 1.1).forces
  expect forces.find_max_by(force => force) == 9
}

test "a stalling train pulls with all that it has" {
  balance = line(2, [grade(0, 2, 2)], []).balance(Train([locomotive()], loads("C", 38)), 1)
  expect balance.is_stalled() and balance.effort == 90_000
  expect balance.forces[1] == 85_576
}

test "the same pull is four times as hard on a car of a quarter the weight" {
  // A 60 ft car on a 10 degree curve spans 6 degrees, and 3 degrees is 0.05236 radians.
  turn = 1_000 * 600
  expect sideways_force(100_000, -100_000, turn) == 5_236
  expect sideways_force(-100_000, 0, turn) == 5_236
  expect sideways_ratio(100_000, 0, turn, 25) == 0.210
  expect sideways_ratio(0, -100_000, turn, 100) == 0.053
  expect sideways_ratio(100_000, 100_000, 0, 25) == 0
}

// The model's chart has a grade and a curve for each 0.05 miles.
data Piece { percent: GradePercent, degrees: CurveDegrees }
type Chart = List<Piece> where 1 <= it.size <= 8
type Cars = List<(Weight, Length)> where it.size <= 12
type Engines = List<Engine> where 1 <= it.size <= 3
const piece_feet = 264.0

// Returns the average of `value` over the track between two places.
fn average(chart: [Piece], a: F64, b: F64, value: fn(Piece) -> F64) -> F64 {
  var total = 0.0
  for at, piece in chart {
    overlap = min(max(a, b), F64(at + 1) * piece_feet) - max(min(a, b), F64(at) * piece_feet)
    if overlap > 0.0 { total += overlap * value(piece) }
  }

  total / (a - b).abs()
}

// The model works in floats and everyday units, one vehicle at a time from the front.
test "matches a free-body model" (
  chart: Chart,
  cars: Cars,
  engines: Engines,
  top_speed: TopSpeed,
  step: u8,
  is_reversed: Bool,
) {
  post = List.filled_by(chart.size + 1, at => Miles.units(at * 5))
  grades = List.filled_by(chart.size, at => grade(post[at], post[at + 1], chart[at].percent))
  curves = List.filled_by(chart.size, at => curve(post[at], post[at + 1], chart[at].degrees))
  run = if is_reversed { Run { from: 1, to: 0 } } else { Run { from: 0, to: 1 } }
  train = Train(
    engines.map(engine => Locomotive { ..locomotive(), engine }),
    cars.map(((weight, length)) => Vehicle { id: "C", weight, length }),
  )

  head = Miles.units(Int(step) % 50)
  balance = Line { track: Track(grades, curves), run, top_speed }.balance(train, head)

  mph = F64(balance.speed)
  sign = if is_reversed { -1.0 } else { 1.0 }
  var front = F64(head) * 5280.0, drags = List<F64>(), angles = List<F64>()
  for vehicle in train.vehicles {
    (tons, feet) = (F64(vehicle.weight), F64(vehicle.length))
    rear = front - sign * feet
    percent = sign * average(chart, rear, front, piece => F64(piece.percent))
    degrees = average(chart, rear, front, piece => F64(piece.degrees))
    drags.push(tons * (20.0 * percent + 0.8 * degrees + 0.6 + 0.01 * mph) + 80.0 + 0.07 * mph * mph)
    angles.push(degrees * feet / 200.0 * pi / 180.0)
    front = rear
  }

  // The code rounds each vehicle's drag to a pound, and a few totals too.
  tolerance = 2.0 * F64(train.vehicles.size) + 6.0
  drag = drags.sum()
  pulls = engines.map(engine => min(F64(engine.pull), 308.0 * F64(engine.horsepower) / mph))
  brakes = engines.map(engine => F64(engine.brake))
  if not balance.is_stalled() { expect drag <= pulls.sum() + tolerance }

  var efforts = List.filled(train.vehicles.size, 0.0)
  for at in 0..engines.size {
    if drag > 0.0 { efforts[at] = pulls[at] * min(1.0, drag / pulls.sum()) }
    if drag < 0.0 { efforts[at] = -brakes[at] * min(1.0, -drag / brakes.sum()) }
  }

  var force = 0.0
  for at, vehicle in train.vehicles {
    ahead = force
    force += efforts[at]
      - drags[at]
      + (drag - efforts.sum()) * F64(vehicle.weight) / F64(train.weight)
    expect (F64(balance.forces[at + 1]) - force).abs() <= tolerance

    sideways = max(ahead.abs(), force.abs()) * angles[at]
    slack = tolerance * angles[at] + sideways / 1e6 + 1.0
    expect (F64(balance.sideways_force(at)) - sideways).abs() <= slack

    ratio = F64(balance.sideways_force(at)) / (F64(vehicle.weight) * 2000.0 / 2.0)
    expect -1e-9 <= F64(balance.ratios[at]) - ratio < 0.001
  }
}

test "the largest train on the steepest, sharpest track doesn't overflow" {
  giant = Vehicle { id: "X1", weight: 1_000, length: each(10, 500) }
  engine = Engine { horsepower: 20_000, pull: 1_000_000, brake: 1_000_000 }
  engines = each(1, 9_999)
  train = Train(
    List.filled(engines, Locomotive { vehicle: giant, engine }),
    List.filled(10_000 - engines, giant),
  )

  mountain = line(2_000, [grade(0, 2_000, each(15, -15))], [curve(0, 2_000, 60)])
  expect Line { ..mountain, top_speed: 150 }.balance(train, 2_000).forces[0] == 0
}
