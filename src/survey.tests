import random
import ./samples { curve, empties, grade, line, loads, locomotive, roomy }
import ./track

fn whole_run(route: Line, train: Train, limits: Limits) -> Survey {
  Survey(route, Working { run: route.run, train }, limits)
}

test "a coupler passes at its limit, and fails one pound over it, pulled or pushed" {
  train = Train([locomotive()], loads("C", 3))
  (percent, force) = each((1, 3 * 2_157), (-1, 3 * 1_843))
  hill = line(1, [grade(0.2, 0.8, track.Slope(percent))], [])
  expect whole_run(hill, train, Limits { ..roomy, coupler: force }).passes()
  expect not whole_run(hill, train, Limits { ..roomy, coupler: force - 1 }).passes()
}

test "an empty ahead of the loads is dragged sideways, and one behind them isn't" {
  hill = line(2, [grade(0, 2, 1)], [curve(1, 1.2, 10)])
  limits = Limits { ..roomy, sideways: 0.1 }
  ahead = Train([locomotive()], empties("E", 1) + loads("C", 30))
  behind = Train([locomotive()], loads("C", 30) + empties("E", 1))
  expect whole_run(hill, behind, limits).passes() and not whole_run(hill, ahead, limits).passes()

  reading = read(hill, ahead, 1.1)
  expect reading.ratio_at == 1 and reading.force_at == 1
  expect reading.passes(Limits { ..roomy, sideways: reading.ratio })
  expect not reading.passes(Limits { ..roomy, sideways: reading.ratio - 0.001 })
}

test "each stall is found, even one that lasts to the end of the run" {
  hills = line(4, [grade(1, 2, 3), grade(3, 4, 3)], [])
  survey = whole_run(hills, Train([locomotive()], loads("C", 20)), roomy)

  // 87,000 lb lifts 1,450 tons at 3%, which is the locomotive and 12.5 cars, or 820 ft of train.
  // It moves again when 14.5 cars, or 870 ft of its 1,270, are left on the hill.
  expect survey.spans(:stall) == [Span { first: 116, last: 207 }, Span { first: 316, last: 400 }]
  expect survey.spans(:coupler) == [] and not survey.passes()
}

test "the spots are readings from the run, and begin with its very worst" (seed: u32) {
  var rng = random.new(seed)
  posts = List.filled_by(7, at => track.Miles.units(at * 20))
  grades = List.filled_by(6, at => grade(posts[at], posts[at + 1], track.Slope(rng.between(-2, 2))))
  survey =
    whole_run(line(1.2, grades, []), Train([locomotive()], loads("C", rng.between(1, 8))), roomy)
  spots = survey.worst_spots(3, reading => reading.force.abs())
  expect spots.all(spot => survey.readings.has(spot))
    and Set.of(spots.map(spot => spot.head.units)).size == spots.size
  expect spots.map(spot => -spot.force.abs()).is_sorted()
  expect spots[0].force.abs() == survey.readings.map(reading => reading.force.abs()).max()
}

test "a curve is a spot only if it's over a third as bad as the worst" {
  bends = [curve(1, 1.2, 12), curve(2, 2.2, 5), curve(3, 3.2, 4)]
  survey = whole_run(line(4, [grade(0, 4, 1)], bends), Train([locomotive()], loads("C", 20)), roomy)
  expect survey.worst_spots(9, reading => reading.ratio.units).map(spot => spot.head.to_int(:down))
    == [1, 2]
}

test "each curve is one spot, and the worst comes first" {
  bends = [curve(1, 1.2, 5), curve(2, 2.2, 10), curve(3, 3.2, 1), curve(4, 4.2, 7)]
  survey = whole_run(line(5, [grade(0, 5, 1)], bends), Train([locomotive()], loads("C", 20)), roomy)
  spots = survey.worst_spots(9, reading => reading.ratio.units)
  expect spots.map(spot => spot.head.to_int(:down)) == [2, 4, 1]
  expect survey.worst_spots(2, reading => reading.ratio.units) == spots[..2]
}
