import random
import ./balance { Line, Ratio }
import ./samples { curve, empties, grade, line, loads, locomotive, roomy }
import ./survey { Limits }
import ./track { Curve, Grade, Miles, Run, Slope }
import ./train { Block, Engine, Locomotive, Rating, Tons }

// Makes a job with one locomotive and one block.
fn job_of(
  cars: [Vehicle],
  route: Line,
  limits: Limits = roomy,
  pull: Rating = locomotive().engine.pull,
) -> Job {
  Job {
    line: route,
    limits,
    locomotives: [Locomotive { ..locomotive(), engine: Engine { ..locomotive().engine, pull } }],
    blocks: [Block { destination: "A", cars }],
  }
}

// These jobs have no stops, and so one leg.
fn surveyed(job: Job) -> Survey {
  Survey(job.line, job.working(job.legs(), 0, job.blocks), job.limits)
}

fn hills_of(
  cars: [Vehicle],
  grades: [Grade],
  curves: [Curve] = [],
  limits: Limits = roomy,
) -> List<Hill> {
  job = job_of(cars, line(4, grades, curves), limits)
  hills(job, surveyed(job))
}

fn cut_sizes(hill: Hill) -> List<Int> {
  :split(cuts) = hill.remedy else return []
  cuts.map(cut => cut.size)
}

// One locomotive can take 12 loads up 3%, and 19 up 2%.

test "a train that makes the hill isn't split" {
  expect hills_of(loads("C", 12), [grade(1, 2, 3)]) == []
}

test "each hill gets as many even cuts as it needs" {
  found = hills_of(loads("C", 30), [grade(0.5, 1.5, 3), grade(3, 4, 2)])
  expect found.map(cut_sizes) == [[10, 10, 10], [15, 15]]
  expect hills_of(loads("C", 24), [grade(1, 2, 3)]).map(cut_sizes) == [[12, 12]]
  expect hills_of(loads("C", 25), [grade(1, 2, 3)]).map(cut_sizes) == [[8, 9, 8]]
}

test "two hills with no room between them are taken as one" {
  expect hills_of(loads("C", 20), [grade(1, 1.5, 3), grade(1.65, 2.2, 3)]).size == 1
  expect hills_of(loads("C", 20), [grade(1, 1.5, 3), grade(2.5, 3, 3)]).size == 2
}

test "a hill that would break a coupler is split too" {
  found = hills_of(loads("C", 20), [grade(1, 2, 1)], limits: Limits { ..roomy, coupler: 30_000 })
  expect found.map(cut_sizes) == [[10, 10]]
}

test "uneven cuts are kept when even ones would drag an empty off the curve" {
  cars = empties("E", 1) + loads("C", 15)
  limits = Limits { ..roomy, sideways: 0.025 }
  found = hills_of(cars, [grade(1, 2, 1)], [curve(1.4, 1.6, 10)], limits)

  // With three loads behind it, the empty's ratio is 0.021. With four, it's 0.027.
  expect found.map(cut_sizes) == [[4, 12]]
}

test "a long cut is used if it gets through a dip where a shorter one wouldn't" {
  // Climbing out of the dip, 4 to 14 loads drag the empty off the curve. With 15 to 18, the last of
  // them are still on the way down, and push.
  dip = [grade(0.7, 1, 2), grade(1, 1.1, -2), grade(1.1, 1.2, 3)]
  cars = empties("A", 1) + loads("B", 18) + empties("C", 1) + loads("D", 18)
  found = hills_of(cars, dip, [curve(1.1, 1.2, 10)], Limits { ..roomy, sideways: 0.06 })
  expect found.map(cut_sizes) == [[19, 19]]
}

test "every split is tried for 300 cars, and a longer train is split the quick way" {
  // The hill is the one above. The quick way stops the first cut at four cars, which costs a trip.
  dip = [grade(0.7, 1, 2), grade(1, 1.1, -2), grade(1.1, 1.2, 3)]
  (count, trips) = each((300, 16), (301, 17))
  cars = empties("A", 1) + loads("B", 18) + empties("C", 1) + loads("D", count - 20)
  found = hills_of(cars, dip, [curve(1.1, 1.2, 10)], Limits { ..roomy, sideways: 0.06 })
  expect found.map(hill => cut_sizes(hill).size) == [trips]
}

test "a hill that's too steep for any cut names the car" {
  cars = empties("E", 1) + loads("C", 2)
  expect hills_of(cars, [grade(1, 2, 15)]).map(hill => hill.remedy) == [:stuck(cars[1])]
}

test "locomotives that fail with no cars have no split" {
  job = job_of(loads("C", 1), line(4, [grade(1, 2, 3)], []), pull: 9_000)
  found = hills(job, Survey(job.line, job.working(job.legs(), 0, []), roomy))
  expect found.map(hill => hill.remedy) == [:no_cars] and extra_trips([found]) is none
}

test "the cuts are sized for the steepest part, wherever on the hill it is" {
  steep_first = [grade(1, 1.4, 3), grade(1.4, 3, 2)]
  steep_last = [grade(1, 2.6, 2), grade(2.6, 3, 3)]
  expect hills_of(loads("C", 30), each(steep_first, steep_last)).map(cut_sizes) == [[10, 10, 10]]
}

test "the cuts have to climb out of a dip that the whole train's head has already left" {
  // The whole train is helped by its cars on the way down, and only stalls once they're at the
  // bottom. By then a cut of half its length would be clear of the dip, and so would seem to pass.
  found = hills_of(loads("C", 30), [grade(1, 1.12, -8), grade(1.12, 1.24, 8)])
  expect found.size == 1 and found[0].span.first > 140

  // 90,000 lb lifts about 560 tons at 8%, which is the locomotive and three loads.
  expect cut_sizes(found[0]) == List.filled(10, 3)
}

test "a cut that stands behind the run's first milepost has to climb from there" {
  // The head starts 792 ft past the top of a 3% hill, so the last 18 loads are still on it.
  (hill, run) =
    each((grade(1, 2, 3), Run { from: 2.15, to: 4 }), (grade(2, 3, -3), Run { from: 1.85, to: 0 }))

  job = job_of(loads("C", 30), Line { ..line(4, [hill], []), run })

  // Halves won't do, as the second would have 15 loads on the hill.
  expect hills(job, surveyed(job)).map(cut_sizes) == [[26, 4]]
}

test "cuts are checked from a train's length before the hill to just past it, within the run" {
  // This train is 1,270 ft long, which is just over 0.24 miles.
  checked = surveyed(job_of(loads("C", 20), line(4, [], [])))
  (span, from, to) = each(
    (Span { first: 100, last: 200 }, 74, 201),
    (Span { first: 10, last: 10 }, 0, 11),
    (Span { first: 0, last: 400 }, 0, 400),
  )

  expect positions_for_cuts(checked, span).map(head => head.units)
    == List.filled_by(to - from + 1, at => from + at)
}

test "a car that's stuck by itself may get over a hump with others pushing behind it" {
  percents = [-3, -2, -2, 1, -4, 3, 0, -4, 4, -3]
  humps = List.filled_by(10, at => {
    grade(Miles.units(3 * at), Miles.units(3 * at + 3), Slope(percents[at]))
  })

  tons = [110, 37, 53, 77, 94, 36, 59, 84]
  cars = List.filled_by(8, at => Vehicle { id: "C{at}", weight: Tons(tons[at]), length: 60 })
  job = job_of(cars, line(0.5, humps, [curve(0.1, 0.2, 8)]), pull: 17_532)

  checked = surveyed(job)
  found = hills(job, checked)
  expect found.map(hill => cut_sizes(hill).size) == [2]

  positions = positions_for_cuts(checked, found[0].span)
  expect not gets_over(job, cars[..1], positions)
  expect gets_over(job, cars[..4], positions) and gets_over(job, cars[4..], positions)
}

// Makes a mixed train on short, sharp hills. It starts in the midst of them, in either direction.
fn random_job(seed: u32) -> Job {
  var rng = random.new(seed)
  posts = List.filled_by(11, at => Miles.units(at * 8))
  grades = List.filled_by(10, at => grade(posts[at], posts[at + 1], Slope(rng.between(-4, 4))))
  curves = List.filled_by(10, at => curve(posts[at], posts[at + 1], Slope(rng.below(3) * 5)))
  cars = List.filled_by(rng.between(4, 16), at => {
    Vehicle { id: "C{at}", weight: if rng.below(4) == 0 { 30 } else { 143 }, length: 60 }
  })

  run = Run { from: Miles.units(rng.between(10, 70)), to: posts[rng.below(2) * 10] }
  pull = rng.between(20_000, 60_000)
  limits = Limits { ..roomy, sideways: Ratio.units(rng.between(20, 90)) }
  job_of(cars, Line { ..line(1, grades, curves), run }, limits, pull)
}

test "each cut can go all the way from where it stands to the far side of its hill" (seed: u32) {
  job = random_job(seed)
  checked = surveyed(job)
  heads = checked.readings.map(reading => reading.head.units)
  forward = if job.line.run.to == 0 { -1 } else { 1 }
  for hill in hills(job, checked) {
    :split(cuts) = hill.remedy else continue
    (split_point, end) =
      (heads[max(hill.span.first - 1, 0)], heads[min(hill.span.last + 1, heads.size - 1)])
    var cars_ahead = 0
    for cut in cuts {
      for step in -(cars_ahead * 600 / 528)..=(end - split_point).abs() {
        head = Milepost.of(Miles.units(split_point + step * forward)) else continue
        expect survey.read(job.line, Train(job.locomotives, cut), head).passes(job.limits)
      }

      cars_ahead += cut.size
    }
  }
}

// Tries every cut, and returns how few can take the train over, or none if there's no split.
fn plain_fewest(job: Job, checked: Survey, span: Span) -> Int? {
  cars = job.blocks[0].cars
  split_point = checked.readings[max(span.first - 1, 0)].head.units
  forward = if job.line.run.to == 0 { -1 } else { 1 }
  var fewest = Map.of_pairs([(0, 0)])  // By how many cars have been taken.
  for start in 0..cars.size {
    before = fewest.get(start) else continue
    heads = positions_for_cuts(checked, span)
      + List
        .filled_by(start * 600 / 528 + 1, step => Miles.units(split_point - step * forward))
        .filter_map(head => Milepost.of(head))

    for end in start + 1..=cars.size {
      if gets_over(job, cars[start..end], heads) {
        fewest[end] = min(before + 1, fewest.get(end) else cars.size)
      }
    }
  }

  fewest.get(cars.size)
}

test "a hill has as few cuts as it can, and is given up only if it has no split" (seed: u32) {
  job = random_job(seed)
  checked = surveyed(job)
  for hill in hills(job, checked) {
    count = if hill.remedy is :split(cuts) { some(cuts.size) } else { none }
    expect count == plain_fewest(job, checked, hill.span)
  }
}
