// Finds the hills that a train can't take whole, and the cuts in which it can take them.
import ./job { Job }
import ./spans { Span }
import ./survey { Survey }
import ./track { Milepost, distance_behind }
import ./train { Train, Vehicle }

pub type Cut = List<Vehicle>

pub type Remedy =
  | split(List<Cut>)  // All the locomotives take each cut over in turn.
  | stuck(Vehicle)    // They can't take even this one car.

// The span is of the readings from the hill's first failure to its last.
pub data Hill { span: Span, remedy: Remedy }

// Says whether a hill's cuts have to pass at reading `at`. They do from a train's length before the
// last good position to the first good one beyond, and the readings are 52.8 feet apart.
pub spec fn is_on_hill(whole: Train, span: Span, at: Int) -> Bool {
  length = whole.vehicles.sum(vehicle => vehicle.length.units)
  at <= span.last + 1 and (span.first - 1 - (at + 1)) * 528 < length
}

// Says that a cut gets to where the whole train's head stopped, from where it stands behind the
// cuts ahead of it. That may be short of the run's first milepost.
spec fn pulls_up(job: Job, stop: Milepost, ahead: [Cut], cut: [Vehicle]) -> Bool {
  every head: Milepost {
    if 0
        <= distance_behind(job.line.run, stop, head)
        <= ahead.sum(cars => cars.sum(car => car.length.units)) {
      survey.is_safe(job.line.balance(Train(job.locomotives, cut), head), job.limits)
    }
  }
}

// Failures within a train's length of each other are one hill, as it couldn't couple up between.
pub fn hills(job: Job, checked: Survey) -> List<Hill> {
  // No position that fails is left out.
  claim every at, reading in checked.readings {
    reading.passes(checked.limits) or any hill in result { hill.span.first <= at <= hill.span.last }
  }

  // Each hill begins and ends with a failure, so a train that passes is never split.
  claim every hill in result {
    every at in [hill.span.first, hill.span.last] {
      at < checked.readings.size and not checked.readings[at].passes(checked.limits)
    }
  }

  claim every hill in result {
    hill.remedy == remedy(
      job,
      checked.train.vehicles[job.locomotives.size..],
      positions_for_cuts(checked, hill.span),
    )
  }

  // A split has every car in one cut, and every cut gets over the whole hill.
  claim every hill in result {
    if hill.remedy is :split(cuts) {
      cuts.flat_map(cut => cut) == checked.train.vehicles[job.locomotives.size..]
        and every cut in cuts {
          every at, reading in checked.readings {
            if is_on_hill(checked.train, hill.span, at) {
              survey.is_safe(
                job.line.balance(Train(job.locomotives, cut), reading.head),
                job.limits,
              )
            }
          }
        }
    }
  }

  // The train stops at its last good position, and no cut is left stranded behind that.
  claim every hill in result {
    if hill.remedy is :split(cuts) {
      every at, cut in cuts {
        pulls_up(job, checked.readings[max(hill.span.first - 1, 0)].head, cuts[..at], cut)
      }
    }
  }

  // It only gives up over one of the train's cars, which fails by itself somewhere on the hill.
  claim every hill in result {
    if hill.remedy is :stuck(car) {
      checked.train.vehicles[job.locomotives.size..].has(car)
        and any at, reading in checked.readings {
          is_on_hill(checked.train, hill.span, at)
            and not survey.is_safe(
              job.line.balance(Train(job.locomotives, [car]), reading.head),
              job.limits,
            )
        }
    }
  }

  failures = spans.of(checked.readings.map(reading => not reading.passes(checked.limits)))
  cars = checked.train.vehicles[job.locomotives.size..]
  spans.joined(failures, checked.steps_to_pass())
    .map(span => Hill { span, remedy: remedy(job, cars, positions_for_cuts(checked, span)) })
}

// The whole train stops just short of the span, so its last cut starts up to a train's length
// before that. Its first cut has to go on to where the whole train can stand again.
fn positions_for_cuts(checked: Survey, span: Span) -> List<Milepost> {
  claim every at, reading in checked.readings {
    if is_on_hill(checked.train, span, at) { result.has(reading.head) }
  }

  claim every head in result {
    any at, reading in checked.readings {
      is_on_hill(checked.train, span, at) and reading.head == head
    }
  }

  first = max(span.first - 1 - checked.steps_to_pass(), 0)
  last = min(span.last + 1, checked.readings.size - 1)
  checked.readings[first..=last].map(reading => reading.head)
}

fn gets_over(job: Job, cut: [Vehicle], positions: [Milepost]) -> Bool {
  claim result == every head in positions {
    survey.is_safe(job.line.balance(Train(job.locomotives, cut), head), job.limits)
  }

  consist = Train(job.locomotives, cut)
  positions.all(head => survey.read(job.line, consist, head).passes(job.limits))
}

fn remedy(job: Job, cars: [Vehicle], positions: [Milepost]) -> Remedy {
  // Every car is in one cut, in the same order, and every cut passes at every position.
  claim if result is :split(cuts) {
    cuts.flat_map(cut => cut) == cars and every cut in cuts { gets_over(job, cut, positions) }
  }

  claim if result is :stuck(car) {
    cars.has(car) and any head in positions {
      not survey.is_safe(job.line.balance(Train(job.locomotives, [car]), head), job.limits)
    }
  }

  var longest = List<Cut>(), taken = 0
  while taken < cars.size {
    size = longest_cut(job, cars[taken..], positions)
    prove cars[taken..][..1] == [cars[taken]]  // A cut of one car is that car by itself.
    if size == 0 { return :stuck(cars[taken]) }
    longest.push(cars[taken..taken + size])
    taken += size
  }

  // As many trips leave more to spare if the weight is shared evenly.
  even = even_cuts(cars, longest.size)
  :split(if even.all(cut => gets_over(job, cut, positions)) { even } else { longest })
}

// Returns a number of cars from the front that gets over, while one more wouldn't.
fn longest_cut(job: Job, cars: [Vehicle], positions: [Milepost]) -> Size {
  claim result <= cars.size
  claim result == 0 or gets_over(job, cars[..result], positions)
  claim result == cars.size or gets_over(job, cars[..result + 1], positions) returns _
  claim result == cars.size or not gets_over(job, cars[..result + 1], positions)

  var enough = 0, too_many = cars.size + 1
  while too_many - enough > 1 {
    // Doubling keeps the trials short when a long train needs many cuts.
    size = min(2 * enough + 1, (enough + too_many) / 2)
    if gets_over(job, cars[..size], positions) { enough = size } else { too_many = size }
  }

  enough
}

// Returns at most `count` cuts of about equal weight.
fn even_cuts(cars: [Vehicle], count: Size) -> List<Cut> {
  claim result.flat_map(cut => cut) == cars

  total = cars.sum(car => car.weight.units)
  var cuts = List<Cut>(), start = 0, weight_ahead = 0
  for at, car in cars {
    invariant start <= at and cuts.flat_map(cut => cut) == cars[..start]

    // A car begins a new cut if its middle is past the open cut's share of the weight.
    middle = weight_ahead + car.weight.units / 2
    if at > start and middle * count >= total * (cuts.size + 1) {
      cuts.push(cars[start..at])
      start = at
    }

    weight_ahead += car.weight.units
  }

  cuts.push(cars[start..])
  cuts
}
