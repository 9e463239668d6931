// Finds the hills that a train can't take whole, and the cuts in which it can take them.
import ./job { Job }
import ./journey { Journey }
import ./spans { Span }
import ./survey { Survey }
import ./track { Feet, Milepost, distance_behind, hundredth_of_a_mile }
import ./train { Train, Vehicle, total_length }

// Trying every split takes time with the cube of this. Real grain trains are shorter.
const most_cars_for_every_split = 300

pub type Cut = List<Vehicle>

pub type Remedy =
  | split(List<Cut>)  // All the locomotives take each cut over in turn.
  | stuck(Vehicle)    // They can't take even this one car.
  | no_cars           // They have no cars on this leg, and fail by themselves.

// The span is of the readings from the hill's first failure to its last.
pub data Hill { span: Span, remedy: Remedy }

// An order's hills, with a list for each leg.
pub type HillsByLeg = List<List<Hill>>

spec fn has_no_split(by_leg: HillsByLeg) -> Bool {
  any hills in by_leg {
    any hill in hills { hill.remedy is not :split(_) }
  }
}

spec fn trips_back(hill: Hill) -> Int {
  if hill.remedy is :split(cuts) { cuts.size - 1 } else { 0 }
}

spec fn all_trips_back(by_leg: [List<Hill>]) -> Int { by_leg.sum(hills => hills.sum(trips_back)) }

// Compares two orders by their hills. One that can't be split takes more trips than any that can,
// and two that can't are equal.
pub spec fn takes_more_trips(by_leg: HillsByLeg, others: HillsByLeg) -> Bool {
  not has_no_split(others)
    and (has_no_split(by_leg) or all_trips_back(by_leg) > all_trips_back(others))
}

// Returns the cuts less one, over all the hills, or none if one of them has no split.
pub fn extra_trips(by_leg: HillsByLeg) -> Int? {
  claim (result is none) == has_no_split(by_leg)
  claim if result is some(trips) { trips == all_trips_back(by_leg) }

  var trips = 0
  for hills in by_leg {
    for hill in hills {
      :split(cuts) = hill.remedy else return none
      trips += cuts.size - 1
    }
  }

  trips
}

// Each leg is split by itself, so no hill reaches across a stop.
pub fn hills_by_leg(job: Job, order: Journey) -> HillsByLeg {
  claim result.size == order.surveys.size
  claim every at, checked in order.surveys { result[at] == hills(job, checked) }

  // An order that passes isn't split, and no order takes fewer trips than that.
  claim all_trips_back(result) >= 0
  claim if order.has_no_fault() {
    every found in result { found.is_empty() }
  }

  order.surveys.map(checked => hills(job, checked))
}

// Says whether a hill's cuts have to pass at reading `at`. They do from a train's length before the
// last good position to the first good one beyond, and the readings are a hundredth of a mile
// apart.
pub spec fn is_on_hill(whole: Train, span: Span, at: Int) -> Bool {
  length = whole.vehicles.sum(vehicle => vehicle.length.units)
  at <= span.last + 1 and (span.first - 1 - (at + 1)) * hundredth_of_a_mile() < length
}

spec fn length_of(cars: [Vehicle]) -> Int { cars.sum(car => car.length.units) }

// Says that a cut gets to where the whole train's head is when it's split, from where it stands
// behind the cuts ahead of it. That may be short of the run's first milepost.
spec fn pulls_up(job: Job, split_point: Milepost, ahead: [Cut], cut: [Vehicle]) -> Bool {
  every head: Milepost {
    if 0 <= distance_behind(job.line.run, split_point, head) <= ahead.sum(length_of) {
      survey.is_safe(job.line.balance(Train(job.locomotives, cut), head), job.limits)
    }
  }
}

// Failures within a train's length of each other are one hill, as it couldn't couple up between.
pub fn hills(job: Job, checked: Survey) -> List<Hill> {
  // No position that fails is left out.
  claim every at, reading in checked.readings {
    reading.passes(checked.limits) or any hill in result { hill.span.first <= at <= hill.span.last }
  }

  // Each hill begins and ends with a failure, so a train that passes is never split.
  claim every hill in result {
    every at in [hill.span.first, hill.span.last] {
      at < checked.readings.size and not checked.readings[at].passes(checked.limits)
    }
  }

  claim every hill in result {
    hill.remedy == remedy(
      job,
      checked.train.vehicles[job.locomotives.size..],
      positions_for_cuts(checked, hill.span),
      split_point_of(checked, hill.span),
    )
  }

  // No order takes fewer trips than one that isn't split.
  claim result.sum(trips_back) >= 0

  // The locomotives are blamed just when they're the whole train.
  claim every hill in result {
    (hill.remedy is :no_cars) == (checked.train.vehicles.size == job.locomotives.size)
  }

  // A split has every car in one cut, and every cut gets over the whole hill.
  claim every hill in result {
    if hill.remedy is :split(cuts) {
      cuts.flat_map(cut => cut) == checked.train.vehicles[job.locomotives.size..]
        and every cut in cuts {
          every at, reading in checked.readings {
            if is_on_hill(checked.train, hill.span, at) {
              survey.is_safe(
                job.line.balance(Train(job.locomotives, cut), reading.head),
                job.limits,
              )
            }
          }
        }
    }
  }

  // The train is split at its last good position, and no cut is left stranded behind that.
  claim every hill in result {
    if hill.remedy is :split(cuts) {
      every at, cut in cuts {
        pulls_up(job, checked.readings[max(hill.span.first - 1, 0)].head, cuts[..at], cut)
      }
    }
  }

  // It only gives up over one of the train's cars, which fails by itself on the hill, or on its way
  // there from where the cars stand.
  claim every hill in result {
    if hill.remedy is :stuck(car) {
      checked.train.vehicles[job.locomotives.size..].has(car) and any head: Milepost {
        not survey.is_safe(job.line.balance(Train(job.locomotives, [car]), head), job.limits)
          and (0
              <= distance_behind(job.line.run, split_point_of(checked, hill.span), head)
              <= length_of(checked.train.vehicles[job.locomotives.size..])
            or any at, reading in checked.readings {
              is_on_hill(checked.train, hill.span, at) and reading.head == head
            })
      }
    }
  }

  failures = spans.of(checked.readings.map(reading => not reading.passes(checked.limits)))
  cars = checked.train.vehicles[job.locomotives.size..]
  spans.joined(failures, checked.steps_to_pass()).map(span => Hill {
    span,
    remedy: remedy(job, cars, positions_for_cuts(checked, span), split_point_of(checked, span)),
  })
}

// Returns where the whole train's head is when it's split.
fn split_point_of(checked: Survey, span: Span) -> Milepost {
  checked.readings[max(span.first - 1, 0)].head
}

// The whole train is split just short of the span, so its last cut starts up to a train's length
// before that. Its first cut has to go on to where the whole train can stand again.
fn positions_for_cuts(checked: Survey, span: Span) -> List<Milepost> {
  claim every at, reading in checked.readings {
    if is_on_hill(checked.train, span, at) { result.has(reading.head) }
  }

  claim every head in result {
    any at, reading in checked.readings {
      is_on_hill(checked.train, span, at) and reading.head == head
    }
  }

  first = max(span.first - 1 - checked.steps_to_pass(), 0)
  last = min(span.last + 1, checked.readings.size - 1)
  checked.readings[first..=last].map(reading => reading.head)
}

// Returns the positions that a cut goes through to reach the split point, from behind the cuts
// ahead.
fn approach(job: Job, split_point: Milepost, ahead: [Cut]) -> List<Milepost> {
  claim every head: Milepost {
    result.has(head)
      == (0 <= distance_behind(job.line.run, split_point, head) <= ahead.sum(length_of))
  }

  length = Feet.units(ahead.sum(cut => total_length(cut).units))
  job.line.run.positions_behind(split_point, length)
}

spec fn is_safe_on(job: Job, cut: [Vehicle], positions: [Milepost]) -> Bool {
  every head in positions {
    survey.is_safe(job.line.balance(Train(job.locomotives, cut), head), job.limits)
  }
}

spec fn all_get_over(job: Job, cuts: [Cut], positions: [Milepost], split_point: Milepost) -> Bool {
  every at, cut in cuts {
    is_safe_on(job, cut, positions) and pulls_up(job, split_point, cuts[..at], cut)
  }
}

fn first_failure(job: Job, cut: [Vehicle], positions: [Milepost]) -> Milepost? {
  claim (result is none) == is_safe_on(job, cut, positions)

  consist = Train(job.locomotives, cut)
  positions.first_where(head => not survey.read(job.line, consist, head).passes(job.limits))
}

fn gets_over(job: Job, cut: [Vehicle], positions: [Milepost]) -> Bool {
  claim result == is_safe_on(job, cut, positions)

  first_failure(job, cut, positions) is none
}

spec fn is_sound(
  job: Job,
  advice: Remedy,
  cars: [Vehicle],
  positions: [Milepost],
  split_point: Milepost,
) -> Bool {
  match advice {
    // Every car is in one cut, in the same order, and every cut passes at every position.
    :split(cuts) =>
      cuts.flat_map(cut => cut) == cars and all_get_over(job, cuts, positions, split_point)
    :stuck(car) => cars.has(car) and any head: Milepost {
      not survey.is_safe(job.line.balance(Train(job.locomotives, [car]), head), job.limits)
        and (positions.has(head)
          or 0 <= distance_behind(job.line.run, split_point, head) <= length_of(cars))
    }
    :no_cars => cars.size == 0
  }
}

fn remedy(job: Job, cars: [Vehicle], positions: [Milepost], split_point: Milepost) -> Remedy {
  claim is_sound(job, result, cars, positions, split_point)
  claim (result is :no_cars) == cars.is_empty()

  if cars.is_empty() { return :no_cars }

  var found = front_first(job, cars, positions, split_point)
  if cars.size <= most_cars_for_every_split {
    most = if found is :split(cuts) { cuts.size - 1 } else { cars.size }
    if fewest_cuts(job, cars, positions, split_point, most) is some(fewer) { found = :split(fewer) }
  }

  :split(uneven) = found else return found

  // As many trips leave more to spare if the weight is shared evenly.
  even = even_cuts(cars, uneven.size)
  for at, cut in even {
    invariant all_get_over(job, even[..at], positions, split_point)

    if not gets_over(job, cut, positions + approach(job, split_point, even[..at])) {
      return :split(uneven)
    }
  }

  :split(even)
}

// Quickly splits the train from the front, and lengthens each cut until one more car is too many.
fn front_first(job: Job, cars: [Vehicle], positions: [Milepost], split_point: Milepost) -> Remedy {
  claim is_sound(job, result, cars, positions, split_point) and result is not :no_cars

  var longest = List<Cut>(), taken = 0
  while taken < cars.size {
    invariant longest.sum(length_of) == length_of(cars[..taken])
    invariant all_get_over(job, longest, positions, split_point)

    size = longest_cut(job, cars[taken..], positions + approach(job, split_point, longest))
    prove cars[taken..][..1] == [cars[taken]]  // A cut of one car is that car by itself.
    prove length_of(cars[..taken]) <= length_of(cars)
    if size == 0 { return :stuck(cars[taken]) }
    longest.push(cars[taken..taken + size])
    taken += size
  }

  :split(longest)
}

// Returns a split with as few cuts as there can be, or none if that's over `most`. It can beat
// `front_first` because a long cut's rear may push it through a dip where a short one fails.
fn fewest_cuts(
  job: Job,
  cars: [Vehicle],
  positions: [Milepost],
  split_point: Milepost,
  most: Int,
) -> List<Cut>? {
  claim if result is some(cuts) {
    cuts.flat_map(cut => cut) == cars and all_get_over(job, cuts, positions, split_point)
  }

  // Each start is the first cuts of a split. No two take as many cars, and fewer cuts come first.
  var starts: List<List<Cut>> = [[]], is_reached = List.filled(cars.size + 1, false)

  // Where earlier cuts failed, most recent first. Most cuts fail at one of the first few.
  var telling = List<Milepost>()
  var next = 0
  while next < starts.size {
    invariant every ahead in starts { is_a_start(job, ahead, cars, positions, split_point) }

    ahead = copy starts[next]
    next += 1
    taken = ahead.sum(cut => cut.size)
    if ahead.size >= most { continue }

    for end in taken + 1..cars.size + 1 {
      invariant every each in starts { is_a_start(job, each, cars, positions, split_point) }

      // The last cut that's allowed has to take all that's left.
      if is_reached[end] or (ahead.size + 1 == most and end < cars.size) { continue }

      cut = cars[taken..end]
      if not gets_over(job, cut, telling) { continue }
      if first_failure(job, cut, positions) is some(head) {
        telling.insert(0, head)
      } else if gets_over(job, cut, approach(job, split_point, ahead)) {
        prove pulls_up(job, split_point, ahead, cut)
        prove all_get_over(job, ahead + [cut], positions, split_point)
        prove is_a_start(job, ahead + [cut], cars, positions, split_point)
        if end == cars.size { return ahead + [cut] }
        is_reached[end] = true
        starts.push(ahead + [cut])
      }
    }
  }

  none
}

// Says that these cuts take the first of the cars over.
spec fn is_a_start(
  job: Job,
  cuts: [Cut],
  cars: [Vehicle],
  positions: [Milepost],
  split_point: Milepost,
) -> Bool {
  taken = cuts.sum(cut => cut.size)
  taken <= cars.size
    and cuts.flat_map(cut => cut) == cars[..taken]
    and all_get_over(job, cuts, positions, split_point)
}

// Returns a number of cars from the front that gets over, while one more wouldn't.
fn longest_cut(job: Job, cars: [Vehicle], positions: [Milepost]) -> Size {
  claim result <= cars.size
  claim result == 0 or gets_over(job, cars[..result], positions)
  claim result == cars.size or gets_over(job, cars[..result + 1], positions) returns _
  claim result == cars.size or not gets_over(job, cars[..result + 1], positions)

  var enough = 0, too_many = cars.size + 1
  while too_many - enough > 1 {
    // Doubling keeps the trials short when a long train needs many cuts.
    size = min(2 * enough + 1, (enough + too_many) / 2)
    if gets_over(job, cars[..size], positions) { enough = size } else { too_many = size }
  }

  enough
}

// Returns at most `count` cuts of about equal weight.
fn even_cuts(cars: [Vehicle], count: Size) -> List<Cut> {
  claim result.flat_map(cut => cut) == cars

  total = cars.sum(car => car.weight.units)
  var cuts = List<Cut>(), start = 0, weight_ahead = 0
  for at, car in cars {
    invariant start <= at and cuts.flat_map(cut => cut) == cars[..start]

    // A car begins a new cut if its middle is past the open cut's share of the weight.
    middle = weight_ahead + car.weight.units / 2
    if at > start and middle * count >= total * (cuts.size + 1) {
      cuts.push(cars[start..at])
      start = at
    }

    weight_ahead += car.weight.units
  }

  cuts.push(cars[start..])
  cuts
}
