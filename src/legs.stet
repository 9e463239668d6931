// Divides a run into legs at its stops, and finds the cars that are aboard on each, and where they
// begin it.
import ./track { Feet, Milepost, Run, distance_behind, hundredth_of_a_mile, last_milepost_behind }
import ./train { Block, Train, Vehicle }

// The track from one stop to the next, which decides the cars that are aboard. It isn't a Run,
// since its train may have to begin farther back. `run_of` says where.
pub data Leg { from: Milepost, to: Milepost }

fn Leg.stop_to_stop(self) -> Run { Run { from: @from, to: @to } }

// One order's train on one leg, and the run that it's checked on, from where its cars stand.
pub data Working { run: Run, train: Train }

// Returns true if the head passes this milepost after it starts, and before it ends.
fn is_inside(run: Run, milepost: Milepost?) -> Bool {
  milepost is some(post) and 0 < run.steps_to(post) < run.steps_to(run.to)
}

// Says that these legs go from one end of the run to the other, with no gap and no turning back.
pub spec fn divide(legs: [Leg], run: Run) -> Bool {
  legs.size > 0
    and legs[0].from == run.from
    and legs[legs.size - 1].to == run.to
    and (every at in 1..legs.size { legs[at - 1].to == legs[at].from })
    and (every leg in legs { run.has(leg.from) and run.has(leg.to) })
    and (legs.size == 1 or every leg in legs { run.steps_to(leg.from) < run.steps_to(leg.to) })
}

pub spec fn is_nonstop(leg: Leg, cars: [Vehicle]) -> Bool {
  every car in cars {
    not is_inside(leg.stop_to_stop(), car.pick_up)
      and not is_inside(leg.stop_to_stop(), car.set_out)
  }
}

// Returns the legs in running order.
pub fn of(run: Run, cars: [Vehicle]) -> List<Leg> {
  claim divide(result, run)

  // The train never runs past a place where a car joins or leaves, and it stops nowhere else.
  claim every leg in result { is_nonstop(leg, cars) }
  claim every leg in result[1..] { has_work_at(cars, leg.from) }

  ends = [run.from] + in_running_order(run, stops(run, cars)) + [run.to]

  // The ends are in order, and every car's stop is one of them, so none is between two neighbors.
  prove every at, end in ends {
    every before in 0..at { run.steps_to(ends[before]) <= run.steps_to(end) }
  }

  prove every car in cars {
    (if car.pick_up is some(stop) { has_work_at(cars, stop) } else { true })
      and (if car.set_out is some(stop) { has_work_at(cars, stop) } else { true })
  }

  prove every stop: Milepost {
    if is_inside(run, stop) and has_work_at(cars, stop) { ends.has(stop) }
  }

  List.filled_by(ends.size - 1, at => Leg { from: ends[at], to: ends[at + 1] })
}

spec fn has_work_at(cars: [Vehicle], milepost: Milepost) -> Bool {
  any car in cars { car.pick_up == milepost or car.set_out == milepost }
}

fn stops(run: Run, cars: [Vehicle]) -> List<Milepost> {
  claim every stop: Milepost {
    result.has(stop) == (is_inside(run, stop) and has_work_at(cars, stop))
  }

  var found = List<Milepost>()
  for car in cars {
    if car.pick_up is some(stop) and is_inside(run, stop) { found.push(stop) }
    if car.set_out is some(stop) and is_inside(run, stop) { found.push(stop) }
  }

  found
}

// Returns each of these mileposts once.
fn in_running_order(run: Run, take mileposts: List<Milepost>) -> List<Milepost> {
  claim every milepost: Milepost { result.has(milepost) == (old mileposts).has(milepost) }
  claim every at, milepost in result {
    every before in 0..at { run.steps_to(result[before]) < run.steps_to(milepost) }
  }

  mileposts.sort()
  mileposts.dedup()
  prove every at, milepost in mileposts {
    every before in 0..at { mileposts[before] < milepost }
  }

  if run.to < run.from { mileposts.reverse() }
  mileposts
}

// Returns true if the car has joined by the leg's start, and doesn't leave before its end.
pub fn is_aboard(car: Vehicle, leg: Leg) -> Bool {
  run = leg.stop_to_stop()
  run.steps_to(car.pick_up else run.from) <= 0
    and run.steps_to(car.set_out else run.to) >= run.steps_to(run.to)
}

pub fn cars_aboard(blocks: [Block], leg: Leg) -> List<Vehicle> {
  // It's the whole order, without the cars that aren't aboard.
  claim result == blocks.flat_map(block => block.cars).filter(car => is_aboard(car, leg))

  // The search calls this for every order, and one list is quicker than a list for each block.
  var aboard = List<Vehicle>()
  aboard.reserve(blocks.sum(block => block.cars.size))
  for at, block in blocks {
    // It has the cars that are aboard from the blocks so far.
    invariant aboard == blocks[..at].flat_map(each => each.cars).filter(car => is_aboard(car, leg))

    spec ahead = aboard
    for place, car in block.cars {
      invariant aboard == ahead + block.cars[..place].filter(each => is_aboard(each, leg))

      if is_aboard(car, leg) { aboard.push(car) }
    }
  }

  aboard
}

pub spec fn stays(car: Vehicle, arriving: Leg, leaving: Leg) -> Bool {
  is_aboard(car, arriving) and is_aboard(car, leaving)
}

// Returns how far a car that's behind these moves up in the train at a stop, in tenths of a foot.
// That's the length ahead of it on arriving, less that on leaving.
pub spec fn moved_up(ahead: [Vehicle], arriving: Leg, leaving: Leg) -> Int {
  ahead.filter(car => is_aboard(car, arriving)).sum(car => car.length.units)
    - ahead.filter(car => is_aboard(car, leaving)).sum(car => car.length.units)
}

// Says that no car that stays aboard moves up by more than this, and that one does by just this,
// unless it's 0.
spec fn is_most_moved_up(most: Int, cars: [Vehicle], arriving: Leg, leaving: Leg) -> Bool {
  most >= 0
    and (every at, car in cars {
      not stays(car, arriving, leaving) or moved_up(cars[..at], arriving, leaving) <= most
    })
    and (most == 0 or any at, car in cars {
      stays(car, arriving, leaving) and moved_up(cars[..at], arriving, leaving) == most
    })
}

// Returns how far a milepost is behind the stop that begins this leg, in tenths of a foot.
spec fn behind_the_stop(leg: Leg, milepost: Milepost) -> Int {
  distance_behind(leg.stop_to_stop(), leg.from, milepost)
}

// Returns the run that's checked for one of these legs. It begins where the leg's cars stand, which
// is behind the stop if the locomotives have to back up to them.
pub fn run_of(legs: [Leg], at: Size, blocks: [Block]) -> Run {
  // It has the whole leg, and the first one has no more.
  claim result.to == legs[at].to and behind_the_stop(legs[at], result.from) >= 0
  claim at > 0 or result == legs[0].stop_to_stop()

  // It begins as far back as any car moves up, unless the mileposts run out.
  spec cars = blocks.flat_map(block => block.cars)
  claim at == 0
    or result.from == last_milepost_behind(legs[at].stop_to_stop())
    or every place, car in cars {
      not stays(car, legs[at - 1], legs[at])
        or moved_up(cars[..place], legs[at - 1], legs[at]) <= behind_the_stop(legs[at], result.from)
    }

  // A hundredth of a mile less wouldn't do.
  claim result == legs[at].stop_to_stop() or any place, car in cars {
    stays(car, legs[at - 1], legs[at])
      and moved_up(cars[..place], legs[at - 1], legs[at])
        > behind_the_stop(legs[at], result.from) - hundredth_of_a_mile()
  }

  run = legs[at].stop_to_stop()
  if at == 0 { run } else { run.backed_up(most_moved_up(blocks, legs[at - 1], legs[at])) }
}

// Returns the most that any car that stays aboard moves up in the train at a stop, or 0 if none
// does.
fn most_moved_up(blocks: [Block], arriving: Leg, leaving: Leg) -> Feet {
  claim is_most_moved_up(result.units, blocks.flat_map(block => block.cars), arriving, leaving)

  var most: Feet = 0, moved: Feet = 0
  for at, block in blocks {
    invariant moved.units == moved_up(blocks[..at].flat_map(each => each.cars), arriving, leaving)
    invariant is_most_moved_up(
      most.units,
      blocks[..at].flat_map(each => each.cars),
      arriving,
      leaving,
    )

    spec ahead = blocks[..at].flat_map(each => each.cars)
    for place, car in block.cars {
      invariant moved.units == moved_up(ahead + block.cars[..place], arriving, leaving)
      invariant is_most_moved_up(most.units, ahead + block.cars[..place], arriving, leaving)

      match (is_aboard(car, arriving), is_aboard(car, leaving)) {
        (true, true) => most = max(most, moved)
        (true, false) => moved += car.length
        (false, true) => moved -= car.length
        (false, false) => {}
      }
    }
  }

  most
}

// Says that the leg is on the part of the run from the car's pick-up to its set-out.
pub spec fn rides(car: Vehicle, leg: Leg, run: Run) -> Bool {
  (start, end) = (car.pick_up else run.from, car.set_out else run.to)
  if run.from <= run.to {
    start <= leg.from and leg.to <= end
  } else {
    start >= leg.from and leg.to >= end
  }
}

pub proof fn aboard_while_it_rides(legs: [Leg], run: Run) {
  require divide(legs, run)
  claim every leg in legs {
    every car: Vehicle { is_aboard(car, leg) == rides(car, leg, run) }
  }
}

// The cars that aren't set out at a stop are just those that leave it and weren't picked up there.
pub proof fn stays_through_a_stop(car: Vehicle, before: Leg, after: Leg) {
  require before.to == after.from
  require before.from < before.to < after.to or before.from > before.to > after.to
  require every leg in [before, after] {
    not is_inside(leg.stop_to_stop(), car.pick_up)
      and not is_inside(leg.stop_to_stop(), car.set_out)
  }

  claim (is_aboard(car, before) and car.set_out != after.from)
    == (is_aboard(car, after) and car.pick_up != after.from)
}
