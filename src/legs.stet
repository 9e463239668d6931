// Divides a run into legs at its stops, and finds the cars that are aboard on each.
import ./track { Milepost, Run }
import ./train { Block, Vehicle, cars_of }

// Returns true if the head passes this milepost after it starts, and before it ends.
pub fn is_inside(run: Run, milepost: Milepost?) -> Bool {
  milepost is some(post) and 0 < run.steps_to(post) < run.steps_to(run.to)
}

// Says that these legs go from one end of the run to the other, with no gap and no turning back.
pub spec fn divide(legs: [Run], run: Run) -> Bool {
  legs.size > 0
    and legs[0].from == run.from
    and legs[legs.size - 1].to == run.to
    and (every at in 1..legs.size { legs[at - 1].to == legs[at].from })
    and (legs.size == 1 or every leg in legs { run.steps_to(leg.from) < run.steps_to(leg.to) })
}

// Returns the legs in running order.
pub fn of(run: Run, cars: [Vehicle]) -> List<Run> {
  claim divide(result, run)

  // The train never runs past a place where a car joins or leaves, and it stops nowhere else.
  claim every leg in result {
    every car in cars {
      not is_inside(leg, car.pick_up) and not is_inside(leg, car.set_out)
    }
  }

  claim every leg in result[1..] {
    any car in cars { car.pick_up == leg.from or car.set_out == leg.from }
  }

  ends = [run.from] + stops(run, cars) + [run.to]
  List.filled_by(ends.size - 1, at => Run { from: ends[at], to: ends[at + 1] })
}

fn stops(run: Run, cars: [Vehicle]) -> List<Milepost> {
  var found = cars.filter_map(car => car.pick_up) + cars.filter_map(car => car.set_out)
  found.retain(milepost => is_inside(run, milepost))
  found.sort()
  found.dedup()
  if run.to < run.from { found.reverse() }
  found
}

// Returns true if the car has joined by the leg's start, and doesn't leave before its end.
pub fn is_aboard(car: Vehicle, leg: Run) -> Bool {
  leg.steps_to(car.pick_up else leg.from) <= 0
    and leg.steps_to(car.set_out else leg.to) >= leg.steps_to(leg.to)
}

pub fn cars_aboard(blocks: [Block], leg: Run) -> List<Vehicle> {
  // It's the whole order, without the cars that aren't aboard.
  claim result == cars_of(blocks).filter(car => is_aboard(car, leg))

  blocks.flat_map(block => block.cars.filter(car => is_aboard(car, leg)))
}
