// Works out which cars are set out and picked up where one leg ends and the next begins.
import ./job { Job }
import ./journey { Journey }
import ./legs { Leg, is_aboard, stays_through_a_stop }
import ./spans { Span, covers }
import ./switching { is_rearranged }
import ./track { Milepost, distance_behind, last_milepost_behind }
import ./train { Block, Train, Vehicle }

// Each span is an unbroken string of cars, and they go from front to rear.
pub data Stop {
  set_outs: List<Span>,  // Of the arriving train's cars.
  pick_ups: List<Span>,  // Of the leaving train's cars.
}

pub fn Stop.new(milepost: Milepost, arriving: Train, leaving: Train) -> Stop {
  claim every at, car in arriving.cars() {
    covers(result.set_outs, at) == (car.set_out == milepost)
  }

  claim every at, car in leaving.cars() { covers(result.pick_ups, at) == (car.pick_up == milepost) }

  Stop {
    set_outs: spans.of(arriving.cars().map(car => car.set_out == milepost)),
    pick_ups: spans.of(leaving.cars().map(car => car.pick_up == milepost)),
  }
}

// Returns the cars that are in none of these strings, in order.
spec fn left_alone(cars: [Vehicle], strings: [Span]) -> [Vehicle] {
  last = cars.last() else return []
  ahead = left_alone(cars[..cars.size - 1], strings)
  if covers(strings, cars.size - 1) { ahead } else { ahead + [last] }
}

// Setting out a stop's strings leaves the train that was checked for the next leg, with just the
// strings to pick up missing.
pub proof fn the_work_makes_the_leaving_train(job: Job, blocks: [Block], at: Size) {
  require is_rearranged(blocks, job.blocks)
  claim if Journey(job, blocks) returns order
      and order.surveys.get(at) is some(arriving)
      and order.surveys.get(at + 1) is some(leaving)
      and Stop(arriving.run.to, arriving.train, leaving.train) returns stop {
    left_alone(arriving.train.cars(), stop.set_outs)
      == left_alone(leaving.train.cars(), stop.pick_ups)
  }

  if Journey(job, blocks) returns order
      and order.surveys.get(at) is some(arriving)
      and order.surveys.get(at + 1) is some(leaving)
      and Stop(arriving.run.to, arriving.train, leaving.train) returns stop {
    (here, cars) = (arriving.run.to, blocks.flat_map(block => block.cars))
    prove every car in cars { job.blocks.flat_map(block => block.cars).has(car) }
    the_same_cars_stay(cars, job.legs()[at], job.legs()[at + 1])
    left_alone_is_a_filter(arriving.train.cars(), stop.set_outs, car => car.set_out != here)
    left_alone_is_a_filter(leaving.train.cars(), stop.pick_ups, car => car.pick_up != here)
  }
}

proof fn the_same_cars_stay(cars: [Vehicle], before: Leg, after: Leg) {
  require before.to == after.from
  require before.from < before.to < after.to or before.from > before.to > after.to
  require legs.is_nonstop(before, cars), legs.is_nonstop(after, cars)
  claim cars.filter(car => is_aboard(car, before)).filter(car => car.set_out != after.from)
    == cars.filter(car => is_aboard(car, after)).filter(car => car.pick_up != after.from)

  // Each car is kept by both sides or by neither.
  if cars.last() is some(last) {
    the_same_cars_stay(cars[..cars.size - 1], before, after)
    stays_through_a_stop(last, before, after)
  }
}

proof fn left_alone_is_a_filter(cars: [Vehicle], strings: [Span], stays: fn(Vehicle) -> Bool) {
  require every at, car in cars { covers(strings, at) == not stays(car) }
  claim left_alone(cars, strings) == cars.filter(stays)

  if cars.size > 0 {
    left_alone_is_a_filter(cars[..cars.size - 1], strings, stays)
  }
}

// Returns how far a car is behind the locomotives, in tenths of a foot.
spec fn length_ahead(cars: [Vehicle], car: Vehicle) -> Int {
  cars[..cars.find(car) else cars.size].sum(each => each.length.units)
}

// Each car that stays aboard begins the leaving leg at or behind where it stood on arriving, unless
// the mileposts run out.
pub proof fn no_car_skips_track(job: Job, blocks: [Block], at: Size, car: Vehicle) {
  claim if Journey(job, blocks) returns order
      and order.surveys.get(at) is some(arriving)
      and order.surveys.get(at + 1) is some(leaving)
      and arriving.train.cars().has(car)
      and leaving.train.cars().has(car) {
    length_ahead(arriving.train.cars(), car)
        <= distance_behind(job.line.run, arriving.run.to, leaving.run.from)
          + length_ahead(leaving.train.cars(), car)
      or leaving.run.from == last_milepost_behind(job.line.run)
  }

  if Journey(job, blocks) returns order
      and order.surveys.get(at) is some(arriving)
      and order.surveys.get(at + 1) is some(leaving)
      and arriving.train.cars().has(car)
      and leaving.train.cars().has(car) {
    (before, after, cars) =
      (job.legs()[at], job.legs()[at + 1], blocks.flat_map(block => block.cars))

    // The car moves up by what `run_of` allows for at its place in the whole order.
    prove cars.has(car) and legs.stays(car, before, after)
    ahead_in_a_filter(cars, car, each => is_aboard(each, before))
    ahead_in_a_filter(cars, car, each => is_aboard(each, after))
    place = cars.find(car) else cars.size
    prove length_ahead(arriving.train.cars(), car) - length_ahead(leaving.train.cars(), car)
      == legs.moved_up(cars[..place], before, after)

    // The leg goes the same way as the run, so they agree on which way is behind.
    prove (after.to < after.from) == (job.line.run.to < job.line.run.from)
      and job.line.run.to != job.line.run.from
  }
}

// The cars ahead of one on a leg are those ahead of it in the whole order that are aboard.
proof fn ahead_in_a_filter(cars: [Vehicle], car: Vehicle, is_kept: fn(Vehicle) -> Bool) {
  require cars.has(car), is_kept(car)
  claim length_ahead(cars.filter(is_kept), car)
    == cars[..cars.find(car) else cars.size].filter(is_kept).sum(each => each.length.units)

  place = cars.find(car) else cars.size
  prove cars == cars[..place] + [car] + cars[place + 1..]
  prove cars.filter(is_kept).find(car) == cars[..place].filter(is_kept).size
}
