// Checks one order of the cars on every leg of its run.
import ./job { Job }
import ./legs { aboard_while_it_rides, cars_aboard, rides, run_of }
import ./survey { Reading, Survey, is_safe }
import ./switching { is_rearranged }
import ./train { Block, Vehicle }

// There's a survey for each leg, in running order. A run with no stops has one.
pub data Journey { surveys: List<Survey> }

pub fn Journey.new(job: Job, blocks: [Block]) -> Journey {
  // Each leg is checked with its own train, from where that stands.
  claim result.surveys.size == job.legs().size
  claim every at, checked in result.surveys {
    checked.run == run_of(job.legs(), at, blocks)
      and checked == Survey(job.line, job.working(job.legs(), at, blocks), job.limits)
  }

  // That's the locomotives, and then the whole order without the cars that aren't aboard.
  claim every at, checked in result.surveys {
    checked.limits == job.limits
      and checked.train.cars() == cars_aboard(blocks, job.legs()[at])
      and checked.train.vehicles
        == job.locomotives.map(locomotive => locomotive.vehicle) + checked.train.cars()
  }

  // An order passes exactly when it keeps moving, within both limits, all along every leg.
  claim result.passes() == every checked in result.surveys {
    every head in checked.run.positions() {
      is_safe(job.line.balance(checked.train, head), job.limits)
    }
  }

  legs = job.legs()
  Journey {
    surveys: List.filled_by(legs.size, at => {
      Survey(job.line, job.working(legs, at, blocks), job.limits)
    }),
  }
}

pub fn Journey.has_stops(self) -> Bool { @surveys.size > 1 }

pub spec fn Journey.has_no_fault(self) -> Bool {
  every checked in @surveys {
    every reading in checked.readings { reading.passes(checked.limits) }
  }
}

pub fn Journey.passes(self) -> Bool {
  claim result == @has_no_fault()

  @surveys.all(checked => checked.passes())
}

pub spec fn Journey.readings(self) -> [Reading] {
  claim every checked in @surveys {
    every reading in checked.readings { result.has(reading) }
  }

  claim every reading in result {
    any checked in @surveys { checked.readings.has(reading) }
  }

  @surveys.flat_map(checked => checked.readings)
}

// In any order, a car is in the checked train as often as it's in the job, which for a file is
// once, on every leg from its pick-up to its set-out. It's on no other leg.
pub proof fn each_car_rides_its_own_legs(job: Job, blocks: [Block], car: Vehicle) {
  require is_rearranged(blocks, job.blocks)
  claim if Journey(job, blocks) returns order {
    every at, checked in order.surveys {
      checked.train.cars().count_of(car)
        == if rides(car, job.legs()[at], job.line.run) {
          job.blocks.flat_map(block => block.cars).count_of(car)
        } else {
          0
        }
    }
  }

  if Journey(job, blocks) returns _ { aboard_while_it_rides(job.legs(), job.line.run) }
}
