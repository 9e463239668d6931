// Checks one order of the cars on every leg of its run.
import ./job { Job }
import ./survey { Reading, Survey, is_safe }
import ./train { Block }

// The legs are in running order. A run with no stops has one.
pub data Journey { legs: List<Survey> }

pub fn Journey.new(job: Job, blocks: [Block]) -> Journey {
  // Each leg is checked with its own train.
  claim result.legs.map(checked => checked.leg) == job.legs()
  claim every checked in result.legs {
    checked == Survey(job.line, checked.leg, job.train_on(checked.leg, blocks), job.limits)
  }

  // An order passes exactly when it keeps moving, within both limits, all along every leg.
  claim result.passes() == every checked in result.legs {
    every head in checked.leg.positions() {
      is_safe(job.line.balance(checked.train, head), job.limits)
    }
  }

  Journey {
    legs: job.legs().map(leg => Survey(job.line, leg, job.train_on(leg, blocks), job.limits)),
  }
}

pub fn Journey.has_stops(self) -> Bool { @legs.size > 1 }

pub fn Journey.passes(self) -> Bool { @legs.all(checked => checked.passes()) }

pub fn Journey.readings(self) -> List<Reading> { @legs.flat_map(checked => checked.readings) }
