// Stands a train at every position of its run, and judges it against the trainmaster's limits.
import ./balance { Balance, Line, Ratio }
import ./track { Milepost }
import ./train { Mph, Rating, Train }

pub type SidewaysLimit = Ratio where 0 < it <= 2
pub data Limits { coupler: Rating, sideways: SidewaysLimit }

pub fn Limits.breaks_coupler(self, force: Int) -> Bool { force.abs() > @coupler }
pub fn Limits.breaks_sideways(self, ratio: Ratio) -> Bool { ratio > @sideways }

pub type Fault = stall | coupler | sideways

// The worst that happens anywhere in the train, with its head at one milepost.
pub data Reading {
  head: Milepost,
  speed: Mph,
  force: Int,      // The greatest pull or push in a coupler.
  force_at: Size,  // The vehicle that's behind that coupler.
  ratio: Ratio,    // The greatest sideways ratio.
  ratio_at: Size,
}

pub fn Reading.has(self, fault: Fault, limits: Limits) -> Bool {
  match fault {
    :stall => @speed == 0
    :coupler => limits.breaks_coupler(@force)
    :sideways => limits.breaks_sideways(@ratio)
  }
}

pub fn Reading.passes(self, limits: Limits) -> Bool {
  not (@has(:stall, limits) or @has(:coupler, limits) or @has(:sideways, limits))
}

// Says what it means to pass at one position, for every coupler and every vehicle.
pub spec fn is_safe(balance: Balance, limits: Limits) -> Bool {
  balance.speed != 0
    and every force in balance.forces { -limits.coupler <= force <= limits.coupler }
    and every ratio in balance.ratios { ratio <= limits.sideways }
}

pub fn Reading.new(head: Milepost, balance: Balance) -> Reading {
  claim result.head == head and result.speed == balance.speed
  claim every limits: Limits { result.passes(limits) == is_safe(balance, limits) }

  var worst = Reading { head, speed: balance.speed, force: 0, force_at: 1, ratio: 0, ratio_at: 0 }
  for at, force in balance.forces {
    invariant every done in balance.forces[..at] { done.abs() <= worst.force.abs() }
    invariant worst.force == 0 or balance.forces.has(worst.force)

    if force.abs() > worst.force.abs() { (worst.force, worst.force_at) = (force, at) }
  }

  for at, ratio in balance.ratios {
    invariant every done in balance.ratios[..at] { done <= worst.ratio }
    invariant worst.ratio == 0 or balance.ratios.has(worst.ratio)

    if ratio > worst.ratio { (worst.ratio, worst.ratio_at) = (ratio, at) }
  }

  worst
}

pub fn read(line: Line, train: Train, head: Milepost) -> Reading {
  Reading(head, line.balance(train, head))
}

pub data Survey { train: Train, limits: Limits, readings: List<Reading> }

pub fn Survey.new(line: Line, take train: Train, limits: Limits) -> Survey {
  claim result.train == old train and result.limits == limits
  claim result.readings.map(reading => reading.head) == line.run.positions()
  claim every reading in result.readings {
    reading.has(:stall, limits) == line.balance(old train, reading.head).is_stalled()
  }

  // An order passes exactly when it keeps moving, within both limits, at every checked position.
  claim result.passes()
    == every head in line.run.positions() { is_safe(line.balance(old train, head), limits) }

  readings = line.run.positions().map(head => read(line, train, head))
  Survey { train, limits, readings }
}

pub fn Survey.passes(self) -> Bool { @readings.all(reading => reading.passes(@limits)) }

// Some consecutive readings, including both the first and the last.
pub data Span { first: Size, last: Size }

// Returns each unbroken stretch of readings that have this fault.
pub fn Survey.spans(self, fault: Fault) -> List<Span> {
  claim every at, reading in @readings {
    reading.has(fault, @limits) == any span in result { span.first <= at <= span.last }
  }

  var spans = List<Span>()
  for at, reading in @readings {
    invariant every span in spans { span.first <= span.last < at }
    invariant every span in spans {
      every inside in span.first..=span.last { @readings[inside].has(fault, @limits) }
    }

    invariant every done in 0..at {
      if @readings[done].has(fault, @limits) {
        any span in spans { span.first <= done <= span.last }
      }
    }

    if not reading.has(fault, @limits) { continue }
    if spans.last() is some(open) and open.last + 1 == at {
      spans[spans.size - 1].last = at
    } else {
      spans.push(Span { first: at, last: at })
    }
  }

  spans
}
