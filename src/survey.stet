// Stands a train at every position of a leg, and judges it against the trainmaster's limits.
import ./balance { Balance, Line, Ratio }
import ./legs { Working }
import ./spans { Span }
import ./track { Milepost, Run }
import ./train { Mph, Rating, Train }

pub type SidewaysLimit = Ratio where 0 < it <= 2
pub data Limits { coupler: Rating, sideways: SidewaysLimit }

pub fn Limits.breaks_coupler(self, force: Int) -> Bool { force.abs() > @coupler }
pub fn Limits.breaks_sideways(self, ratio: Ratio) -> Bool { ratio > @sideways }

pub type Fault = stall | coupler | sideways

// The worst that happens anywhere in the train, with its head at one milepost.
pub data Reading {
  head: Milepost,
  speed: Mph,
  force: Int,      // The greatest pull or push in a coupler.
  force_at: Size,  // The vehicle that's behind that coupler.
  ratio: Ratio,    // The greatest sideways ratio.
  ratio_at: Size,
} where force > Int.min_value()  // So that its `abs` can't overflow.

pub fn Reading.has(self, fault: Fault, limits: Limits) -> Bool {
  match fault {
    :stall => @speed == 0
    :coupler => limits.breaks_coupler(@force)
    :sideways => limits.breaks_sideways(@ratio)
  }
}

pub fn Reading.passes(self, limits: Limits) -> Bool {
  not (@has(:stall, limits) or @has(:coupler, limits) or @has(:sideways, limits))
}

// Says what it means to pass at one position, for every coupler and every vehicle.
pub spec fn is_safe(balance: Balance, limits: Limits) -> Bool {
  balance.speed != 0
    and every force in balance.forces { -limits.coupler <= force <= limits.coupler }
    and every ratio in balance.ratios { ratio <= limits.sideways }
}

pub fn Reading.new(head: Milepost, balance: Balance) -> Reading {
  claim result.head == head and result.speed == balance.speed
  claim every limits: Limits { result.passes(limits) == is_safe(balance, limits) }

  // It has the greatest force and the greatest ratio, and says where in the train they are.
  claim every force in balance.forces { force.abs() <= result.force.abs() }
  claim every ratio in balance.ratios { ratio <= result.ratio }
  claim result.force == 0 or balance.forces.get(result.force_at) == result.force
  claim result.ratio == 0 or balance.ratios.get(result.ratio_at) == result.ratio

  var worst = Reading { head, speed: balance.speed, force: 0, force_at: 1, ratio: 0, ratio_at: 0 }
  for at, force in balance.forces {
    if force.abs() > worst.force.abs() { (worst.force, worst.force_at) = (force, at) }
  }

  for at, ratio in balance.ratios {
    if ratio > worst.ratio { (worst.ratio, worst.ratio_at) = (ratio, at) }
  }

  worst
}

pub fn read(line: Line, train: Train, head: Milepost) -> Reading {
  Reading(head, line.balance(train, head))
}

// A working's run and train, with a reading for each position.
pub data Survey { run: Run, train: Train, limits: Limits, readings: List<Reading> }

pub fn Survey.new(line: Line, take working: Working, limits: Limits) -> Survey {
  claim result.run == old working.run
    and result.train == old working.train
    and result.limits == limits
  claim result.readings.map(reading => reading.head) == result.run.positions()
  claim every reading in result.readings { reading == read(line, old working.train, reading.head) }
  claim every reading in result.readings {
    reading.has(:stall, limits) == line.balance(old working.train, reading.head).is_stalled()
  }

  // An order passes exactly when it keeps moving, within both limits, at every checked position.
  claim result.passes() == every head in result.run.positions() {
    is_safe(line.balance(old working.train, head), limits)
  }

  Working { run, train } = take working
  readings = run.positions().map(head => read(line, train, head))
  Survey { run, train, limits, readings }
}

pub fn Survey.passes(self) -> Bool { @readings.all(reading => reading.passes(@limits)) }

// Returns each unbroken stretch of readings that have this fault.
pub fn Survey.spans(self, fault: Fault) -> List<Span> {
  claim every at, reading in @readings { reading.has(fault, @limits) == spans.covers(result, at) }

  spans.of(@readings.map(reading => reading.has(fault, @limits)))
}

// Returns how many readings it takes the train to pass one place.
pub fn Survey.steps_to_pass(self) -> Int { track.steps_in(@train.length()) }

// Returns the worst reading from each of the worst stretches, worst first. A stretch lasts while
// `severity` is over a third of its peak on the whole leg, so that one hill or curve counts once.
pub fn Survey.worst_spots(self, count: Size, severity: fn(Reading) -> Int) -> List<Reading> {
  values = @readings.map(severity)
  peak = values.max() else return []
  stretches = spans.joined(spans.of(values.map(value => value * 3 > peak)), @steps_to_pass())
  var spots = stretches.filter_map(span => @readings[span.first..=span.last].max_by(severity))
  spots.sort_by(reading => -severity(reading))
  spots.truncate(count)
  spots
}
