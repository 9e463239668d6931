// Ranks one order of the cars against another.
import ./balance { Ratio }
import ./journey { Journey }
import ./survey { Limits, Reading }

// The worst that has been seen of an order, at some or all of the positions.
pub data Score { stalls: Bool = false, force: Int = 0, ratio: Ratio = 0 } where force >= 0

pub fn Score.plus(self, reading: Reading) -> Score {
  Score {
    stalls: @stalls or reading.speed == 0,
    force: max(@force, reading.force.abs()),
    ratio: max(@ratio, reading.ratio),
  }
}

// Scores a whole journey the slow way. Claims compare the search's scores with this.
pub fn Score.of_journey(order: Journey) -> Score {
  claim result.sums_up(order.readings())

  var score = Score {}
  for leg_index, checked in order.surveys {
    invariant score.comes_from(order.readings()) and score.covers_legs(order, leg_index)

    for at, reading in checked.readings {
      invariant score.comes_from(order.readings()) and score.covers_legs(order, leg_index)
      invariant every done in 0..at { score.covers(checked.readings[done]) }

      score = score.plus(reading)
    }
  }

  score
}

// Returns how many kinds of fault the order has. It passes if there are none.
pub fn Score.faults(self, limits: Limits) -> Int {
  Int(@stalls) + Int(limits.breaks_coupler(@force)) + Int(limits.breaks_sideways(@ratio))
}

// A coupler force only counts once it's over the limit, so that no cars are switched to save a few
// pounds that don't matter.
pub fn Score.is_better(self, other: Score, limits: Limits) -> Bool {
  claim if result { @faults(limits) <= other.faults(limits) }
  claim if @faults(limits) < other.faults(limits) { result }
  claim if @faults(limits) == other.faults(limits) {
    result
      == if @ratio != other.ratio {
        @ratio < other.ratio
      } else {
        @force < other.force and limits.coupler < other.force
      }
  }

  (@faults(limits), @ratio, max(@force, limits.coupler))
    < (other.faults(limits), other.ratio, max(other.force, limits.coupler))
}

// The score counts this reading.
pub spec fn Score.covers(self, reading: Reading) -> Bool {
  (@stalls or reading.speed != 0) and -@force <= reading.force <= @force and reading.ratio <= @ratio
}

// The score counts every reading of the first `count` legs.
pub spec fn Score.covers_legs(self, order: Journey, count: Int) -> Bool {
  every leg_index, checked in order.surveys {
    leg_index >= count or every reading in checked.readings { @covers(reading) }
  }
}

// Nothing in the score is worse than some reading.
pub spec fn Score.comes_from(self, readings: [Reading]) -> Bool {
  (not @stalls or any reading in readings { reading.speed == 0 })
    and (@force == 0
      or any reading in readings { reading.force >= @force or reading.force <= -@force })
    and (@ratio == 0 or any reading in readings { reading.ratio >= @ratio })
    and @ratio >= 0
}

// No part of this score is worse than that part of the other.
pub spec fn Score.is_within(self, other: Score) -> Bool {
  (other.stalls or not @stalls) and @force <= other.force and @ratio <= other.ratio
}

pub spec fn Score.sums_up(self, readings: [Reading]) -> Bool {
  @comes_from(readings) and every reading in readings { @covers(reading) }
}

pub proof fn adding_a_reading(score: Score, reading: Reading, readings: [Reading]) {
  require score.comes_from(readings), readings.has(reading)
  claim if score.plus(reading) returns next { next.comes_from(readings) }
}

pub proof fn only_one_sum(a: Score, b: Score, readings: [Reading]) {
  require a.sums_up(readings), b.sums_up(readings)
  claim a == b
}

pub proof fn no_faults_is_a_pass(score: Score, order: Journey, limits: Limits) {
  require score.sums_up(order.readings()),
    every checked in order.surveys { checked.limits == limits }
  claim order.has_no_fault() == (score.faults(limits) == 0)
}
