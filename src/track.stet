// The line's grades and curves, and how much it climbs and turns between two places.

// These ranges are far beyond any railroad's. They keep the arithmetic within an Int.
pub type Miles = Decimal(2)
pub type Feet = Decimal(1)
pub type Slope = Decimal(2)
pub type Milepost = Miles where 0 <= it <= 10_000
pub type GradePercent = Slope where -15 <= it <= 15
pub type CurveDegrees = Slope where 0 <= it <= 60

// Track charts go by hundredths of a mile, and each of those is exactly 52.8 feet.
const tenth_feet_per_step = 528

pub data Stretch { low: Milepost, high: Milepost } where low < high

// A grade is positive if it rises toward the higher mileposts.
pub data Grade { stretch: Stretch, percent: GradePercent }
pub data Curve { stretch: Stretch, degrees: CurveDegrees }

pub fn Stretch.overlaps(self, other: Stretch) -> Bool { @low < other.high and other.low < @high }

// The train's trip. Its head goes from one milepost to the other, in either direction.
pub data Run { from: Milepost, to: Milepost }

pub fn Run.direction(self) -> Int {
  if @from <= @to { 1 } else { -1 }
}

pub fn Run.has(self, milepost: Miles) -> Bool { min(@from, @to) <= milepost <= max(@from, @to) }

// Returns how many hundredths of a mile the head goes to reach a milepost. That's negative for one
// that's behind the start.
pub fn Run.steps_to(self, milepost: Milepost) -> Int {
  if @from <= @to { milepost.units - @from.units } else { @from.units - milepost.units }
}

// Returns the checked positions of the train's head, in the order that it reaches them.
pub fn Run.positions(self) -> List<Milepost> {
  // The first is the start, the last is the end, and no hundredth of a mile is skipped.
  claim result.size > 0 and result[0] == @from and result[result.size - 1] == @to
  claim every at in 1..result.size { (result[at].units - result[at - 1].units).abs() == 1 }
  claim every milepost: Milepost { result.has(milepost) == @has(milepost) }

  count = (@to.units - @from.units).abs() + 1
  List.filled_by(count, step => Miles.units(@from.units + step * @direction()))
}

// Claims measure in tenths of a foot, and a mile is 5,280 feet. They don't use the code's constant,
// so that a slip in it can't change them too.
pub spec fn hundredth_of_a_mile() -> Int { 5_280 * 10 / 100 }

// Returns where the mileposts run out, behind a train on this run.
pub spec fn last_milepost_behind(run: Run) -> Milepost {
  if run.to < run.from { 10_000 } else { 0 }
}

// Returns how far the head has gone past a milepost, in tenths of a foot.
pub spec fn distance_behind(run: Run, head: Milepost, milepost: Miles) -> Int {
  hundredth_of_a_mile()
    * if run.to < run.from { milepost.units - head.units } else { head.units - milepost.units }
}

// Returns the mileposts from `head` to this far behind it, whether or not they're on the run.
pub fn Run.positions_behind(self, head: Milepost, distance: Feet) -> List<Milepost> {
  require distance >= 0
  claim every milepost: Milepost {
    result.has(milepost) == (0 <= distance_behind(self, head, milepost) <= distance.units)
  }

  // Beyond the first and the last milepost, a train would only stand on more level track.
  farthest = head - Miles.units(distance.units / tenth_feet_per_step * @direction())
  Run { from: head, to: farthest.clamp(0, 10_000) }.positions()
}

// Returns this run, begun at least this much farther back, or else where the mileposts end.
pub fn Run.backed_up(self, distance: Feet) -> Run {
  require distance >= 0
  claim result.to == @to and distance_behind(self, @from, result.from) >= 0

  // The distance is rounded up to a hundredth of a mile.
  claim distance_behind(self, @from, result.from) < distance.units + hundredth_of_a_mile()
  claim distance_behind(self, @from, result.from) >= distance.units
    or result.from == last_milepost_behind(self)

  start = @from - Miles.units(steps_in(distance) * @direction())
  Run { from: start.clamp(0, 10_000), to: @to }
}

// A place on the line is its distance from milepost 0, which is negative short of that post.
pub fn place_of(milepost: Milepost) -> Feet { Feet.units(milepost.units * tenth_feet_per_step) }

// Returns how many hundredths of a mile it takes to cover this distance.
pub fn steps_in(distance: Feet) -> Int { distance.units.ceil_div(tenth_feet_per_step) }

pub fn nearest_milepost(place: Feet) -> Miles {
  Miles.units((place.units + tenth_feet_per_step / 2).floor_div(tenth_feet_per_step))
}

// The sum of a grade or a curvature along the line, up to each hundredth of a mile.
type RunningTotal { totals: List<Int> } where totals.size > 0

fn RunningTotal.new(parts: [(Stretch, Slope)]) -> RunningTotal {
  var totals = List.filled(1 + (parts.map(part => part.0.high.units).max() else 0), 0)
  for (stretch, slope) in parts {
    for step in stretch.low.units..stretch.high.units { totals[step + 1] += slope.units }
  }

  for step in 1..totals.size { totals[step] += totals[step - 1] }
  RunningTotal { totals }
}

// Nothing is added beyond either end of the chart, where the track is level and straight.
fn RunningTotal.at(self, place: Feet) -> Int {
  if place <= 0 { return 0 }
  step = place.units / tenth_feet_per_step
  last = @totals.size - 1
  if step >= last { return @totals[last] * tenth_feet_per_step }

  slope = @totals[step + 1] - @totals[step]
  @totals[step] * tenth_feet_per_step + slope * (place.units % tenth_feet_per_step)
}

pub type Track { heights: RunningTotal, headings: RunningTotal, listed: List<Stretch> }

pub fn Track.new(grades: [Grade], curves: [Curve]) -> Track {
  Track {
    heights: RunningTotal(grades.map(grade => (grade.stretch, Slope.units(grade.percent.units)))),
    headings: RunningTotal(curves.map(curve => (curve.stretch, Slope.units(curve.degrees.units)))),
    listed: grades.map(grade => grade.stretch) + curves.map(curve => curve.stretch),
  }
}

// Returns true if there are grades or curves, and none touches the run, even at one of its ends.
pub fn Track.is_missed_by(self, run: Run) -> Bool {
  (low, high) = (min(run.from, run.to), max(run.from, run.to))
  not @listed.is_empty() and @listed.all(stretch => stretch.high < low or high < stretch.low)
}

// Returns how much higher `front` is than `rear`, in hundredths of a percent times tenths of a
// foot.
pub fn Track.rise(self, rear: Feet, front: Feet) -> Int { @heights.at(front) - @heights.at(rear) }

// Returns how far the track turns between two places, in hundredths of a degree of curve times
// tenths of a foot. Left and right turns both add to it.
pub fn Track.turn(self, rear: Feet, front: Feet) -> Int {
  claim result >= 0

  (@headings.at(front) - @headings.at(rear)).abs()
}
