// Reads each kind of number in the file. One that's out of range or too fine is refused, and never
// rounded.
import ../balance { Ratio }
import ../survey { SidewaysLimit }
import ../track { CurveDegrees, Feet, GradePercent, Milepost, Miles, Slope, Stretch }
import ../train { BrakeRating, Horsepower, Length, Mph, Rating, Tons, TopSpeed, Weight }
import ./mistakes { Mistake, unexpected }

// Commas are only accepted between thousands, so that "1,5" isn't taken for 15.
fn number<D: Decimal>(word: Str) -> D? {
  (whole, places) = word.cut('.')
  if places?.has(',') == true { return none }
  if whole.has(',') and whole.replace(",", "").to_int()?.with_commas() != whole { return none }
  D.read(word.replace(",", ""))
}

fn whole_number(word: Str) -> Int? { number<Whole>(word)?.units }
type Whole = Decimal(0)

pub fn read_milepost(word: Str) -> Milepost {
  if number<Miles>(word) is some(miles) and Milepost.of(miles) is some(milepost) { return milepost }
  fail unexpected(word, "a milepost from 0 to 10,000, in hundredths")
}

pub fn read_stretch(low_word: Str, high_word: Str) -> Stretch {
  (low, high) = (read_milepost(low_word), read_milepost(high_word))
  if low >= high {
    fail Mistake { message: "expected a lower milepost, and then a higher one" }
  }

  Stretch { low, high }
}

pub fn read_percent(word: Str) -> GradePercent {
  if number<Slope>(word) is some(n) and GradePercent.of(n) is some(percent) { return percent }
  fail unexpected(word, "a grade from -15 to 15, in hundredths")
}

pub fn read_degrees(word: Str) -> CurveDegrees {
  if number<Slope>(word) is some(n) and CurveDegrees.of(n) is some(degrees) { return degrees }
  fail unexpected(word, "0 to 60 degrees, in hundredths")
}

pub fn read_top_speed(word: Str) -> TopSpeed {
  if number<Mph>(word) is some(n) and TopSpeed.of(n) is some(speed) { return speed }
  fail unexpected(word, "1 to 150 mph, in tenths")
}

pub fn read_ratio(word: Str) -> SidewaysLimit {
  if number<Ratio>(word) is some(n) and SidewaysLimit.of(n) is some(limit) { return limit }
  fail unexpected(word, "a ratio of sideways force to weight from 0.001 to 2, in thousandths")
}

pub fn read_weight(word: Str) -> Weight {
  if number<Tons>(word) is some(n) and Weight.of(n) is some(weight) { return weight }
  fail unexpected(word, "1 to 1,000 tons, in tenths")
}

pub fn read_length(word: Str) -> Length {
  if number<Feet>(word) is some(n) and Length.of(n) is some(length) { return length }
  fail unexpected(word, "10 to 500 feet, in tenths")
}

pub fn read_horsepower(word: Str) -> Horsepower {
  if whole_number(word) is some(n) and Horsepower.of(n) is some(power) { return power }
  fail unexpected(word, "1 to 20,000 whole horsepower")
}

pub fn read_rating(word: Str) -> Rating {
  if whole_number(word) is some(n) and Rating.of(n) is some(rating) { return rating }
  fail unexpected(word, "1 to 1,000,000 whole pounds")
}

pub fn read_brake(word: Str) -> BrakeRating {
  if whole_number(word) is some(n) and BrakeRating.of(n) is some(rating) { return rating }
  fail unexpected(word, "0 to 1,000,000 whole pounds")
}
