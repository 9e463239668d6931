// Locomotives and cars, and the speed at which their pull matches their drag.
import ./track { Feet, Milepost }

// These ranges are far beyond any railroad's. They keep the arithmetic within an Int.
pub const max_vehicles = 10_000
pub type Tons = Decimal(1)
pub type Mph = Decimal(1)
pub type Weight = Tons where 1 <= it <= 1_000
pub type Length = Feet where 10 <= it <= 500
pub type TopSpeed = Mph where 1 <= it <= 150
pub type Horsepower = Int where 1 <= it <= 20_000
pub type Rating = Int where 1 <= it <= 1_000_000  // in pounds
pub type BrakeRating = Int where 0 <= it <= 1_000_000

pub data Vehicle {
  id: Text,
  weight: Weight,
  length: Length,
  pick_up: Milepost? = none,  // Where a car joins the train, or else it rides from the start.
  set_out: Milepost? = none,  // Where it leaves, or else it rides to the end.
}

pub data Block { destination: Text, cars: List<Vehicle> }

pub fn cars_of(blocks: [Block]) -> List<Vehicle> { blocks.flat_map(block => block.cars) }

pub fn total_length(vehicles: [Vehicle]) -> Feet {
  Feet.units(vehicles.sum(vehicle => vehicle.length.units))
}

pub spec fn ids_of(vehicles: [Vehicle]) -> [List<u8>] { vehicles.map(vehicle => vehicle.id.bytes) }

// `pull` is the most that it can pull at any speed, and `brake` is its dynamic brake.
pub data Engine { horsepower: Horsepower, pull: Rating, brake: BrakeRating }
pub data Locomotive { vehicle: Vehicle, engine: Engine }

// One horsepower is 375 pounds at 1 mph, and about 82% of it reaches the rail.
const pound_mph_per_horsepower = 308

pub fn Engine.pull_at(self, speed: Mph) -> Int {
  claim 0 <= result <= @pull

  if speed <= 0 { return @pull }
  min(@pull, @horsepower * pound_mph_per_horsepower * 10 / speed.units)
}

// Returns the drag of some vehicles on level, straight track, in pounds. By the modified Davis
// formula, that's 0.6 lb a ton, 20 lb for each of four axles, 0.01 lb a ton for each mph, and
// 0.07 lb a vehicle for each mph squared.
pub fn rolling_drag(count: Size, weight: Tons, speed: Mph) -> Int {
  (weight.units * (600 + speed.units) + count * (800_000 + 7 * speed.units * speed.units)) / 10_000
}

// Returns the pounds that it takes to move this vehicle over the track beneath it, which has this
// rise and turn. That's 20 lb a ton for each percent of grade, and 0.8 for each degree of curve.
pub fn Vehicle.track_drag(self, rise: Int, turn: Int) -> Int {
  @weight.units * (25 * rise + turn) / (1_250 * @length.units)
}

// The vehicles run from front to rear. The first are the locomotives, one for each engine.
pub type Train {
  pub readonly engines: List<Engine>,
  pub readonly vehicles: List<Vehicle>,
  pub readonly weight: Tons,
}
  claim 1 <= @engines.size <= @vehicles.size
  claim @weight.units == @vehicles.sum(vehicle => vehicle.weight.units)

pub fn Train.new(locomotives: [Locomotive], cars: [Vehicle]) -> Train {
  require locomotives.size > 0
  claim result.vehicles == locomotives.map(locomotive => locomotive.vehicle) + cars
  claim result.cars() == cars

  var vehicles = locomotives.map(locomotive => locomotive.vehicle)
  vehicles.extend(cars)
  weight = Tons.units(vehicles.sum(vehicle => vehicle.weight.units))
  Train { engines: locomotives.map(locomotive => locomotive.engine), vehicles, weight }
}

pub fn Train.cars(self) -> [Vehicle] { @vehicles[@engines.size..] }

pub fn Train.length(self) -> Feet { total_length(@vehicles) }

pub fn Train.pull_at(self, speed: Mph) -> Int { @engines.sum(engine => engine.pull_at(speed)) }

pub fn Train.brake(self) -> Int { @engines.sum(engine => engine.brake) }

// `track_drag` is the whole train's, from grades and curves.
pub fn Train.drag(self, track_drag: Int, speed: Mph) -> Int {
  track_drag + rolling_drag(@vehicles.size, @weight, speed)
}

pub fn Train.can_hold(self, track_drag: Int, speed: Mph) -> Bool {
  @drag(track_drag, speed) <= @pull_at(speed)
}

// Drag grows with speed and pull falls. So a train that can't hold one speed can't hold any above
// it.
pub proof fn faster_is_harder(train: Train, track_drag: Int, slow: Mph, fast: Mph) {
  require 0 < slow <= fast <= 150
  claim if train.can_hold(track_drag, fast) { train.can_hold(track_drag, slow) }

  prove every engine in train.engines { engine.pull_at(fast) <= engine.pull_at(slow) }
}

// Returns the highest speed that the locomotives can hold, or 0 if the train stalls.
pub fn Train.steady_speed(self, track_drag: Int, top_speed: TopSpeed) -> Mph {
  claim 0 <= result <= top_speed
  claim result == 0 or @can_hold(track_drag, result)
  claim result == top_speed or not @can_hold(track_drag, result + 0.1)

  if @can_hold(track_drag, top_speed) { return top_speed }

  // Drag grows with speed and pull falls, so they cross just once.
  var held: Mph = 0, too_fast: Mph = top_speed
  while too_fast - held > 0.1 {
    invariant 0 <= held < too_fast <= top_speed

    middle = Mph.units((held.units + too_fast.units) / 2)
    if @can_hold(track_drag, middle) { held = middle } else { too_fast = middle }
  }

  held
}
