// Solves the force in every coupler, with the train at one position.
import ./track { Feet, Milepost, Run, Track, hundredth_of_a_mile }
import ./train { Mph, TopSpeed, Train, Tons, Weight, rolling_drag }

pub data Line { track: Track, run: Run, top_speed: TopSpeed }

// The sideways force on one end of a vehicle, over the weight on that end. Railroads call it L/V.
pub type Ratio = Decimal(3)

// Forces are in pounds. They're positive for a pull, and negative for a push or for braking.
pub data Balance {
  speed: Mph,
  effort: Int,  // What all the locomotives do together.
  // forces[at] is at the front of vehicle `at`, and forces[at + 1] is at its rear.
  forces: List<Int>,
  turns: List<Int>,     // How far the track turns beneath each vehicle.
  ratios: List<Ratio>,  // Each vehicle's, at the end where it's greater.
}

pub fn Balance.is_stalled(self) -> Bool { @speed == 0 }

// Returns the place that's this far back from the head of the train.
pub fn Line.place_behind(self, head: Milepost, distance: Feet) -> Feet {
  // Behind is toward the milepost that the train came from.
  claim result.units
    == head.units * hundredth_of_a_mile()
      + if @run.to < @run.from { distance.units } else { -distance.units }

  track.place_of(head) - distance * @run.direction()
}

// Returns what the track does to each vehicle: the drag that it causes, and how far it turns.
fn Line.track_beneath(self, train: Train, head: Milepost) -> (List<Int>, List<Int>) {
  claim result.0.size == train.vehicles.size and result.1.size == train.vehicles.size

  var drags = List.filled(train.vehicles.size, 0), turns = List.filled(train.vehicles.size, 0)
  var front = track.place_of(head)
  for at, vehicle in train.vehicles {
    rear = front - vehicle.length * @run.direction()
    turns[at] = @track.turn(rear, front)
    drags[at] = vehicle.track_drag(@track.rise(rear, front), turns[at])
    front = rear
  }

  (drags, turns)
}

fn share(amount: Int, part: Int, whole: Int) -> Int {
  claim if part == whole { result == amount }

  if amount == 0 { return 0 }
  Int(i128(amount) * i128(part) / i128(whole))  // The largest trains' products don't fit in an Int.
}

// Each coupler carries the drag of all that's behind it, less what those vehicles do for
// themselves. The locomotives share `effort` by what each can do. What they don't cover is shared
// by weight, whether it's the air brakes that hold a train downhill or the momentum that a stalling
// train loses.
fn coupler_forces(train: Train, drags: [Int], speed: Mph, effort: Int) -> List<Int> {
  require drags.size == train.vehicles.size

  // Nothing is left over at either end of the train.
  claim result.size == train.vehicles.size + 1
  claim result[0] == 0 and result[train.vehicles.size] == 0

  count = train.vehicles.size
  uncovered = train.drag(drags.sum(), speed) - effort
  abilities =
    train.engines.map(engine => if effort < 0 { engine.brake } else { engine.pull_at(speed) })
  whole_ability = abilities.sum()

  // These are totals for the vehicles from `at` to the rear.
  var drag = 0, weight: Tons = 0, ability = 0
  var forces = List.filled(count + 1, 0)
  for at, vehicle in reverse train.vehicles {
    invariant drag == drags[at..].sum()
    invariant weight.units == train.vehicles[at..].sum(each => each.weight.units)
    invariant ability == abilities[min(at, abilities.size)..].sum()
    invariant forces[count] == 0 and if at == 0 { forces[0] == 0 }

    drag += drags[at]
    weight += vehicle.weight
    if at < abilities.size { ability += abilities[at] }

    forces[at] = drag
      + rolling_drag(count - at, weight, speed)
      - share(uncovered, weight.units, train.weight.units)
      - if at < abilities.size { share(effort, ability, whole_ability) } else { 0 }
  }

  forces
}

// This is how many of Track.turn's units make a radian: 100,000 * 180 / pi, rounded down.
const turn_per_radian = 5_729_577

// On a curve, each coupler is at half of the turn to its vehicle's body, and so pulls it inward or
// pushes it outward. This returns that force in pounds, at the end where it's greater.
fn sideways_force(front: Int, rear: Int, turn: Int) -> Int {
  (max(front.abs(), rear.abs()) * turn).ceil_div(2 * turn_per_radian)
}

// Each end carries half of the weight, which is 100 lb for each tenth of a ton.
fn sideways_ratio(front: Int, rear: Int, turn: Int, weight: Weight) -> Ratio {
  require turn >= 0

  // Rounding never lets a vehicle under the limit, whichever end is pulled or pushed.
  claim every force in [front, -front, rear, -rear] {
    force * turn * 1_000 <= result.units * weight.units * 100 * 2 * turn_per_radian
  }

  Ratio.units((sideways_force(front, rear, turn) * 1_000).ceil_div(weight.units * 100))
}

pub fn Balance.sideways_force(self, at: Size) -> Int {
  sideways_force(@forces[at], @forces[at + 1], @turns[at])
}

pub fn Line.balance(self, train: Train, head: Milepost) -> Balance {
  claim result.ratios.size == train.vehicles.size and result.forces.size == train.vehicles.size + 1

  // The forces balance, and the locomotives are never asked for more than they have.
  claim result.forces[0] == 0 and result.forces[train.vehicles.size] == 0
  claim 0 <= result.speed <= @top_speed
  claim -train.brake() <= result.effort <= train.pull_at(result.speed)

  // A train that's said to be moving has all the pull that it needs.
  claim result.is_stalled()
    or result.effort >= train.drag(@track_beneath(train, head).0.sum(), result.speed)

  // It has no more than that, so the air brakes only take what the dynamic brakes can't.
  claim result.is_stalled()
    or result.effort
      == max(train.drag(@track_beneath(train, head).0.sum(), result.speed), -train.brake())

  // It couldn't go faster. So one that's said to stall can't hold even 0.1 mph.
  claim result.speed == @top_speed
    or not train.can_hold(@track_beneath(train, head).0.sum(), result.speed + 0.1)

  // Each vehicle's ratio comes from its own couplers, its own weight and the curve beneath it.
  claim result.turns == @track_beneath(train, head).1
  claim every at, vehicle in train.vehicles {
    result.ratios[at]
      == sideways_ratio(result.forces[at], result.forces[at + 1], result.turns[at], vehicle.weight)
  }

  (drags, turns) = @track_beneath(train, head)
  track_drag = drags.sum()
  speed = train.steady_speed(track_drag, @top_speed)

  // The engineer uses just the throttle or dynamic brake that holds this speed, if there's enough.
  effort = train.drag(track_drag, speed).clamp(-train.brake(), train.pull_at(speed))
  forces = coupler_forces(train, drags, speed, effort)
  ratios = List.filled_by(turns.size, at => {
    sideways_ratio(forces[at], forces[at + 1], turns[at], train.vehicles[at].weight)
  })

  Balance { speed, effort, forces, turns, ratios }
}
