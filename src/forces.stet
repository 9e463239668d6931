// Shows the force in every coupler.
import csv
import unicode
import ./balance { Balance, Line }
import ./job { Job }
import ./survey { Fault, Limits, Reading }
import ./track { Feet, Milepost, Miles, distance_behind, hundredth_of_a_mile }
import ./train { Block, Train, total_length }

// Returns the milepost beside the middle of a vehicle.
pub fn milepost_of(line: Line, train: Train, head: Milepost, at: Size) -> Miles {
  // It's within half of a hundredth of a mile, in either direction of travel.
  claim (
    distance_behind(line.run, head, result)
      - train.vehicles[..at].sum(vehicle => vehicle.length.units)
      - train.vehicles[at].length.units / 2
  ).abs() <= hundredth_of_a_mile() / 2

  behind = total_length(train.vehicles[..at]) + Feet.units(train.vehicles[at].length.units / 2)
  track.nearest_milepost(line.place_behind(head, behind))
}

pub fn pull_or_push(force: Int) -> Text {
  if force == 0 { return "0 lb" }
  "{force.abs().with_commas()} lb {if force > 0 { "pull" } else { "push" }}"
}

fn headline(balance: Balance, head: Milepost) -> Text {
  motion = if balance.is_stalled() { "STALLS" } else { "holds {balance.speed} mph" }
  work = if balance.effort < 0 { "braking with" } else { "pulling" }
  "With its head at MP {head}, the train {motion}, with its locomotives {work} "
    + "{balance.effort.abs().with_commas()} lb."
}

// Returns a table for each of this order's trains whose head reaches the milepost, or none if no
// leg has it.
pub fn at_milepost(job: Job, blocks: [Block], head: Milepost) -> Text? {
  var tables = List<Text>()
  job.for_each_working_at(head, blocks, working => {
    tables.push(vehicle_table(job.line, working.train, job.limits, head))
  })

  if tables.is_empty() { none } else { tables.join("\n") }
}

// Returns a table with a row for each vehicle, with the train at one position.
fn vehicle_table(line: Line, train: Train, limits: Limits, head: Milepost) -> Text {
  balance = line.balance(train, head)
  var rows: List<List<Text>> = [["Vehicle", "Tons", "At MP", "Rear coupler", "Sideways", "L/V"]]
  for at, vehicle in train.vehicles {
    (force, ratio) = (balance.forces[at + 1], balance.ratios[at])
    var notes = List<Text>()
    if limits.breaks_coupler(force) { notes.push("OVER coupler strength") }
    if limits.breaks_sideways(ratio) { notes.push("OVER sideways limit") }

    rows.push([
      vehicle.id,
      "{vehicle.weight}",
      "{milepost_of(line, train, head, at)}",
      pull_or_push(force),
      "{balance.sideways_force(at).with_commas()} lb",
      "{ratio}",
      notes.join(", "),
    ])
  }

  columns = unicode.format_table(rows, [:left, :right, :right, :right, :right, :right])
  "{headline(balance, head)}\n\n{columns}"
}

// Passes `add` a CSV with a row for each position of each leg, and a column for each coupler of the
// whole order. It goes a row at a time, since a long run makes a very large table.
pub fn write_csv<E>(job: Job, blocks: [Block], add: fn(Str) fails E) {
  // No cell begins with text from the file, so a spreadsheet can't take one for a formula.
  var writer = csv.Writer.for_programs(',', line_ending: :lf)
  ids = job.train(blocks).vehicles[1..].map(vehicle => vehicle.id)
  couplers = ids.map(id => "lb ahead of {id}")
  writer.write_row(["head milepost", "mph", "faults", "worst L/V"] + couplers)

  legs = job.legs()
  for leg_index in 0..legs.size {
    working = job.working(legs, leg_index, blocks)
    places = places_in(working.train, ids)
    for head in working.run.positions() {
      balance = job.line.balance(working.train, head)
      reading = Reading(head, balance)
      faults =
        Fault.all.filter(fault => reading.has(fault, job.limits)).map(fault => fault.name).join(" ")
      pounds = places.map(place => if place is some(at) { "{balance.forces[at]}" } else { "" })
      writer.write_row(["{head}", "{balance.speed}", faults, "{reading.ratio}"] + pounds)
      add(writer.take_text())
    }
  }
}

// Returns where each of these vehicles is in the train, or none if it isn't aboard.
fn places_in(train: Train, ids: [Text]) -> List<Size?> {
  var places = Map<Text, Size>()
  for at, vehicle in train.vehicles { places[vehicle.id] = at }
  ids.map(id => places.get(id))
}
