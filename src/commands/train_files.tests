// Writes the trainmaster's file for the tests of the commands, so that each gives only what matters
// to it.
import /src/balance { Ratio }
import /src/track { Feet }
import /src/train { Tons }

// A locomotive's line.
pub data Unit {
  id: Text = "PSL301",
  tons: Tons = 184,
  feet: Feet = 68.8,
  horsepower: Int = 3_000,
  pull: Int = 83_000,
  brake: Int = 45_000,
}

fn Unit.line(self) -> Text {
  "locomotive {@id} {@tons} tons {@feet} ft {@horsepower} hp pull {@pull} lb brake {@brake} lb"
}

// Returns PSL301, PSL302 and so on.
pub fn units(count: Size, feet: Feet = 68.8) -> List<Unit> {
  List.filled_by(count, at => Unit { id: "PSL{301 + at}", feet })
}

pub const light_unit = Unit { tons: 130, feet: 60, horsepower: 2_000, pull: 40_000, brake: 0 }

// The lines come in this order, which tests of line numbers rely on. Each setting has one.
pub data TrainFile {
  run: Text,
  top_speed: Int = 25,
  coupler_strength: Int = 250_000,
  sideways_limit: Ratio = 0.3,
  track: List<Text> = [],
  locomotives: List<Unit> = [Unit {}],
  blocks: List<Text> = [],  // The lines from the first `destination` to the end.
}

pub fn TrainFile.text(self) -> Text {
  settings: List<Text> = [
    "run {@run}",
    "top-speed {@top_speed} mph",
    "coupler-strength {@coupler_strength.with_commas()} lb",
    "sideways-limit {@sideways_limit}",
  ]

  (settings + @track + @locomotives.map(unit => unit.line()) + @blocks).join("\n")
}

pub fn TrainFile.followed_by(self, lines: [Text]) -> TrainFile {
  TrainFile { ..self, blocks: @blocks + lines }
}

// Returns this file with more lines just below a destination's own.
pub fn TrainFile.under(self, destination: Str, lines: [Text]) -> TrainFile {
  at = @blocks.find("destination {destination}") else panic("there's no such destination")
  TrainFile { ..self, blocks: @blocks[..=at] + lines + @blocks[at + 1..] }
}

// Returns a `cars` line, which lists each ID from the first number to the last.
pub fn cars(size: Str, mark: Str, first: Int, last: Int) -> Text {
  "cars {size} {List.filled_by(last - first + 1, at => "{mark}{first + at}").join(" ")}"
}

pub fn loads(first: Int, last: Int) -> Text { cars("143 tons 60 ft", "GRNX", first, last) }
pub fn empties(first: Int, last: Int) -> Text { cars("31.5 tons 60 ft", "PSLX", first, last) }
pub fn coop_loads(first: Int, last: Int) -> Text { cars("131.5 tons 58 ft", "COOP", first, last) }

// Returns the lines for this many destinations, which have one car each.
pub fn single_cars(count: Size, size: Str) -> List<Text> {
  List.filled_by(count, at => "destination D{at}\ncars {size} X{at}")
}

// These two have only settings and a locomotive, for other files to begin from.
pub const branch_line = TrainFile {
  run: "0 to 3",
  sideways_limit: 0.15,
  locomotives: units(1, feet: 69),
}

pub const main_line = TrainFile { ..branch_line, run: "0 to 6", coupler_strength: 390_000 }

pub const small_unit = Unit { id: "L1", tons: 200, feet: 70, pull: 90_000, brake: 40_000 }

// An empty is ahead of two loads, on a hill with a sharp curve. It breaks both limits.
pub const small = TrainFile {
  run: "0 to 2",
  top_speed: 10,
  coupler_strength: 9_000,
  sideways_limit: 0.02,
  track: ["grade 0.5 to 1.5 2 percent", "curve 0.9 to 1.1 10 degrees"],
  locomotives: [small_unit],
  blocks: [
    "destination Bell",
    "cars 25 tons 60 ft E1",
    "destination Harlan",
    "cars 100 tons 60 ft G1 G2",
  ],
}

// The same hill is downhill, and the cars are at higher mileposts than the head.
pub const reversed = TrainFile { ..small, run: "2 to 0" }

// It passes once the empty is at the rear.
pub const strong_couplers = TrainFile { ..small, coupler_strength: 90_000 }

// It passes as entered.
pub const tolerant = TrainFile { ..strong_couplers, sideways_limit: 0.5 }

pub const weak_unit = Unit { ..small_unit, pull: 15_000 }

// It stalls on the hill, within both limits.
pub const stalling = TrainFile { ..tolerant, locomotives: [weak_unit] }

// With the empties at the rear, the L/V is lower, but the train stalls on the second hill too.
pub const two_hills = TrainFile {
  run: "0 to 2",
  track: [
    "grade 0.3 to 0.7 2 percent",
    "grade 1.3 to 1.41 1.8 percent",
    "curve 0.45 to 0.55 6 degrees",
  ],
  locomotives: [light_unit],
  blocks: [
    "destination Coulee Co-op",
    cars("131.5 tons 60 ft", "COOP", 101, 104),
    "destination Bell Siding",
    empties(105, 107),
    "destination Harlan Elevator",
    loads(108, 111),
  ],
}

// The train changes at every position, and ends with no cars.
pub const every_step = TrainFile {
  run: "1 to 1.04",
  track: ["grade 0.5 to 1.5 1 percent"],
  blocks: [
    "destination Bell Siding",
    "set-out 1.02",
    empties(101, 101),
    "destination Prairie Junction",
    "pick-up 1.01",
    loads(201, 202),
    "set-out 1.03",
  ],
}

// The empties are only in danger once the loads have been picked up behind them.
pub const two_pick_ups = TrainFile {
  run: "0 to 4",
  sideways_limit: 0.05,
  track: [
    "grade 0.3 to 0.8 1 percent",
    "grade 1.2 to 1.8 1.4 percent",
    "grade 2.7 to 3.5 1.1 percent",
    "curve 0.5 to 0.6 4 degrees",
    "curve 1.5 to 1.65 10 degrees",
    "curve 3 to 3.2 9 degrees",
  ],
  blocks: [
    "destination Bell Siding",
    "set-out 3.75",
    empties(101, 103),
    "destination Prairie Junction",
    "pick-up 1",
    loads(201, 208),
    "pick-up 2.25",
    coop_loads(301, 304),
  ],
}

// The last two cars move up by 240 ft less 58, which is between 0.03 and 0.04 miles.
pub const set_out_near_the_start = TrainFile {
  ..main_line,
  run: "5 to 4.95",
  track: ["grade 4.99 to 5.05 -1 percent"],
  blocks: [
    "destination Coulee Co-op",
    "pick-up 4.98",
    coop_loads(301, 301),
    "destination Bell Siding",
    "set-out 4.98",
    empties(101, 104),
    "destination Harlan Elevator",
    loads(201, 202),
  ],
}

// It breaks the sideways limit as entered, and passes with its blocks swapped.
pub const empties_first = TrainFile {
  run: "0 to 3",
  sideways_limit: 0.06,
  track: ["grade 0.5 to 2.5 1.1 percent", "curve 1.3 to 1.5 9 degrees"],
  blocks: [
    "destination Bell Siding",
    empties(101, 104),
    "destination Harlan Elevator",
    loads(201, 212),
  ],
}

// Its first stop has work both at the head of the train and farther back.
pub const two_units = TrainFile {
  run: "4 to 0",
  track: ["grade 1 to 2 -0.6 percent"],
  locomotives: units(2),
  blocks: [
    "destination Bell Siding",
    "set-out 3",
    empties(101, 103),
    "destination Prairie Junction",
    coop_loads(301, 302),
    "pick-up 3",
    loads(401, 403),
    "destination Harlan Elevator",
    "set-out 0.5",
    loads(201, 204),
  ],
}
