// Rolling stock that several modules' tests share.
import ./train { Engine, Locomotive, Vehicle }

pub fn locomotive(id: Str = "L1") -> Locomotive {
  Locomotive {
    vehicle: Vehicle { id, weight: 200, length: 70 },
    engine: Engine { horsepower: 3_000, pull: 90_000, brake: 40_000 },
  }
}

pub fn loads(prefix: Str, count: Size) -> List<Vehicle> {
  List.filled_by(count, at => Vehicle { id: "{prefix}{at + 1}", weight: 100, length: 60 })
}

pub fn empties(prefix: Str, count: Size) -> List<Vehicle> {
  List.filled_by(count, at => Vehicle { id: "{prefix}{at + 1}", weight: 25, length: 60 })
}
