// Rolling stock, track and limits that several modules' tests share.
import ./balance { Line }
import ./survey { Limits }
import ./track { Curve, CurveDegrees, Grade, GradePercent, Milepost, Run, Stretch, Track }
import ./train { Engine, Locomotive, Vehicle }

// These are the highest limits that a file can give.
pub const roomy = Limits { coupler: 1_000_000, sideways: 2 }

pub fn locomotive(id: Str = "L1") -> Locomotive {
  Locomotive {
    vehicle: Vehicle { id, weight: 200, length: 70 },
    engine: Engine { horsepower: 3_000, pull: 90_000, brake: 40_000 },
  }
}

pub fn loads(prefix: Str, count: Size) -> List<Vehicle> {
  List.filled_by(count, at => Vehicle { id: "{prefix}{at + 1}", weight: 100, length: 60 })
}

pub fn empties(prefix: Str, count: Size) -> List<Vehicle> {
  List.filled_by(count, at => Vehicle { id: "{prefix}{at + 1}", weight: 25, length: 60 })
}

pub fn grade(low: Milepost, high: Milepost, percent: GradePercent) -> Grade {
  Grade { stretch: Stretch { low, high }, percent }
}

pub fn curve(low: Milepost, high: Milepost, degrees: CurveDegrees) -> Curve {
  Curve { stretch: Stretch { low, high }, degrees }
}

// The run is from milepost 0, at up to 10 mph.
pub fn line(to: Milepost, grades: [Grade], curves: [Curve]) -> Line {
  Line { track: Track(grades, curves), run: Run { from: 0, to }, top_speed: 10 }
}
