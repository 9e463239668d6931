// Works out which cars are set out and picked up where one leg ends and the next begins.
import ./spans { Span, covers }
import ./track { Milepost }
import ./train { Train }

// Each span is an unbroken string of cars, and they go from front to rear.
pub data Stop {
  set_outs: List<Span>,  // Of the arriving train's cars.
  pick_ups: List<Span>,  // Of the leaving train's cars.
}

pub fn Stop.new(milepost: Milepost, arriving: Train, leaving: Train) -> Stop {
  claim every at, car in arriving.cars() {
    covers(result.set_outs, at) == (car.set_out == milepost)
  }

  claim every at, car in leaving.cars() { covers(result.pick_ups, at) == (car.pick_up == milepost) }

  Stop {
    set_outs: spans.of(arriving.cars().map(car => car.set_out == milepost)),
    pick_ups: spans.of(leaving.cars().map(car => car.pick_up == milepost)),
  }
}
