// A line, a train and the limits, and the train that any order of its blocks makes on each leg.
import ./balance { Line }
import ./legs { Leg, Working, cars_aboard, run_of }
import ./survey { Limits }
import ./track { Milepost }
import ./train { Block, Locomotive, Train, cars_of, total_length }

pub data Job {
  line: Line,
  limits: Limits,
  locomotives: List<Locomotive>,
  blocks: List<Block>,  // From front to rear, as they were entered.
} where locomotives.size > 0 and blocks.any(block => block.cars.size > 0)

// Returns the whole order, with every car. If there are stops, no leg need have them all.
pub fn Job.train(self, blocks: [Block]) -> Train { Train(@locomotives, cars_of(blocks)) }

pub fn Job.vehicle_count(self) -> Int { @locomotives.size + @blocks.sum(block => block.cars.size) }

pub fn Job.legs(self) -> List<Leg> { legs.of(@line.run, cars_of(@blocks)) }

fn Job.train_on(self, leg: Leg, blocks: [Block]) -> Train {
  Train(@locomotives, cars_aboard(blocks, leg))
}

// Returns this order's working on one of the job's legs. Those are the same for every order, so the
// caller finds them once.
pub fn Job.working(self, all_legs: [Leg], at: Size, blocks: [Block]) -> Working {
  Working { run: run_of(all_legs, at, blocks), train: @train_on(all_legs[at], blocks) }
}

// Passes `visit` each working that has this milepost, in running order. At a stop, or behind one
// where cars are set out, there's more than one. No other leg's train is made, since that's slow.
pub fn Job.for_each_working_at(self, head: Milepost, blocks: [Block], visit: fn(Working)) {
  all_legs = @legs()
  for at, leg in all_legs {
    run = run_of(all_legs, at, blocks)
    if run.has(head) { visit(Working { run, train: @train_on(leg, blocks) }) }
  }
}

// Returns false for a milepost that no order's workings have. No leg begins farther behind the run
// than the length of all the cars that are set out.
pub fn Job.might_reach(self, head: Milepost) -> Bool {
  set_outs = cars_of(@blocks).filter(car => car.set_out is not none)
  @line.run.backed_up(total_length(set_outs)).has(head)
}
