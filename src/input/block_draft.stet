// One destination's lines, as they've been read so far. Its `set-out` and `pick-up` lines are only
// checked and given to its cars at the end of the file, since the run may be given last.
import ../track { Milepost, Run }
import ../train { Block, Vehicle }
import ./ids { cars_named }
import ./mistakes { Mistake }

// `cars_above` counts only the cars of its own destination.
type StopLine { milepost: Milepost, line_number: Int, cars_above: Size }

pub type BlockDraft {
  pub block: Block,
  line_number: Int,
  set_out: StopLine? = none,
  pick_ups: List<StopLine> = [],
}

pub fn BlockDraft.new(destination: Str, line_number: Int) -> BlockDraft {
  BlockDraft { block: Block { destination, cars: [] }, line_number }
}

pub fn BlockDraft.add_pick_up(edit self, milepost: Milepost, line_number: Int) {
  @pick_ups.push(StopLine { milepost, line_number, cars_above: @block.cars.size })
}

pub fn BlockDraft.add_set_out(edit self, milepost: Milepost, line_number: Int) {
  if @set_out is some(first) {
    fail Mistake { message: "this destination already has a set-out, on line {first.line_number}" }
  }

  @set_out = StopLine { milepost, line_number, cars_above: @block.cars.size }
}

fn StopLine.mistake(self, message: Str) -> Mistake {
  Mistake { message, line_number: @line_number }
}

fn StopLine.refuse_if_off(self, run: Run) {
  if not run.has(@milepost) {
    fail @mistake("MP {@milepost} isn't on the run from MP {run.from} to MP {run.to}")
  }
}

pub fn BlockDraft.refuse_mistakes(self, run: Run) {
  if @block.cars.is_empty() {
    fail Mistake { message: "{@block.destination} has no cars", line_number: @line_number }
  }

  if @set_out is some(set_out) {
    set_out.refuse_if_off(run)
    if set_out.milepost == run.from {
      fail set_out.mistake("cars can't be set out at the run's first milepost")
    }
  }

  end = @set_out?.milepost else run.to
  for at, pick_up in @pick_ups {
    pick_up.refuse_if_off(run)
    if pick_up.cars_above == (@pick_ups.get(at + 1)?.cars_above else @block.cars.size) {
      fail pick_up.mistake("this pick-up has no cars below it")
    }

    if run.steps_to(pick_up.milepost) >= run.steps_to(end) {
      fail pick_up.mistake("this pick-up isn't reached before its cars leave at MP {end}")
    }
  }
}

// Returns the block, with the mileposts where each of its cars joins and leaves.
pub fn BlockDraft.with_stops(self) -> Block {
  claim has_same_names(result, @block)

  cars = List.filled_by(@block.cars.size, at => Vehicle {
    ..@block.cars[at],
    pick_up: @pick_ups.last_where(pick_up => pick_up.cars_above <= at)?.milepost,
    set_out: @set_out?.milepost,
  })

  Block { destination: @block.destination, cars }
}

pub spec fn has_same_names(a: Block, b: Block) -> Bool {
  a.destination == b.destination
    and a.cars.size == b.cars.size
    and every at, car in a.cars { car.id == b.cars[at].id }
}

pub proof fn same_names_same_counts(a: [Block], b: [Block]) {
  require a.size == b.size, every at, block in a { has_same_names(block, b[at]) }
  claim every id: Text { cars_named(a, id) == cars_named(b, id) }

  claim every name: Text {
    a.count(block => block.destination == name) == b.count(block => block.destination == name)
  }
}
