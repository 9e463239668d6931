// Changes the order of the cars inside blocks, and says what any new order has to keep.
import ./train { Block, Vehicle }

pub spec fn is_rearranged(proposed: [Block], entered: [Block]) -> Bool {
  // Every car is there exactly once.
  is_permutation(proposed.flat_map(block => block.cars), entered.flat_map(block => block.cars))
    // No destination gains or loses a block.
    and is_permutation(
      proposed.map(block => block.destination),
      entered.map(block => block.destination),
    )
    // Each block has just the cars that were entered for its destination.
    and every block in proposed {
      any original in entered {
        original.destination == block.destination and is_permutation(block.cars, original.cars)
      }
    }
}

// Returns true if a car is ahead of a heavier one.
pub fn is_mixed(block: Block) -> Bool { not block.cars.map(car => -car.weight.units).is_sorted() }

fn heaviest_first(block: Block) -> Block {
  claim result.destination == block.destination and is_permutation(result.cars, block.cars)

  Block { ..block, cars: block.cars.sorted_by(car => -car.weight.units) }
}

// Puts the cars heaviest first in the blocks for these destinations.
pub fn applied(blocks: [Block], destinations: Set<Text>) -> List<Block> {
  claim result.size == blocks.size
  claim if destinations.is_empty() { result == blocks }
  claim every at, block in blocks {
    result[at].destination == block.destination and is_permutation(result[at].cars, block.cars)
  }

  blocks.map(block => if destinations.has(block.destination) {
    heaviest_first(block)
  } else {
    block
  })
}

// Reordering the blocks, and then the cars inside them, is a rearrangement.
pub proof fn keeps_the_cars(switched: [Block], reordered: [Block], entered: [Block]) {
  require is_permutation(reordered, entered), switched.size == reordered.size
  require every at, block in reordered {
    switched[at].destination == block.destination and is_permutation(switched[at].cars, block.cars)
  }

  claim is_rearranged(switched, entered)

  permutation_flat_map(switched, reordered, block => block.cars)
  same_cars(reordered, entered)
  permutation_map(reordered, entered, block => block.destination)
  prove switched.map(block => block.destination) == reordered.map(block => block.destination)
}

proof fn same_cars(a: [Block], b: [Block]) {
  require is_permutation(a, b)
  claim is_permutation(a.flat_map(block => block.cars), b.flat_map(block => block.cars))

  prove every car in a.flat_map(block => block.cars) + b.flat_map(block => block.cars) {
    a.flat_map(block => block.cars).count_of(car) == b.flat_map(block => block.cars).count_of(car)
  } by {
    // A car's count is a sum over the blocks.
    counted_by_block(a, car)
    counted_by_block(b, car)

    // A sum doesn't depend on their order.
    permutation_sum(a, b, block => block.cars.count_of(car))
  }
}

proof fn counted_by_block(blocks: [Block], car: Vehicle) {
  claim blocks.flat_map(block => block.cars).count_of(car)
    == blocks.sum(block => block.cars.count_of(car))
}
