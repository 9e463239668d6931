// Puts together all that the plan command works out.
import ./job { Job }
import ./search { Proposal }
import ./survey { Survey }
import ./train { Block, Vehicle, cars_of }

pub data Plan { entered: Survey, proposal: Proposal, proposed: Survey }

pub fn Plan.new(job: Job) -> Plan {
  // The train that's judged is the locomotives, and then the proposed blocks, one after another.
  claim result.proposed.train.vehicles
    == job.locomotives.map(locomotive => locomotive.vehicle) + cars_of(result.proposal.blocks)

  // Every car is in it exactly once.
  claim is_permutation(cars_of(result.proposal.blocks), cars_of(job.blocks))

  proposal = search.propose(job)
  proof same_cars(proposal.blocks, job.blocks)
  Plan {
    entered: Survey(job.line, job.train(job.blocks), job.limits),
    proposed: Survey(job.line, job.train(proposal.blocks), job.limits),
    proposal,
  }
}

proof fn same_cars(a: [Block], b: [Block]) {
  require is_permutation(a, b)
  claim is_permutation(a.flat_map(block => block.cars), b.flat_map(block => block.cars))

  prove every car in a.flat_map(block => block.cars) + b.flat_map(block => block.cars) {
    a.flat_map(block => block.cars).count_of(car) == b.flat_map(block => block.cars).count_of(car)
  } by {
    counted_by_block(a, car)
    counted_by_block(b, car)
    permutation_sum(a, b, block => block.cars.count_of(car))
  }
}

proof fn counted_by_block(blocks: [Block], car: Vehicle) {
  claim blocks.flat_map(block => block.cars).count_of(car)
    == blocks.sum(block => block.cars.count_of(car))
}
